import ./examples { engineer, service, tanker_vacancy, today }
import ./trade { Paper }

fn names(candidates: [Candidate]) -> List<Text> { candidates.map(it => it.seafarer.name) }

test "each group is in order of date, and then of time in rank on type" {
  year = service("2025-01-01", "2025-12-31")
  crew: List<Seafarer> = [
    engineer("Slow visa", [year], [(:us_visa, "2027-06-01")]),
    engineer("Back soon", [service("2026-01-01", "2027-03-05", leave_days: 5)]),
    engineer("Junior", [service("2025-01-01", "2025-06-30")]),
    engineer("At sea", [service("2026-10-01", "2027-07-01")]),
    engineer("Senior", [year]),
    engineer("Quick medical", [year], [(:medical, "2027-06-01")]),
    engineer("Novice"),
    engineer("A day short", [service("2025-01-01", "2025-03-30")]),
    Seafarer { ..engineer("Chief", [year]), rank: :chief_engineer },
  ]

  found = shortlist(crew, Vacancy { ..tanker_vacancy(), months_in_rank: 3 }, today)
  expect names(found.ready) == ["Senior", "Junior", "Back soon"]
  expect names(found.after_renewal) == ["Quick medical", "Slow visa"]
  expect names(found.away) == ["At sea"]
  expect found.unqualified.map(it => it.name) == ["A day short", "Novice"]
}

test "someone who has never held a required document is ruled out, whichever it is" {
  var ana = engineer("Ana")
  _ = ana.papers.swap_remove(each(Paper.all))
  found = shortlist([ana], Vacancy { ..tanker_vacancy(), papers: Paper.all }, today)
  expect found == Shortlist { ready: [], after_renewal: [], away: [], unqualified: [ana] }
}

expect shortlist([], tanker_vacancy(), today).ready.is_empty()
