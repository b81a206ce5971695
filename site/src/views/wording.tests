import messages
import ../rules/calendar { months_after }
import ../rules/examples { booked, engineer, tanker_vacancy, today }
import ../rules/readiness { standing }
import ../rules/renewals { new_expiry }
import ../rules/shortlist { candidate }
import ../rules/trade { Paper }
import ../sample/requests { sample_requests }
import ../rules/vacancy { ContractMonths, MarginMonths }

with Intl = messages.English {}

type Offset = Int where -100 <= it <= 100

test "a renewal on any day that a row allows would last, and the row rules out no other day" (
  paper: Paper,
  months: ContractMonths,
  margin: MarginMonths,
  offset: Offset,
) {
  // Near this joining date, a document that's issued today stops being enough.
  joining = months_after(today + paper.term_days, -months - margin) + offset
  vacancy = Vacancy { ..tanker_vacancy(), papers: [paper], joining, months, margin }
  var ana = engineer("Ana", expiring: [(paper, "2027-06-01")])
  row = story(candidate(ana, vacancy, today), vacancy, today, :officer).join(" ")

  var issued: RecordedDay = today
  loop {
    ana.papers[paper] = new_expiry(paper, issued)
    if standing(ana, vacancy, today) == :ready { break }
    issued += 1
  }

  expect row.contains("can be renewed by") == (issued == today)
  expect row.contains("issued before {date(issued)} wouldn't last") == (issued > today)
}

test "a row names each booking, soonest first" {
  ana = booked(booked(engineer("Ana"), "2028-06-01", "2028-07-01"), "2027-03-22", "2027-12-22")
  expect story(candidate(ana, tanker_vacancy(), today), tanker_vacancy(), today, :officer)[..2] == [
    "Booked for MT Booked, Mar 22, 2027 to Dec 22, 2027, with leave through Feb 20, 2028.",
    "Booked for MT Booked, Jun 1, 2028 to Jul 1, 2028, with leave through Aug 30, 2028.",
  ]
}

test "an update's changes give every field that differs, with both of its values" {
  (tanker, bulker) = (sample_requests(today)[0], sample_requests(today)[1])
  common = "Passport, Seaman's book, Competency, Basic training, Medical"
  expect changes(tanker, bulker).map(it => "{it.field}: {it.saved} / {it.entered}") == [
    "Ship: MT Luzon Star / MV Cape Bolinao",
    "Ship type: Oil tanker / Bulk carrier",
    "Rank: Second Engineer / Master",
    "Joining date: Mar 22, 2027 / Mar 11, 2027",
    "Contract: 9 months / 8 months",
    "Required documents: {common}, Oil endorsement, US visa / {common}",
    "Margin after the contract: 3 months / 6 months",
    "Sea time in rank: 18 months / 24 months",
    "Sea time on type: 24 months / 12 months",
    "Sea time in rank on type: 12 months / 6 months",
    "Also counts as the ship's type: Chemical tanker / none",
    "Service counted: The last 10 years / The whole career",
  ]
}

test "there are changes to give exactly when a request differs from its berth" (
  saved: Vacancy,
  other: Vacancy,
) {
  for entered in [
    other,
    Vacancy { ..saved, ship: "{saved.ship} ", papers: saved.papers.reversed() },
    Vacancy { ..saved, papers: other.papers },
    Vacancy { ..saved, similar_types: other.similar_types },
    Vacancy { ..saved, similar_types: saved.similar_types + [saved.vessel_type] },
  ] {
    expect changes(saved, entered).is_empty() == saved.is_same_as(entered)
  }
}
