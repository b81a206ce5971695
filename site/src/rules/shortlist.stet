// Everyone of a vacancy's rank, in the order that the officer should call them.
import ./calendar { RecordedDay, StartDay }
import ./experience { Tally, tallies }
import ./readiness { Standing, standing }
import ./renewals { Renewal, earliest_day, renewals }
import ./seafarer { Seafarer }
import ./vacancy { Vacancy }

pub data Candidate {
  seafarer: Seafarer,
  tallies: List<Tally>,
  earliest: StartDay,
  renewals: List<Renewal>,
}

pub data Shortlist {
  ready: List<Candidate>,
  after_renewal: List<Candidate>,
  away: List<Candidate>,
  unqualified: List<Seafarer>,
}

pub fn shortlist(crew: [Seafarer], vacancy: Vacancy, today: RecordedDay) -> Shortlist {
  claim lists_exactly(result.ready, crew, vacancy, today, :ready)
  claim lists_exactly(result.after_renewal, crew, vacancy, today, :after_renewal)
  claim lists_exactly(result.away, crew, vacancy, today, :away)

  Shortlist {
    ready: group(crew, vacancy, today, :ready),
    after_renewal: group(crew, vacancy, today, :after_renewal),
    away: group(crew, vacancy, today, :away),
    unqualified: nearest_misses(crew, vacancy, today),
  }
}

// The list has those with this standing and nobody else, each with their own date, soonest first.
pub spec fn lists_exactly(
  listed: [Candidate],
  crew: [Seafarer],
  vacancy: Vacancy,
  today: RecordedDay,
  wanted: Standing,
) -> Bool {
  (every it in listed {
    crew.has(it.seafarer)
      and standing(it.seafarer, vacancy, today) == wanted
      and it.earliest == earliest_day(it.seafarer, vacancy, today)
  })
    and listed.size == crew.count(it => standing(it, vacancy, today) == wanted)
    and every seafarer in crew {
      standing(seafarer, vacancy, today) != wanted or listed.any(it => it.seafarer == seafarer)
    }
    and every i in 1..listed.size { listed[i - 1].earliest <= listed[i].earliest }
}

fn group(
  crew: [Seafarer],
  vacancy: Vacancy,
  today: RecordedDay,
  wanted: Standing,
) -> List<Candidate> {
  claim lists_exactly(result, crew, vacancy, today, wanted)

  crew
    .filter(seafarer => standing(seafarer, vacancy, today) == wanted)
    .map(seafarer => candidate(seafarer, vacancy, today))
    .sorted_by(it => (it.earliest, -it.days_in_rank_on_type()))
}

// Those of the right rank who don't qualify, with the smallest gap in sea time first. An owner will
// sometimes waive a few days.
fn nearest_misses(crew: [Seafarer], vacancy: Vacancy, today: RecordedDay) -> List<Seafarer> {
  crew
    .filter(it => it.rank == vacancy.rank and standing(it, vacancy, today) == :unqualified)
    .sorted_by(it => tallies(it, vacancy, today).sum(tally => max(0, tally.wanted - tally.served)))
}

pub fn candidate(seafarer: Seafarer, vacancy: Vacancy, today: RecordedDay) -> Candidate {
  earliest = earliest_day(seafarer, vacancy, today)
  Candidate {
    seafarer,
    tallies: tallies(seafarer, vacancy, today),
    earliest,
    renewals: renewals(seafarer, vacancy, today, earliest),
  }
}

fn Candidate.days_in_rank_on_type(self) -> Int {
  @tallies.sum(tally => if tally.measure == :in_rank_on_type { tally.served } else { 0 })
}
