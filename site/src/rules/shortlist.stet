// Everyone of a vacancy's rank, in the order that the officer should call them.
import ./calendar { RecordedDay, StartDay }
import ./experience { Tally, tallies }
import ./readiness { Standing, meets_request, papers_last, standing }
import ./renewals { Renewal, could_join, earliest_day, renewals }
import ./seafarer { Seafarer, is_aboard_or_on_leave }
import ./vacancy { Vacancy }

pub data Candidate {
  seafarer: Seafarer,
  tallies: List<Tally>,
  earliest: StartDay,
  renewals: List<Renewal>,
}

pub data Shortlist {
  ready: List<Candidate>,
  after_renewal: List<Candidate>,
  away: List<Candidate>,
  unqualified: List<Seafarer>,
}

pub fn shortlist(crew: [Seafarer], vacancy: Vacancy, today: RecordedDay) -> Shortlist {
  claim lists_exactly(result.ready, crew, vacancy, today, :ready)
  claim lists_exactly(result.after_renewal, crew, vacancy, today, :after_renewal)
  claim lists_exactly(result.away, crew, vacancy, today, :away)
  claim lists_misses(result.unqualified, crew, vacancy, today)

  // Nobody of the vacancy's rank vanishes, and there are just as many places as there are of them.
  claim every seafarer in crew {
    seafarer.rank != vacancy.rank
      or result.unqualified.has(seafarer)
      or (result.ready + result.after_renewal + result.away).any(it => it.seafarer == seafarer)
  }

  claim result.ready.size + result.after_renewal.size + result.away.size + result.unqualified.size
    == crew.count(it => it.rank == vacancy.rank)

  // The owner is never offered someone who lacks what they asked for,
  claim every it in result.ready + result.after_renewal + result.away {
    meets_request(it.seafarer, vacancy, today)
  }

  // and whoever is listed as ready can go as they are.
  claim every it in result.ready {
    papers_last(it.seafarer, vacancy) and not is_aboard_or_on_leave(it.seafarer, vacancy.joining)
  }

  // Nobody is listed as ready, or given a date, for a start that clashes with a booking.
  claim every it in result.ready { it.seafarer.is_unbooked_for(vacancy, vacancy.joining) }
  claim every it in result.ready + result.after_renewal + result.away {
    it.seafarer.is_unbooked_for(vacancy, it.earliest)
  }

  Shortlist {
    ready: group(crew, vacancy, today, :ready),
    after_renewal: group(crew, vacancy, today, :after_renewal),
    away: group(crew, vacancy, today, :away),
    unqualified: nearest_misses(crew, vacancy, today),
  }
}

// The list has those with this standing and nobody else, each with their own figures, soonest
// first.
pub spec fn lists_exactly(
  listed: [Candidate],
  crew: [Seafarer],
  vacancy: Vacancy,
  today: RecordedDay,
  wanted: Standing,
) -> Bool {
  (every it in listed {
    crew.has(it.seafarer)
      and standing(it.seafarer, vacancy, today) == wanted
      and it.earliest == earliest_day(it.seafarer, vacancy, today)
      and it.tallies == tallies(it.seafarer, vacancy, today)
      and it.renewals == renewals(it.seafarer, vacancy, today, it.earliest)
  })
    and listed.size == crew.count(it => standing(it, vacancy, today) == wanted)
    and every seafarer in crew {
      standing(seafarer, vacancy, today) != wanted or listed.any(it => it.seafarer == seafarer)
    }
    and every i in 1..listed.size { listed[i - 1].earliest <= listed[i].earliest }
}

// The list has those of the vacancy's rank who don't meet the request, and nobody else.
pub spec fn lists_misses(
  listed: [Seafarer],
  crew: [Seafarer],
  vacancy: Vacancy,
  today: RecordedDay,
) -> Bool {
  is_permutation(
    listed,
    crew.filter(it => it.rank == vacancy.rank and not meets_request(it, vacancy, today)),
  )
}

fn group(
  crew: [Seafarer],
  vacancy: Vacancy,
  today: RecordedDay,
  wanted: Standing,
) -> List<Candidate> {
  claim lists_exactly(result, crew, vacancy, today, wanted)

  crew
    .filter(seafarer => standing(seafarer, vacancy, today) == wanted)
    .map(seafarer => candidate(seafarer, vacancy, today))
    .sorted_by(it => (it.earliest, -it.days_in_rank_on_type()))
}

// Those of the right rank who don't qualify, with the smallest gap in sea time first. An owner will
// sometimes waive a few days.
fn nearest_misses(crew: [Seafarer], vacancy: Vacancy, today: RecordedDay) -> List<Seafarer> {
  claim lists_misses(result, crew, vacancy, today)

  crew
    .filter(it => it.rank == vacancy.rank and standing(it, vacancy, today) == :unqualified)
    .sorted_by(it => tallies(it, vacancy, today).sum(tally => max(0, tally.wanted - tally.served)))
}

pub fn candidate(seafarer: Seafarer, vacancy: Vacancy, today: RecordedDay) -> Candidate {
  // A row never contradicts the heading that it's under.
  claim if today <= vacancy.joining {
    match standing(seafarer, vacancy, today) {
      :ready => result.earliest <= vacancy.joining and result.renewals.is_empty()
      :after_renewal => not result.renewals.is_empty()
      :away => result.earliest > vacancy.joining
      :unqualified => true
    }
  }

  earliest = earliest_day(seafarer, vacancy, today)
  prove if today <= vacancy.joining and standing(seafarer, vacancy, today) == :ready {
    could_join(seafarer, vacancy, today, vacancy.joining)
  }

  prove if earliest <= vacancy.joining {
    vacancy.margin_end(earliest) == vacancy.margin_end(vacancy.joining)
  }

  prove vacancy.margin_end(earliest) >= vacancy.margin_end(vacancy.joining)

  Candidate {
    seafarer,
    tallies: tallies(seafarer, vacancy, today),
    earliest,
    renewals: renewals(seafarer, vacancy, today, earliest),
  }
}

fn Candidate.days_in_rank_on_type(self) -> Int {
  @tallies.sum(tally => if tally.measure == :in_rank_on_type { tally.served } else { 0 })
}
