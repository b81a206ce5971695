// Whether a seafarer can take a vacancy on its joining date.
import ./calendar { Day, RecordedDay }
import ./experience { sea_days, tallies }
import ./seafarer { Seafarer, is_aboard_or_on_leave, is_free }
import ./trade { Paper }
import ./vacancy { Vacancy }

pub table Standing | label: Str {
  ready            | "Ready to join"
  // Free on the joining date, but a document would run out too soon.
  after_renewal    | "Ready after a renewal"
  // Aboard or on leave on the joining date, or booked for a day that this contract needs.
  away             | "Not free in time"
  // They lack the rank, the sea time or a document, which no renewal would mend.
  unqualified      | "Ruled out"
}

// The required documents that they've never held. Getting a first one isn't a renewal.
pub fn missing_papers(seafarer: Seafarer, vacancy: Vacancy) -> List<Paper> {
  claim every paper: Paper {
    result.has(paper) == (vacancy.papers.has(paper) and seafarer.papers.get(paper) is none)
  }

  vacancy.papers.filter(paper => not seafarer.papers.has(paper))
}

// They have the owner's rank and each minimum of sea time, and have held every required document.
pub spec fn meets_request(seafarer: Seafarer, vacancy: Vacancy, today: RecordedDay) -> Bool {
  seafarer.rank == vacancy.rank
    and sea_days(seafarer, vacancy, today, :in_rank) >= 30 * vacancy.months_in_rank
    and sea_days(seafarer, vacancy, today, :on_type) >= 30 * vacancy.months_on_type
    and sea_days(seafarer, vacancy, today, :in_rank_on_type) >= 30 * vacancy.months_in_rank_on_type
    and every paper in vacancy.papers { seafarer.papers.get(paper) is not none }
}

pub fn is_qualified(seafarer: Seafarer, vacancy: Vacancy, today: RecordedDay) -> Bool {
  claim result == meets_request(seafarer, vacancy, today)

  seafarer.rank == vacancy.rank
    and vacancy.papers.all(paper => seafarer.papers.has(paper))
    and tallies(seafarer, vacancy, today).all(tally => tally.is_met())
}

pub spec fn papers_last(seafarer: Seafarer, vacancy: Vacancy) -> Bool {
  every paper in vacancy.papers {
    seafarer.papers.get(paper) is some(expires) and expires >= vacancy.margin_end(vacancy.joining)
  }
}

pub spec fn is_free_to_join(seafarer: Seafarer, vacancy: Vacancy) -> Bool {
  is_free(seafarer, vacancy.joining) and seafarer.is_unbooked_for(vacancy, vacancy.joining)
}

// Where a qualified seafarer stands on the joining date.
pub fn availability(seafarer: Seafarer, vacancy: Vacancy) -> Standing {
  claim result != :unqualified
  claim (result == :away) == not is_free_to_join(seafarer, vacancy)
  claim (result == :ready)
    == (is_free_to_join(seafarer, vacancy) and papers_last(seafarer, vacancy))

  if seafarer.free_from(vacancy.joining) > vacancy.joining { return :away }
  if not seafarer.is_unbooked_for(vacancy, vacancy.joining) { return :away }

  until = vacancy.margin_end(vacancy.joining)
  if vacancy.papers.all(paper => seafarer.is_valid_through(paper, until)) {
    :ready
  } else {
    :after_renewal
  }
}

pub fn standing(seafarer: Seafarer, vacancy: Vacancy, today: RecordedDay) -> Standing {
  claim (result == :unqualified) == not meets_request(seafarer, vacancy, today)
  claim (result == :ready)
    == (result != :unqualified
      and is_free_to_join(seafarer, vacancy)
      and papers_last(seafarer, vacancy))
  claim (result == :away) == (result != :unqualified and not is_free_to_join(seafarer, vacancy))

  // Someone who's called ready is never taken off a ship or out of their leave,
  claim if result == :ready {
    every day: Int {
      day < vacancy.joining or not is_aboard_or_on_leave(seafarer, day)
    }
  }

  // is never wanted on two ships at once,
  claim if result == :ready {
    every booking in seafarer.bookings {
      booking.contract_end + 60 < vacancy.joining
        or vacancy.contract_end(vacancy.joining) + 60 < booking.joining
    }
  }

  // and is never left at sea with a document that has run out.
  claim if result == :ready {
    every paper in vacancy.papers {
      seafarer.is_valid_through(paper, vacancy.joining)
        and seafarer.is_valid_through(paper, vacancy.contract_end(vacancy.joining))
    }
  }

  if is_qualified(seafarer, vacancy, today) {
    availability(seafarer, vacancy)
  } else {
    :unqualified
  }
}
