// A candidate's coming months as runs of days, for drawing against the voyage.
import ./booking { Booking }
import ./calendar { Day, Period, RecordedDay }
import ./seafarer { is_free }
import ./shortlist { Candidate }
import ./trade { Paper }
import ./vacancy { Vacancy }

pub table Phase | label: Str {
  aboard        | "Aboard"
  on_leave      | "On leave"
  booked        | "Booked"
  // Ashore before a booking, with no room for this contract.
  gap           | "Short gap"
  waiting       | "Waiting to renew"
  renewing      | "Renewing"
  valid         | "Papers valid"
  lapsed        | "Only with new papers"
}

pub data Leg { phase: Phase, period: Period }

// From today until a little after the margin, so that it shows who clears that.
pub fn chart_span(vacancy: Vacancy, today: RecordedDay) -> Period {
  end = vacancy.margin_end(vacancy.joining)
  Period { first: today, last: end + (end - today) / 10 }
}

// The required document that runs out first, and its last day.
pub fn first_expiry(candidate: Candidate, vacancy: Vacancy) -> (Paper, Day)? {
  claim if result is some((paper, expires)) {
    vacancy.papers.has(paper)
      and candidate.seafarer.papers.get(paper) is some(day)
      and day == expires
  }

  claim every paper in vacancy.papers {
    if candidate.seafarer.papers.get(paper) is some(expires) {
      result is some((_, first)) and first <= expires
    }
  }

  held = vacancy.papers.filter_map(paper => (paper, Day(try candidate.seafarer.papers.get(paper))))
  held.min_by(((_, expires)) => expires)
}

// The legs follow each other with no gaps, and fill `span`. A phase that has no days is left out,
// and a booking can cut one in two.
pub fn legs(candidate: Candidate, vacancy: Vacancy, today: RecordedDay, span: Period) -> List<Leg> {
  claim not result.is_empty()
    and result[0].period.first == span.first
    and result[result.size - 1].period.last == span.last
  claim every at in 1..result.size { result[at].period.first == result[at - 1].period.last + 1 }

  // "Papers valid" is never drawn over a day aboard or on leave, or past a required document's end.
  claim every leg in result {
    if leg.phase == :valid {
      is_free(candidate.seafarer, leg.period.first) and every paper in vacancy.papers {
        if candidate.seafarer.papers.get(paper) is some(expires) { leg.period.last <= expires }
      }
    }
  }

  // "Booked" is drawn over just the days that a booking holds.
  claim every leg in result {
    every day in leg.period.first..=leg.period.last {
      (leg.phase == :booked) == candidate.seafarer.bookings.any(it => it.holds(day))
    }
  }

  // "Renewing" is never drawn sooner than a renewal has to begin, since that one may not last.
  claim every leg in result {
    leg.phase != :renewing or any renewal in candidate.renewals {
      candidate.earliest - renewal.paper.renewal_days <= leg.period.first
    }
  }

  slowest = candidate.renewals.map(renewal => renewal.paper.renewal_days).max() else 0
  bookings = candidate.seafarer.bookings
  in_the_way = bookings.filter(it => it.last_day() < candidate.earliest)
  last_days = [
    (Phase.aboard, candidate.seafarer.ashore_from(today) - 1),
    (Phase.on_leave, candidate.seafarer.free_from(today) - 1),
    (Phase.gap, in_the_way.map(it => it.last_day()).max() else today - 1),
    (Phase.waiting, candidate.earliest - slowest - 1),
    (Phase.renewing, candidate.earliest - 1),
    (Phase.valid, first_expiry(candidate, vacancy)?.1 else span.last),
    (Phase.lapsed, span.last),
  ]

  var found = List<Leg>(), first: Int = span.first
  for (phase, last_day) in last_days {
    while first <= min(last_day, span.last) {
      leg = next_leg(phase, Period { first, last: min(last_day, span.last) }, bookings, span)
      found.push(leg)
      first = leg.period.last + 1
    }
  }

  found
}

// The booking that holds the first of these `days`, or else `phase` until a booking begins.
fn next_leg(phase: Phase, days: Period, bookings: [Booking], span: Period) -> Leg {
  first = days.first
  if bookings.first_where(it => it.holds(first)) is some(booking) {
    return Leg {
      phase: :booked,
      period: Period { first, last: min(booking.last_day(), span.last) },
    }
  }

  eves = bookings.filter(it => it.joining > first).map(it => it.joining - 1)
  Leg { phase, period: Period { first, last: min(days.last, eves.min() else days.last) } }
}
