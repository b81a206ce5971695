// A candidate's coming months as runs of days, for drawing against the voyage.
import ./booking { Booking }
import ./calendar { Day, Period, RecordedDay }
import ./seafarer { is_free }
import ./shortlist { Candidate }
import ./trade { Paper }
import ./vacancy { Vacancy }

pub table Phase | label: Str {
  aboard        | "Aboard"
  on_leave      | "On leave"
  booked        | "Booked"
  // Ashore before a booking, with no room for this contract.
  gap           | "Short gap"
  waiting       | "Waiting to renew"
  renewing      | "Renewing"
  valid         | "Papers valid"
  lapsed        | "Only with new papers"
}

pub data Leg { phase: Phase, period: Period }

// From today until a little after the margin, so that it shows who clears that.
pub fn chart_span(vacancy: Vacancy, today: RecordedDay) -> Period {
  end = vacancy.margin_end(vacancy.joining)
  Period { first: today, last: end + (end - today) / 10 }
}

// The required document that runs out first, and its last day.
pub fn first_expiry(candidate: Candidate, vacancy: Vacancy) -> (Paper, Day)? {
  claim if result is some((paper, expires)) {
    vacancy.papers.has(paper)
      and candidate.seafarer.papers.get(paper) is some(day)
      and day == expires
  }

  claim every paper in vacancy.papers {
    if candidate.seafarer.papers.get(paper) is some(expires) {
      result is some((_, first)) and first <= expires
    }
  }

  held = vacancy.papers.filter_map(paper => (paper, Day(try candidate.seafarer.papers.get(paper))))
  held.min_by(((_, expires)) => expires)
}

// The legs follow each other with no gaps, and fill `span`. A phase that has no days is left out,
// and a booking can cut one in two.
pub fn legs(candidate: Candidate, vacancy: Vacancy, today: RecordedDay, span: Period) -> List<Leg> {
  claim not result.is_empty()
    and result[0].period.first == span.first
    and result[result.size - 1].period.last == span.last
  claim every at in 1..result.size { result[at].period.first == result[at - 1].period.last + 1 }

  // "Papers valid" is never drawn over a day aboard or on leave, or past a required document's end.
  claim every leg in result {
    if leg.phase == :valid {
      is_free(candidate.seafarer, leg.period.first) and every paper in vacancy.papers {
        if candidate.seafarer.papers.get(paper) is some(expires) { leg.period.last <= expires }
      }
    }
  }

  // "Booked" is drawn over just the days that a booking holds.
  claim every leg in result { shows_bookings(leg, candidate.seafarer.bookings) }

  // "Renewing" is never drawn sooner than a renewal has to begin, since that one may not last.
  claim every leg in result {
    leg.phase != :renewing or any renewal in candidate.renewals {
      candidate.earliest - renewal.paper.renewal_days <= leg.period.first
    }
  }

  slowest = candidate.renewals.map(renewal => renewal.paper.renewal_days).max() else 0
  bookings = candidate.seafarer.bookings
  in_the_way = bookings.filter(it => it.last_day() < candidate.earliest)
  last_days = [
    (Phase.aboard, candidate.seafarer.ashore_from(today) - 1),
    (Phase.on_leave, candidate.seafarer.free_from(today) - 1),
    (Phase.gap, in_the_way.map(it => it.last_day()).max() else today - 1),
    (Phase.waiting, candidate.earliest - slowest - 1),
    (Phase.renewing, candidate.earliest - 1),
    (Phase.valid, first_expiry(candidate, vacancy)?.1 else span.last),
    (Phase.lapsed, span.last),
  ]

  var found = List<Leg>(), first: Int = span.first
  for at, (phase, last_day) in last_days {
    invariant are_legs_so_far(found, first, last_days, at, bookings, span)

    while first <= min(last_day, span.last) {
      invariant are_legs_so_far(found, first, last_days, at, bookings, span)

      leg = next_leg(phase, Period { first, last: min(last_day, span.last) }, bookings, span)
      found.push(leg)
      first = leg.period.last + 1
    }
  }

  found
}

pub spec fn shows_bookings(leg: Leg, bookings: [Booking]) -> Bool {
  every day in leg.period.first..=leg.period.last {
    (leg.phase == :booked) == bookings.any(it => it.holds(day))
  }
}

// The legs fill `span` up to `next`, which is past the phases before `done`. Each leg is a
// booking's, or lies between its own phase's last day and those of the phases before it.
spec fn are_legs_so_far(
  found: [Leg],
  next: Int,
  last_days: [(Phase, Int)],
  done: Int,
  bookings: [Booking],
  span: Period,
) -> Bool {
  span.first <= next <= span.last + 1
    and next == (if found.is_empty() { span.first } else { found[found.size - 1].period.last + 1 })
    and (found.is_empty() or found[0].period.first == span.first)
    and (every at in 1..found.size { found[at].period.first == found[at - 1].period.last + 1 })
    and (every at, it in last_days { at >= done or next > min(it.1, span.last) })
    and (every leg in found { shows_bookings(leg, bookings) })
    and every leg in found {
      every at, it in last_days {
        it.0 != leg.phase
          or (leg.period.last <= it.1
            and every sooner in 0..at { last_days[sooner].1 < leg.period.first })
      }
    }
}

// The booking that holds the first of these `days`, or else `phase` until a booking begins.
fn next_leg(phase: Phase, days: Period, bookings: [Booking], span: Period) -> Leg {
  require phase != :booked and days.last <= span.last
  claim result.period.first == days.first and result.period.last <= span.last
  claim result.phase == :booked or (result.phase == phase and result.period.last <= days.last)
  claim shows_bookings(result, bookings)

  first = days.first
  if bookings.first_where(it => it.holds(first)) is some(booking) {
    return Leg {
      phase: :booked,
      period: Period { first, last: min(booking.last_day(), span.last) },
    }
  }

  eves = bookings.filter(it => it.joining > first).map(it => it.joining - 1)
  Leg { phase, period: Period { first, last: min(days.last, eves.min() else days.last) } }
}
