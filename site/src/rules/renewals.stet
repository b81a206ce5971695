// The earliest day on which someone could join, and what they'd have to renew first.
import ./calendar { Day, RecordedDay, StartDay }
import ./seafarer { Seafarer, is_aboard_or_on_leave, is_free }
import ./trade { Paper }
import ./vacancy { Vacancy }

// `in_hand` is the first day on which they could have the new document.
pub data Renewal { key paper: Paper, expires: Day, in_hand: Day }

// The last day of a document that's issued on `issued`, which is its first.
pub fn new_expiry(paper: Paper, issued: RecordedDay) -> Day {
  claim every day: Day { (day <= result) == new_one_lasts(paper, issued, day) }

  issued + paper.term_days - 1
}

pub spec fn new_one_lasts(paper: Paper, issued: Int, through: Int) -> Bool {
  through - issued < paper.term_days
}

// A new document that's issued before this day wouldn't last through `needed`.
pub fn earliest_issue(paper: Paper, needed: Day) -> Day {
  claim every issued: Day { (issued >= result) == new_one_lasts(paper, issued, needed) }

  needed - paper.term_days + 1
}

// They could have a new document on `day`, for a contract from `start`: they've been ashore for
// long enough to get it, and it would last through `needed`.
pub spec fn could_renew(
  seafarer: Seafarer,
  paper: Paper,
  today: RecordedDay,
  start: Int,
  day: Int,
  needed: Int,
) -> Bool {
  begun = day - paper.renewal_days
  begun >= today
    and (every service in seafarer.services { service.signed_off < begun })
    and (every booking in seafarer.bookings {
      booking.last_day() >= start or booking.contract_end < begun
    })
    and new_one_lasts(paper, day, needed)
}

// Renewals begin once someone is ashore, and go on side by side, even during leave. For a joining
// that's far off, one may have to wait, or the new document would run out too.
fn in_hand(paper: Paper, ashore: Day, valid_until: Day) -> Day {
  max(ashore + paper.renewal_days, earliest_issue(paper, valid_until))
}

// The documents that they hold which wouldn't last if they could join on `day`.
pub fn renewals(
  seafarer: Seafarer,
  vacancy: Vacancy,
  today: RecordedDay,
  day: StartDay,
) -> List<Renewal> {
  claim every paper: Paper {
    result.any(renewal => renewal.paper == paper)
      == (vacancy.papers.has(paper)
        and seafarer.papers.get(paper) is some(expires)
        and expires < vacancy.margin_end(day))
  }

  claim result.is_empty() == every paper in vacancy.papers {
    seafarer.papers.get(paper) is none or seafarer.is_valid_through(paper, vacancy.margin_end(day))
  }

  // Each has the old document's own date, and the first day for a new one that would last.
  claim every renewal in result {
    seafarer.papers.get(renewal.paper) is some(expires)
      and expires == renewal.expires
      and could_renew(seafarer, renewal.paper, today, day, renewal.in_hand, vacancy.margin_end(day))
      and not could_renew(
        seafarer,
        renewal.paper,
        today,
        day,
        renewal.in_hand - 1,
        vacancy.margin_end(day),
      )
  }

  (ashore, until) = (seafarer.renews_from(today, day), vacancy.margin_end(day))
  vacancy.papers.filter_map(paper => {
    expires = try seafarer.papers.get(paper)
    if expires >= until { return none }
    Renewal { paper, expires, in_hand: in_hand(paper, ashore, until) }
  })
}

// Whether they could be free by `day`, with every document either good enough or renewed.
pub fn could_join(seafarer: Seafarer, vacancy: Vacancy, today: RecordedDay, day: StartDay) -> Bool {
  claim never panics
  claim result
    == (day >= today
      and is_free(seafarer, day)
      and seafarer.is_unbooked_for(vacancy, day)
      and every paper in vacancy.papers {
        seafarer.is_valid_through(paper, vacancy.margin_end(day))
          or could_renew(seafarer, paper, today, day, day, vacancy.margin_end(day))
      })

  (ashore, until) = (seafarer.renews_from(today, day), vacancy.margin_end(day))
  day >= seafarer.free_from(today)
    and seafarer.is_unbooked_for(vacancy, day)
    and vacancy.papers.all(
      paper => seafarer.is_valid_through(paper, until) or in_hand(paper, ashore, until) <= day
    )
}

// Waiting for one renewal moves the contract's end, which can call for another, so this tries each
// day in turn.
pub fn earliest_day(seafarer: Seafarer, vacancy: Vacancy, today: RecordedDay) -> StartDay {
  claim never panics
  claim could_join(seafarer, vacancy, today, result)
  claim every sooner: StartDay {
    sooner >= result or not could_join(seafarer, vacancy, today, sooner)
  }

  // The date never asks anyone to leave a ship or to give up leave,
  claim result >= today and not is_aboard_or_on_leave(seafarer, result)

  // or to break a booking.
  claim every booking in seafarer.bookings {
    booking.contract_end + 60 < result or vacancy.contract_end(result) + 60 < booking.joining
  }

  free = seafarer.free_from(today)
  last: StartDay = max(seafarer.free_for_good(today), vacancy.joining) + 365

  // By then any document could have been renewed, so the search always ends with a day.
  prove every paper: Paper {
    could_renew(seafarer, paper, today, last, last, vacancy.margin_end(last))
  }

  for day in free..=last {
    if could_join(seafarer, vacancy, today, day) { return day }
  }

  panic("every renewal takes under a year, and outlasts the longest contract and margin")
}
