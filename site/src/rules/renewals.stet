// The earliest day on which someone could join, and what they'd have to renew first.
import ./calendar { Day, RecordedDay }
import ./seafarer { Seafarer, is_aboard_or_on_leave, is_free }
import ./trade { Paper }
import ./vacancy { Vacancy }

// `in_hand` is the first day on which they could have the new document.
pub data Renewal { key paper: Paper, expires: Day, in_hand: Day }

// Renewals begin once someone is ashore, and go on side by side, even during leave. For a joining
// that's far off, one may have to wait, or the new document would run out too.
fn in_hand(paper: Paper, ashore: Day, valid_until: Day) -> Day {
  max(ashore + paper.renewal_days, valid_until - paper.term_days + 1)
}

// The documents that they hold which wouldn't last if they could join on `day`.
pub fn renewals(
  seafarer: Seafarer,
  vacancy: Vacancy,
  today: RecordedDay,
  day: Day,
) -> List<Renewal> {
  claim every paper: Paper {
    result.any(renewal => renewal.paper == paper)
      == (vacancy.papers.has(paper)
        and seafarer.papers.get(paper) is some(expires)
        and expires < vacancy.margin_end(day))
  }

  (ashore, until) = (seafarer.ashore_from(today), vacancy.margin_end(day))
  vacancy.papers.filter_map(paper => {
    expires = try seafarer.papers.get(paper)
    if expires >= until { return none }
    Renewal { paper, expires, in_hand: in_hand(paper, ashore, until) }
  })
}

// Whether they could be free by `day`, with every document either good enough or renewed.
pub fn could_join(seafarer: Seafarer, vacancy: Vacancy, today: RecordedDay, day: Day) -> Bool {
  claim result
    == (day >= today and is_free(seafarer, day) and every paper in vacancy.papers {
      seafarer.is_valid_through(paper, vacancy.margin_end(day))
        or (day >= seafarer.ashore_from(today) + paper.renewal_days
          and day + paper.term_days > vacancy.margin_end(day))
    })

  (ashore, until) = (seafarer.ashore_from(today), vacancy.margin_end(day))
  day >= seafarer.free_from(today)
    and vacancy.papers.all(
      paper => seafarer.is_valid_through(paper, until) or in_hand(paper, ashore, until) <= day
    )
}

// Waiting for one renewal moves the contract's end, which can call for another, so this tries each
// day in turn.
pub fn earliest_day(seafarer: Seafarer, vacancy: Vacancy, today: RecordedDay) -> Day {
  claim could_join(seafarer, vacancy, today, result)
  claim every sooner: Day {
    sooner >= result or not could_join(seafarer, vacancy, today, sooner)
  }

  // The date never asks anyone to leave a ship or to give up leave.
  claim result >= today and not is_aboard_or_on_leave(seafarer, result)

  free = seafarer.free_from(today)
  for day in free..=max(free, vacancy.joining) + 365 {
    if could_join(seafarer, vacancy, today, day) { return day }
  }

  panic("every renewal takes under a year, and outlasts the longest contract and margin")
}
