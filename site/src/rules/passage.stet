// A candidate's coming months as runs of days, for drawing against the voyage.
import ./calendar { Day, Period, RecordedDay }
import ./seafarer { is_free }
import ./shortlist { Candidate }
import ./trade { Paper }
import ./vacancy { Vacancy }

pub table Phase | label: Str {
  aboard        | "Aboard"
  on_leave      | "On leave"
  waiting       | "Waiting to renew"
  renewing      | "Renewing"
  valid         | "Papers valid"
  lapsed        | "Only with new papers"
}

pub data Leg { key phase: Phase, period: Period }

// From today until a little after the margin, so that it shows who clears that.
pub fn chart_span(vacancy: Vacancy, today: RecordedDay) -> Period {
  end = vacancy.margin_end(vacancy.joining)
  Period { first: today, last: end + (end - today) / 10 }
}

// The required document that runs out first, and its last day.
pub fn first_expiry(candidate: Candidate, vacancy: Vacancy) -> (Paper, Day)? {
  claim if result is some((paper, expires)) {
    vacancy.papers.has(paper)
      and candidate.seafarer.papers.get(paper) is some(day)
      and day == expires
  }

  claim every paper in vacancy.papers {
    if candidate.seafarer.papers.get(paper) is some(expires) {
      result is some((_, first)) and first <= expires
    }
  }

  held = vacancy.papers.filter_map(paper => (paper, Day(try candidate.seafarer.papers.get(paper))))
  held.min_by(((_, expires)) => expires)
}

// The legs follow each other with no gaps, and fill `span`. A phase that has no days is left out.
pub fn legs(candidate: Candidate, vacancy: Vacancy, today: RecordedDay, span: Period) -> List<Leg> {
  claim not result.is_empty()
    and result[0].period.first == span.first
    and result[result.size - 1].period.last == span.last
  claim every at in 1..result.size { result[at].period.first == result[at - 1].period.last + 1 }

  // "Papers valid" is never drawn over a day aboard or on leave, or past a required document's end.
  claim every leg in result {
    if leg.phase == :valid {
      is_free(candidate.seafarer, leg.period.first) and every paper in vacancy.papers {
        if candidate.seafarer.papers.get(paper) is some(expires) { leg.period.last <= expires }
      }
    }
  }

  // "Renewing" is never drawn sooner than a renewal has to begin, since that one may not last.
  claim every leg in result {
    leg.phase != :renewing or any renewal in candidate.renewals {
      candidate.earliest - renewal.paper.renewal_days <= leg.period.first
    }
  }

  slowest = candidate.renewals.map(renewal => renewal.paper.renewal_days).max() else 0
  last_days = [
    (Phase.aboard, candidate.seafarer.ashore_from(today) - 1),
    (Phase.on_leave, candidate.seafarer.free_from(today) - 1),
    (Phase.waiting, candidate.earliest - slowest - 1),
    (Phase.renewing, candidate.earliest - 1),
    (Phase.valid, first_expiry(candidate, vacancy)?.1 else span.last),
    (Phase.lapsed, span.last),
  ]

  var found = List<Leg>(), first: Int = span.first
  for (phase, last_day) in last_days {
    last = min(last_day, span.last)
    if last < first { continue }
    found.push(Leg { phase, period: Period { first, last } })
    first = last + 1
  }

  found
}
