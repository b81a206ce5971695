// How dates, sea time and reasons are put into words.
import locale
import ../rules/calendar { Day, RecordedDay, date_of }
import ../rules/experience { Measure, days_in_sea_month, tallies }
import ../rules/readiness { missing_papers }
import ../rules/renewals { Renewal }
import ../rules/seafarer { Seafarer }
import ../rules/shortlist { Candidate }
import ../rules/vacancy { Vacancy }

pub fn date(day: Day) -> Text { locale.date(date_of(day)) }

// Leaves out the year if it's this one.
pub fn near_date(day: Day, today: Day) -> Text {
  if date_of(day).year == date_of(today).year {
    locale.date(date_of(day), :month_and_day)
  } else {
    date(day)
  }
}

pub fn days(count: Int) -> Text { count.with_noun("day", "days") }

pub fn months(count: Int) -> Text { count.with_noun("month", "months") }

// It's never rounded, so a figure that looks like enough is enough.
pub fn sea_time(count: Int) -> Text {
  match (count / days_in_sea_month, count % days_in_sea_month) {
    (0, rest) => "{rest} d"
    (whole, 0) => "{whole} mo"
    (whole, rest) => "{whole} mo {rest} d"
  }
}

pub fn title(vacancy: Vacancy) -> Text {
  if vacancy.ship.is_blank() {
    vacancy.rank.label
  } else {
    "{vacancy.rank.label} for {vacancy.ship.trim()}"
  }
}

// How an earliest date compares with the joining date.
pub fn slack(earliest: Day, joining: Day) -> Text {
  if earliest < joining {
    "{days(joining - earliest)} to spare"
  } else if earliest == joining {
    "Just in time"
  } else {
    "{days(earliest - joining)} late"
  }
}

// What stands between a candidate and the ship, a sentence for each thing.
pub fn hurdles(candidate: Candidate, today: RecordedDay) -> List<Text> {
  var sentences = List<Text>()
  if commitments(candidate.seafarer, today) is some(sentence) { sentences.push(sentence) }
  sentences + candidate.renewals.map(renewal => renewal_needed(renewal, today))
}

pub fn commitments(seafarer: Seafarer, today: RecordedDay) -> Text? {
  (ashore, free) = (seafarer.ashore_from(today), seafarer.free_from(today))
  (off, back) = (near_date(ashore - 1, today), near_date(free - 1, today))
  match seafarer.whereabouts(today) {
    :at_home => none
    :on_leave => "On leave through {back}."
    :aboard if free == ashore => "Aboard through {off}."
    :aboard => "Aboard through {off}, then on leave through {back}."
  }
}

fn renewal_needed(renewal: Renewal, today: Day) -> Text {
  verb = if renewal.expires < today { "expired" } else { "expires" }
  "{renewal.paper.label} {verb} {date(renewal.expires)}, and can be renewed by {near_date(renewal.in_hand, today)}."
}

table where_served(measure: Measure) -> Str {
  :in_rank         => "in rank"
  :on_type         => "on type"
  :in_rank_on_type => "in rank on type"
}

// Why someone of the right rank doesn't qualify.
pub fn shortfalls(seafarer: Seafarer, vacancy: Vacancy, today: RecordedDay) -> List<Text> {
  short = tallies(seafarer, vacancy, today).filter(tally => not tally.is_met())
  short.map(tally => "{sea_time(tally.wanted - tally.served)} short {where_served(tally.measure)}")
    + missing_papers(seafarer, vacancy).map(paper => "{paper.label} not held")
}
