// How dates, sea time and reasons are put into words.
import locale
import ../rules/berth { Berth }
import ../rules/berth_status { last_start }
import ../rules/booking { Booking }
import ../rules/calendar { Day, Period, RecordedDay, date_of }
import ../rules/experience { Measure, days_in_sea_month, tallies }
import ../rules/logbook { Service }
import ../rules/passage { Leg, first_expiry }
import ../rules/readiness { missing_papers }
import ../rules/renewals { Renewal, earliest_issue, renewals }
import ../rules/seafarer { Seafarer }
import ../rules/shortlist { Candidate }
import ../rules/trade { Paper, VesselType }
import ../rules/vacancy { Vacancy }

pub fn date(day: Day) -> Text { locale.date(date_of(day)) }

pub fn month_and_day(day: Day) -> Text { locale.date(date_of(day), :month_and_day) }

// Leaves out the year if it's this one.
pub fn near_date(day: Day, today: Day) -> Text {
  if date_of(day).year == date_of(today).year { month_and_day(day) } else { date(day) }
}

pub fn days(count: Int) -> Text {
  if count == 1 { "1 day" } else { "{count.with_commas()} days" }
}

pub fn months(count: Int) -> Text { count.with_noun("month", "months") }

// It's never rounded, so a figure that looks like enough is enough.
pub fn sea_time(count: Int) -> Text {
  match (count / days_in_sea_month, count % days_in_sea_month) {
    (0, rest) => "{rest} d"
    (whole, 0) => "{whole} mo"
    (whole, rest) => "{whole} mo {rest} d"
  }
}

pub fn title(vacancy: Vacancy) -> Text {
  if vacancy.ship.is_blank() {
    vacancy.rank.label
  } else {
    "{vacancy.rank.label} for {vacancy.ship.trim()}"
  }
}

pub fn berth_name(berth: Berth) -> Text {
  "{title(berth.vacancy)}, joining {date(berth.vacancy.joining)}"
}

pub data Change { key field: Text, saved: Text, entered: Text }

// Each of the form's fields in which they differ.
pub fn changes(saved: Vacancy, entered: Vacancy) -> List<Change> {
  after = fields(entered)
  var found = List<Change>()
  for at, (field, before) in fields(saved) {
    if before != after[at].1 {
      found.push(Change { field, saved: before, entered: after[at].1 })
    }
  }

  found
}

fn fields(vacancy: Vacancy) -> List<(Text, Text)> {
  papers = Paper.all.filter(it => vacancy.papers.has(it))
  kinds = VesselType.all.filter(it => it != vacancy.vessel_type and vacancy.similar_types.has(it))
  [
    ("Ship", vacancy.ship.trim()),
    ("Ship type", vacancy.vessel_type.label),
    ("Rank", vacancy.rank.label),
    ("Joining date", date(vacancy.joining)),
    ("Contract", months(vacancy.months)),
    ("Required documents", list_or_none(papers.map(it => it.short))),
    ("Margin after the contract", months(vacancy.margin)),
    ("Sea time in rank", months(vacancy.months_in_rank)),
    ("Sea time on type", months(vacancy.months_on_type)),
    ("Sea time in rank on type", months(vacancy.months_in_rank_on_type)),
    ("Also counts as the ship's type", list_or_none(kinds.map(it => it.label))),
    ("Service counted", vacancy.look_back.label),
  ]
}

fn list_or_none(names: [Str]) -> Text {
  if names.is_empty() { "none" } else { names.join(", ") }
}

pub fn record(service: Service) -> Text {
  dates = "{date(service.signed_on)} to {date(service.signed_off)}"
  "{service.rank.label} on {service.vessel} ({service.vessel_type.label}), {dates}, with {days(service.leave_days)} of leave"
}

// How an earliest date compares with the joining date.
pub fn slack(earliest: Day, joining: Day) -> Text {
  if earliest < joining {
    "{days(joining - earliest)} to spare"
  } else if earliest == joining {
    "Just in time"
  } else {
    "{days(earliest - joining)} late"
  }
}

// A shipowner mustn't learn which other ships someone is promised to.
pub type Reader = officer | shipowner

// When a candidate is free and how their papers stand, a sentence for each thing.
pub fn story(
  candidate: Candidate,
  vacancy: Vacancy,
  today: RecordedDay,
  reader: Reader,
) -> List<Text> {
  var sentences = commitments(candidate.seafarer, today, reader)
  if candidate.renewals.is_empty() and first_expiry(candidate, vacancy) is some((paper, expires)) {
    sentences.push("First to expire: {paper.label}, on {date(expires)}.")
  }

  needed = vacancy.margin_end(candidate.earliest)

  // This explains a renewal that the vacancy's own dates wouldn't call for.
  if candidate.renewals.any(renewal => renewal.expires >= vacancy.margin_end(vacancy.joining)) {
    sentences.push("A later start needs papers through {date(needed)}.")
  }

  sentences + candidate.renewals.map(renewal => renewal_needed(renewal, needed, today))
}

// A leg that runs off the chart's edge doesn't end there, so it's given no last day.
pub fn leg(drawn: Leg, span: Period) -> Text {
  start = "{drawn.phase.label} from {date(drawn.period.first)}"
  if drawn.period.last == span.last { start } else { "{start} through {date(drawn.period.last)}" }
}

// A sentence for the ship or the leave that they're on, and one for each booking.
pub fn commitments(seafarer: Seafarer, today: RecordedDay, reader: Reader) -> List<Text> {
  var sentences = List<Text>()
  if ship_and_leave(seafarer, today) is some(sentence) { sentences.push(sentence) }
  sentences + seafarer.bookings.sorted_by(it => it.joining).map(it => booked_for(it, reader))
}

pub fn booked_for(booking: Booking, reader: Reader) -> Text {
  place: Text = match reader {
    :officer => "for {booking.ship}"
    :shipowner => "elsewhere"
  }

  dates = "{date(booking.joining)} to {date(booking.contract_end)}"
  "Booked {place}, {dates}, with leave through {date(booking.last_day())}."
}

fn ship_and_leave(seafarer: Seafarer, today: RecordedDay) -> Text? {
  (ashore, free) = (seafarer.ashore_from(today), seafarer.free_from(today))
  (off, back) = (near_date(ashore - 1, today), near_date(free - 1, today))
  match seafarer.whereabouts(today) {
    :at_home | :booked => none
    :on_leave => "On leave through {back}."
    :aboard if free == ashore => "Aboard through {off}."
    :aboard => "Aboard through {off}, then on leave through {back}."
  }
}

fn expiry(renewal: Renewal, today: Day) -> Text {
  verb = if renewal.expires < today { "expired" } else { "expires" }
  "{renewal.paper.label} {verb} {date(renewal.expires)}"
}

fn renewal_needed(renewal: Renewal, needed: Day, today: Day) -> Text {
  start = "{expiry(renewal, today)}, and can be renewed"
  first = earliest_issue(renewal.paper, needed)
  if first <= today { return "{start} by {near_date(renewal.in_hand, today)}." }
  "{start} from {date(renewal.in_hand)}. One issued before {date(first)} wouldn't last."
}

table where_served(measure: Measure) -> Str {
  :in_rank         => "in rank"
  :on_type         => "on type"
  :in_rank_on_type => "in rank on type"
}

// Why someone of the right rank doesn't qualify.
pub fn shortfalls(seafarer: Seafarer, vacancy: Vacancy, today: RecordedDay) -> List<Text> {
  short = tallies(seafarer, vacancy, today).filter(tally => not tally.is_met())
  short.map(tally => "{sea_time(tally.wanted - tally.served)} short {where_served(tally.measure)}")
    + missing_papers(seafarer, vacancy).map(paper => "{paper.label} not held")
}

// All that keeps someone from joining on the day, a sentence for each thing.
pub fn obstacles(seafarer: Seafarer, vacancy: Vacancy, today: RecordedDay) -> List<Text> {
  var sentences = List<Text>()
  if seafarer.rank != vacancy.rank { sentences.push("The rank on file is {seafarer.rank.label}.") }
  for shortfall in shortfalls(seafarer, vacancy, today) { sentences.push("{shortfall}.") }
  if seafarer.free_from(today) > vacancy.joining and ship_and_leave(seafarer, today) is some(away) {
    sentences.push(away)
  }

  clashes = seafarer.bookings.filter(it => it.clashes_with(vacancy, vacancy.joining))
  late =
    renewals(seafarer, vacancy, today, vacancy.joining).filter(it => it.in_hand > vacancy.joining)
  sentences
    + clashes.map(it => booked_for(it, :officer))
    + late.map(it => "{expiry(it, today)}, and can't be renewed in time.")
}

// Each document that has to be renewed for the joining date, and the last day to begin.
pub fn deadlines(seafarer: Seafarer, vacancy: Vacancy, today: RecordedDay) -> List<Text> {
  renewals(seafarer, vacancy, today, vacancy.joining).map(renewal => {
    last = date(last_start(renewal.paper, vacancy.joining))
    sentence = "{renewal.paper.label}: start renewing by {last}."
    first = earliest_issue(renewal.paper, vacancy.margin_end(vacancy.joining))
    if first <= today {
      sentence
    } else {
      "{sentence} One issued before {date(first)} wouldn't last."
    }
  })
}
