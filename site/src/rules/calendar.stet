// Days and runs of days. The rules count in whole days, so a date is just a number.
import time

// A count of days from January 1, 1970.
pub type Day = time.DayNumber

pub const first_recorded_day = -25_567
pub const last_recorded_day = 47_481

// A day from 1900 to 2099, which is what a record or a form may hold. That catches a mistyped year,
// and leaves room to add leave, a contract and a margin.
pub type RecordedDay = Day where first_recorded_day <= it <= last_recorded_day

// A day on which someone might join: at most a booked contract, its leave and a year's wait past
// any record.
pub type StartDay = Day where it <= last_recorded_day + 3 * 366

// Both ends belong to the period, as the days of signing on and signing off do at sea.
pub data Period { first: Day, last: Day } where first <= last

pub fn Period.days(self) -> Int { @last - @first + 1 }

pub fn Period.has(self, day: Int) -> Bool { @first <= day <= @last }

pub fn date_of(day: Day) -> time.Date {
  claim time.epoch_day(result) == day

  time.Date.from_day_number(day)
}

pub fn recorded_day(date: time.Date) -> RecordedDay? {
  claim (result is not none) == (1900 <= date.year <= 2099)
  claim if result is some(day) {
    day == time.epoch_day(date) and time.date_of_epoch_day(day) == date
  }

  RecordedDay.of(date.day_number())
}

// What "some months later" means: the same date in that month, or its last day if it's too short.
pub spec fn is_months_after(later: Int, day: Int, months: Int) -> Bool {
  (from, to) = (time.date_of_epoch_day(day), time.date_of_epoch_day(later))
  later == time.epoch_day(to)
    and 12 * (to.year - from.year) + to.month - from.month == months
    and to.day == min(from.day, time.month_length(to.year, to.month))
}

pub fn months_after(day: Day, months: Int) -> Day {
  claim is_months_after(result, day, months)

  // No month is cut short or drawn out.
  claim if months >= 0 { day + 28 * months <= result <= day + 31 * months }

  date = date_of(day).plus_months(months) else panic("the date is outside the calendar")

  // Nothing is lost in going from a day to its date and back.
  proof time.epoch_day_round_trip(date)
  proof time.date_round_trip_from_day(day)
  date.day_number()
}
