// Days and runs of days. The rules count in whole days, so a date is just a number.
import time

// A count of days from January 1, 1970.
pub type Day = time.DayNumber

pub const first_recorded_day = -25_567
pub const last_recorded_day = 47_481

// A day from 1900 to 2099, which is what a record or a form may hold. That catches a mistyped year,
// and leaves room to add leave, a contract and a margin.
pub type RecordedDay = Day where first_recorded_day <= it <= last_recorded_day

// Both ends belong to the period, as the days of signing on and signing off do at sea.
pub data Period { first: Day, last: Day } where first <= last

pub fn Period.days(self) -> Int { @last - @first + 1 }

pub fn Period.has(self, day: Int) -> Bool { @first <= day <= @last }

pub fn date_of(day: Day) -> time.Date { time.Date.from_day_number(day) }

pub fn recorded_day(date: time.Date) -> RecordedDay? { RecordedDay.of(date.day_number()) }

// The same date some months later, or that month's last day if it's too short.
pub fn months_after(day: Day, months: Int) -> Day {
  date = date_of(day).plus_months(months) else panic("the date is outside the calendar")
  date.day_number()
}
