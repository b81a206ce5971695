// The days for which a berth holds the person who's booked to it.
import ./calendar { Day, RecordedDay, StartDay }
import ./vacancy { Vacancy, longest_contract }

// The leave that's set aside after a booked contract.
pub const booked_leave = 60

pub data Booking { key berth_id: Int, ship: Text, joining: RecordedDay, contract_end: Day }
  where joining <= contract_end <= joining + 31 * longest_contract

pub fn Booking.last_day(self) -> Day { @contract_end + booked_leave }

pub fn Booking.holds(self, day: Int) -> Bool {
  claim result == (@joining <= day <= @contract_end + 60)

  @joining <= day <= @last_day()
}

// It holds a day from `start` through that contract's end and its leave.
pub fn Booking.clashes_with(self, vacancy: Vacancy, start: StartDay) -> Bool {
  claim result == any day in start..=vacancy.contract_end(start) + 60 { @holds(day) }

  // If they share any day, they share the later of their first days.
  prove start > @last_day() or @holds(max(start, @joining))
  start <= @last_day() and @joining <= vacancy.contract_end(start) + booked_leave
}
