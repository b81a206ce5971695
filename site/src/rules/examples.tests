// Short ways for tests to write their data.
import time
import ./calendar { Period, RecordedDay, recorded_day }
import ./logbook { LeaveDays, Service }
import ./trade { Rank, VesselType }

pub fn day(text: Str) -> RecordedDay {
  recorded_day(time.Date.parse(text) else panic("not a date")) else panic("not a recorded day")
}

pub fn period(first: Str, last: Str) -> Period { Period { first: day(first), last: day(last) } }

pub fn service(
  signed_on: Str,
  signed_off: Str,
  rank: Rank = :second_engineer,
  vessel_type: VesselType = :oil_tanker,
  leave_days: LeaveDays = 0,
  vessel: Str = "MT Example",
  id: Int = 0,
) -> Service {
  Service {
    id,
    vessel,
    vessel_type,
    rank,
    signed_on: day(signed_on),
    signed_off: day(signed_off),
    leave_days,
  }
}
