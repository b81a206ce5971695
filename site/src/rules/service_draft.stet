// A service record as the officer is entering it.
import time
import ./calendar { RecordedDay, date_of, recorded_day }
import ./logbook { LeaveDays, Service }
import ./trade { Rank, VesselType }

const usual_leave = 60

pub data ServiceDraft {
  vessel: Text = "",
  vessel_type: VesselType = :oil_tanker,
  rank: Rank,
  signed_on: time.Date? = none,
  signed_off: time.Date? = none,
  leave_days: LeaveDays? = usual_leave,
}

pub table Mistake | message: Str {
  no_vessel       | "Enter the ship's name."
  no_dates        | "Enter both dates, from 1900 to 2099."
  not_begun       | "A contract goes on record once it has begun, so it can't start after today."
  backward        | "Signing off can't come before signing on."
  no_leave        | "Enter the leave as 0 to 365 whole days."
}

pub fn ServiceDraft.of(service: Service) -> ServiceDraft {
  ServiceDraft {
    vessel: service.vessel,
    vessel_type: service.vessel_type,
    rank: service.rank,
    signed_on: date_of(service.signed_on),
    signed_off: date_of(service.signed_off),
    leave_days: service.leave_days,
  }
}

pub fn ServiceDraft.service(self, id: Int, today: RecordedDay) -> Service fails Mistake {
  if @vessel.is_blank() { fail Mistake.no_vessel }
  (signed_on, signed_off) = (entered_day(@signed_on), entered_day(@signed_off))
  if signed_on > today { fail Mistake.not_begun }
  if signed_off < signed_on { fail Mistake.backward }
  leave_days = @leave_days else fail Mistake.no_leave

  Service {
    id,
    vessel: @vessel.trim(),
    vessel_type: @vessel_type,
    rank: @rank,
    signed_on,
    signed_off,
    leave_days,
  }
}

fn entered_day(entered: time.Date?) -> RecordedDay fails Mistake {
  date = entered else fail Mistake.no_dates
  recorded_day(date) else fail Mistake.no_dates
}
