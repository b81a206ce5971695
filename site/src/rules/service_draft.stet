// A service record as the officer is entering it.
import time
import ./calendar { RecordedDay, date_of, first_recorded_day, last_recorded_day, recorded_day }
import ./logbook { LeaveDays, Service }
import ./trade { Rank, VesselType }

const usual_leave = 60

pub data ServiceDraft {
  vessel: Text = "",
  vessel_type: VesselType = :oil_tanker,
  rank: Rank,
  signed_on: time.Date? = none,
  signed_off: time.Date? = none,
  leave_days: LeaveDays? = usual_leave,
}

pub table Mistake | message: Str {
  no_vessel       | "Enter the ship's name."
  no_dates        | "Enter both dates, from 1900 to 2099."
  not_begun       | "A contract goes on record once it has begun, so it can't start after today."
  backward        | "Signing off can't come before signing on."
  no_leave        | "Enter the leave as 0 to 365 whole days."
}

pub fn ServiceDraft.of(service: Service) -> ServiceDraft {
  ServiceDraft {
    vessel: service.vessel,
    vessel_type: service.vessel_type,
    rank: service.rank,
    signed_on: date_of(service.signed_on),
    signed_off: date_of(service.signed_off),
    leave_days: service.leave_days,
  }
}

pub fn ServiceDraft.service(self, id: Int, today: RecordedDay) -> Service fails Mistake {
  claim succeeds
    == (not @vessel.is_blank()
      and @leave_days is not none
      and @signed_on is some(first)
      and @signed_off is some(last)
      and first_recorded_day <= time.epoch_day(first) <= today
      and time.epoch_day(first) <= time.epoch_day(last) <= last_recorded_day)

  // No day aboard or of leave is lost or added on the way into the file.
  claim if succeeds {
    (result.id, result.rank, result.vessel_type) == (id, @rank, @vessel_type)
      and @signed_on == time.date_of_epoch_day(result.signed_on)
      and @signed_off == time.date_of_epoch_day(result.signed_off)
      and @leave_days == result.leave_days
  }

  if @vessel.is_blank() { fail Mistake.no_vessel }
  (signed_on, signed_off) = (entered_day(@signed_on), entered_day(@signed_off))
  if signed_on > today { fail Mistake.not_begun }
  if signed_off < signed_on { fail Mistake.backward }
  leave_days = @leave_days else fail Mistake.no_leave

  Service {
    id,
    vessel: @vessel.trim(),
    vessel_type: @vessel_type,
    rank: @rank,
    signed_on,
    signed_off,
    leave_days,
  }
}

fn entered_day(entered: time.Date?) -> RecordedDay fails Mistake {
  date = entered else fail Mistake.no_dates
  recorded_day(date) else fail Mistake.no_dates
}
