// Dates that can be true, but more likely have a mistyped year.
import ./calendar { RecordedDay, is_months_after, months_after }
import ./logbook { Service }
import ./renewals { new_expiry, new_one_lasts }
import ./trade { Paper }
import ./vacancy { longest_contract }

pub fn outlasts_a_new_one(paper: Paper, expires: RecordedDay, today: RecordedDay) -> Bool {
  claim result == not new_one_lasts(paper, today, expires)

  expires > new_expiry(paper, today)
}

pub fn is_overlong(service: Service) -> Bool {
  claim any end: Int {
    is_months_after(end, service.signed_on, 12) and result == (service.signed_off > end)
  }

  // Whatever the months' lengths, the line falls after a year's days.
  claim if result {
    service.signed_off - service.signed_on > 365
  } else {
    service.signed_off - service.signed_on <= 366
  }

  service.signed_off > months_after(service.signed_on, longest_contract)
}
