// Short ways for tests to write their data.
import time
import ./booking { Booking }
import ./calendar { Period, RecordedDay, recorded_day }
import ./logbook { LeaveDays, Service }
import ./seafarer { Seafarer }
import ./trade { Paper, Rank, VesselType }
import ./vacancy { Vacancy }

// This is also the day on which a test's clock starts.
pub const today = day("2027-03-01")

pub fn day(text: Str) -> RecordedDay {
  recorded_day(time.Date.parse(text) else panic("not a date")) else panic("not a recorded day")
}

pub fn period(first: Str, last: Str) -> Period { Period { first: day(first), last: day(last) } }

pub fn service(
  signed_on: Str,
  signed_off: Str,
  rank: Rank = :second_engineer,
  vessel_type: VesselType = :oil_tanker,
  leave_days: LeaveDays = 0,
  vessel: Str = "MT Example",
  id: Int = 0,
) -> Service {
  Service {
    id,
    vessel,
    vessel_type,
    rank,
    signed_on: day(signed_on),
    signed_off: day(signed_off),
    leave_days,
  }
}

// A second engineer. Every document is good for years, unless it's in `expiring`.
pub fn engineer(
  name: Str,
  services: List<Service> = [],
  expiring: [(Paper, Str)] = [],
  id: Int = 0,
) -> Seafarer {
  var papers = Map.of(Paper.all, paper => (paper, day("2031-01-01")))
  for (paper, expires) in expiring { papers[paper] = day(expires) }
  Seafarer { id, name, hometown: "Iloilo", rank: :second_engineer, services, papers }
}

// The same person, booked for one more contract.
pub fn booked(seafarer: Seafarer, joining: Str, contract_end: Str) -> Seafarer {
  booking = Booking {
    berth_id: seafarer.bookings.size,
    ship: "MT Booked",
    joining: day(joining),
    contract_end: day(contract_end),
  }

  Seafarer { ..seafarer, bookings: seafarer.bookings + [booking] }
}

// It asks for no experience. The contract ends on 2027-12-22, and the margin on 2028-03-22.
pub fn tanker_vacancy() -> Vacancy {
  Vacancy {
    ship: "MT Test",
    rank: :second_engineer,
    vessel_type: :oil_tanker,
    joining: day("2027-03-22"),
    months: 9,
    margin: 3,
    papers: [:passport, :medical, :us_visa],
    similar_types: [],
    look_back: :career,
    months_in_rank: 0,
    months_on_type: 0,
    months_in_rank_on_type: 0,
  }
}
