// A berth is a vacancy that the officer has kept, so that someone can be booked for it.
import ./booking { Booking }
import ./calendar { RecordedDay }
import ./vacancy { Vacancy }

// Ids go up in the order that berths are kept.
pub data Berth { key id: Int, vacancy: Vacancy, seafarer_id: Int? = none }

pub fn Berth.booking(self) -> Booking {
  claim every day: Int {
    result.holds(day) == (@vacancy.joining <= day <= @vacancy.contract_end(@vacancy.joining) + 60)
  }

  Booking {
    berth_id: @id,
    ship: @vacancy.ship.trim(),
    joining: @vacancy.joining,
    contract_end: @vacancy.contract_end(@vacancy.joining),
  }
}

// One person can't have both, unless one's contract and leave are over before the other's begin.
pub fn can_both_stand(a: Berth, b: Berth) -> Bool {
  claim result
    == (a.seafarer_id is none
      or a.seafarer_id != b.seafarer_id
      or every day: Int { not (a.booking().holds(day) and b.booking().holds(day)) })

  // If they share any day, they share the later joining date.
  spec later = max(a.vacancy.joining, b.vacancy.joining)
  prove a.booking().holds(later) == (later <= a.booking().last_day())
  prove b.booking().holds(later) == (later <= b.booking().last_day())
  a.seafarer_id is none
    or a.seafarer_id != b.seafarer_id
    or a.booking().last_day() < b.vacancy.joining
    or b.booking().last_day() < a.vacancy.joining
}

pub fn Berth.moved_to(self, joining: RecordedDay) -> Berth {
  claim result.vacancy.joining == joining
  claim (result.id, result.seafarer_id) == (@id, @seafarer_id)
  claim identical(Vacancy { ..result.vacancy, joining: @vacancy.joining }, @vacancy)

  Berth { ..self, vacancy: Vacancy { ..@vacancy, joining } }
}

pub fn Berth.can_sign_on(self, today: RecordedDay) -> Bool {
  @seafarer_id is not none and @vacancy.joining <= today
}
