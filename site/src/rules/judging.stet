// How a shortlist judges a person: which of their bookings count, and whether they can be booked.
import ./berth { Berth }
import ./booking { Booking }
import ./calendar { RecordedDay }
import ./readiness { is_qualified, standing }
import ./renewals { could_join }
import ./seafarer { Seafarer }
import ./vacancy { Vacancy }

// Someone as a shortlist judges them. Every booking counts, except that for its own berth.
pub fn as_judged(seafarer: Seafarer, own_berth: read Berth?) -> Seafarer {
  claim identical(result, Seafarer { ..seafarer, bookings: result.bookings })
  claim every booking: Booking {
    result.bookings.has(booking)
      == (seafarer.bookings.has(booking) and own_berth?.id != booking.berth_id)
  }

  berth = own_berth else return seafarer
  Seafarer { ..seafarer, bookings: seafarer.bookings.filter(it => it.berth_id != berth.id) }
}

// They're ready, or could join on the day after renewing.
pub fn can_book(seafarer: Seafarer, vacancy: Vacancy, today: RecordedDay) -> Bool {
  claim result == match standing(seafarer, vacancy, today) {
    :ready => today <= vacancy.joining
    :after_renewal => could_join(seafarer, vacancy, today, vacancy.joining)
    :away | :unqualified => false
  }

  is_qualified(seafarer, vacancy, today) and could_join(seafarer, vacancy, today, vacancy.joining)
}
