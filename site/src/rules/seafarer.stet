// A person in the directory, and when their contracts, leave and bookings let them go.
import json { Json }
import ./booking { Booking }
import ./calendar { Day, RecordedDay, StartDay }
import ./logbook { Service }
import ./trade { Paper, Rank }
import ./unlikely { is_overlong, outlasts_a_new_one }
import ./vacancy { Vacancy }

pub data Seafarer {
  key id: Int,
  name: Text,
  hometown: Text,
  rank: Rank,
  services: List<Service>,
  // The last day on which each document is valid.
  papers: Map<Paper, RecordedDay>,
  // These aren't saved with the person. They're filled in from the berths, which are the record.
  bookings: List<Booking> = [],
}

Seafarer is Json { skip bookings }

pub fn Seafarer.service(self, id: Int) -> Service? { @services.first_where(it => it.id == id) }

// Leave begins on the day after signing off.
pub spec fn is_aboard_or_on_leave(seafarer: Seafarer, day: Int) -> Bool {
  any service in seafarer.services {
    service.signed_on <= day <= service.signed_off + service.leave_days
  }
}

// All of their contracts and leave are behind them.
pub spec fn is_free(seafarer: Seafarer, day: Int) -> Bool {
  every service in seafarer.services { service.signed_off + service.leave_days < day }
}

// The first day, from today on, that's after every contract.
pub fn Seafarer.ashore_from(self, today: RecordedDay) -> Day {
  claim result >= today and every service in @services { result > service.signed_off }
  claim result == today or any service in @services { result == service.signed_off + 1 }

  max(today, @services.map(service => service.signed_off + 1).max() else today)
}

// The first day, from today on, that's after every contract and the leave promised with it. The
// last contract isn't enough, since a short relief job can fall inside an earlier one's leave.
pub fn Seafarer.free_from(self, today: RecordedDay) -> Day {
  claim result >= today
    and every service in @services { result > service.signed_off + service.leave_days }
  claim result == today
    or any service in @services { result == service.signed_off + service.leave_days + 1 }

  max(today, @services.map(service => service.signed_off + service.leave_days + 1).max() else today)
}

// The first day, from today on, that's after every booking too.
pub fn Seafarer.free_for_good(self, today: RecordedDay) -> Day {
  claim result >= @free_from(today) and every it in @bookings { result > it.last_day() }
  claim result == @free_from(today) or any it in @bookings { result == it.last_day() + 1 }

  max(@free_from(today), @bookings.map(it => it.last_day() + 1).max() else today)
}

// No booking holds any day from `start` through that contract's end and its leave.
pub fn Seafarer.is_unbooked_for(self, vacancy: Vacancy, start: StartDay) -> Bool {
  claim result == every booking in @bookings {
    every day in start..=vacancy.contract_end(start) + 60 { not booking.holds(day) }
  }

  not @bookings.any(it => it.clashes_with(vacancy, start))
}

// The first day on which they could begin a renewal for a contract from `start`. That's once
// they're ashore, and any booked contract that comes before it has ended.
pub fn Seafarer.renews_from(self, today: RecordedDay, start: StartDay) -> Day {
  claim result >= @ashore_from(today)
    and every it in @bookings { it.last_day() >= start or result > it.contract_end }
  claim result == @ashore_from(today)
    or any it in @bookings { it.last_day() < start and result == it.contract_end + 1 }

  ended = @bookings.filter(it => it.last_day() < start).map(it => it.contract_end + 1)
  max(@ashore_from(today), ended.max() else today)
}

pub table Whereabouts | label: Str {
  at_home             | "Available"
  on_leave            | "On leave"
  aboard              | "Aboard"
  // At home for now, but promised to a ship.
  booked              | "Booked"
}

pub fn Seafarer.whereabouts(self, today: RecordedDay) -> Whereabouts {
  claim (result == :at_home) == (is_free(self, today) and @bookings.is_empty())
  claim (result == :booked) == (is_free(self, today) and not @bookings.is_empty())
  claim (result == :aboard) == any service in @services { service.signed_off >= today }

  if @ashore_from(today) > today {
    :aboard
  } else if @free_from(today) > today {
    :on_leave
  } else if @bookings.is_empty() {
    :at_home
  } else {
    :booked
  }
}

pub fn Seafarer.is_valid_through(self, paper: Paper, day: Day) -> Bool {
  claim result == any held, expires in @papers { held == paper and day <= expires }

  @papers.get(paper) is some(expires) and expires >= day
}

// Why something wasn't filed. The officer is asked about it, and can have it filed after all.
pub type Objection = unlikely_date | changed_since

// Records a document's last day. `seen` is what the officer last saw on file for it, and
// `is_confirmed` is whether they've said to save an unlikely date anyway.
pub fn Seafarer.file_paper(
  edit self,
  paper: Paper,
  expires: RecordedDay,
  seen: RecordedDay?,
  today: RecordedDay,
  is_confirmed: Bool,
) fails Objection {
  spec is_questioned = not is_confirmed
    and outlasts_a_new_one(paper, expires, today)
    and old @papers.get(paper) != expires
  claim succeeds == (old @papers.get(paper) == seen and not is_questioned)
  claim (fails :unlikely_date) == is_questioned
  claim if succeeds { @papers.get(paper) == expires } else { identical(self, old self) }
  claim identical(self, Seafarer { ..old self, papers: @papers })
  claim every other: Paper {
    other == paper or @papers.get(other) == (old @papers).get(other)
  }

  // No date is lost, except the one that the officer was looking at.
  claim every held, day in old @papers {
    (held == paper and seen == day) or @papers.get(held) == day
  }

  // Unless the officer says so, no document comes to last longer than one that's issued today.
  claim is_confirmed or every held, day in @papers {
    (old @papers).get(held) == day or day - today < held.term_days
  }

  is_new = @papers.get(paper) != expires
  if is_new and outlasts_a_new_one(paper, expires, today) and not is_confirmed {
    fail Objection.unlikely_date
  }

  if @papers.get(paper) != seen { fail Objection.changed_since }
  @papers[paper] = expires
}

// Adds the record, or replaces the one that has its id. Losing any other could take someone off a
// ship or out of their leave. `seen` is what the officer last saw on file under that id, and
// `is_confirmed` is whether they've said to save unlikely dates anyway.
pub fn Seafarer.file_service(edit self, service: Service, seen: Service?, is_confirmed: Bool)
    fails Objection {
  spec is_questioned = not is_confirmed and is_overlong(service) and every it in old @services {
    (it.id, it.signed_on, it.signed_off) != (service.id, service.signed_on, service.signed_off)
  }

  claim succeeds
    == ((every it in old @services { it.id != service.id or seen == it })
      and (seen is none or (old @services).any(it => it.id == service.id))
      and not is_questioned)
  claim (fails :unlikely_date) == is_questioned
  claim if succeeds {
    is_permutation(@services, (old @services).filter(it => it.id != service.id) + [service])
  } else {
    identical(self, old self)
  }

  claim identical(self, Seafarer { ..old self, services: @services })

  // No record is lost, except the version that the officer was looking at.
  claim every it in old @services { seen == it or @services.has(it) }

  // They stay in order of id, so correcting a record doesn't move it behind one that began with it.
  claim if succeeds {
    every at in 1..@services.size { @services[at - 1].id <= @services[at].id }
  }

  // Unless the officer says so, no record gets new dates that are over a leap year apart.
  claim is_confirmed or every it in @services {
    it.signed_off - it.signed_on <= 366
      or (old @services).any(
        earlier => (earlier.id, earlier.signed_on, earlier.signed_off)
          == (it.id, it.signed_on, it.signed_off)
      )
  }

  is_new = not @services.any(
    it => it.id == service.id
      and it.signed_on == service.signed_on
      and it.signed_off == service.signed_off
  )
  if is_new and is_overlong(service) and not is_confirmed { fail Objection.unlikely_date }

  is_changed = @services.any(it => it.id == service.id and seen != it)
  is_removed = seen is not none and not @services.any(it => it.id == service.id)
  if is_changed or is_removed { fail Objection.changed_since }

  @services.retain(other => other.id != service.id)
  @services.push(service)
  @services.sort_by(other => other.id)
}

// Puts back a record that was removed. One that has been filed since then is newer, so it stays.
pub fn Seafarer.restore_service(edit self, service: Service) {
  claim if (old @services).any(it => it.id == service.id) {
    identical(self, old self)
  } else {
    is_permutation(@services, old @services + [service])
  }

  claim identical(self, Seafarer { ..old self, services: @services })

  // Its dates were on file already, so they aren't questioned.
  @file_service(service, none, is_confirmed: true) catch :changed_since { return }
}

// Changes their present rank. `seen` is the rank that the officer last saw on file.
pub fn Seafarer.file_rank(edit self, rank: Rank, seen: Rank) fails Objection {
  claim succeeds == (old @rank == seen)
  claim identical(self, if succeeds { Seafarer { ..old self, rank } } else { old self })

  if @rank != seen { fail Objection.changed_since }
  @rank = rank
}
