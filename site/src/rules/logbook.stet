// Sea time. Service records overlap in real files, as when a promotion day is on two of them or a
// contract was entered twice, so they're first turned into a logbook that has each day once.
import ./calendar { Period, RecordedDay }
import ./trade { Rank, VesselType }

part proofs/logbook

pub type LeaveDays = Int where 0 <= it <= 365, "Enter from 0 to 365 days."

// One contract. For someone who's still aboard, `signed_off` is the day that they're due off.
pub data Service {
  key id: Int,
  vessel: Text,
  vessel_type: VesselType,
  rank: Rank,
  signed_on: RecordedDay,
  signed_off: RecordedDay,
  leave_days: LeaveDays,
} where signed_on <= signed_off

pub fn Service.has(self, day: Int) -> Bool { @signed_on <= day <= @signed_off }

// The part of one record whose days count.
pub data Entry { service: Service, counted: Period }

pub type Logbook {
  pub readonly entries: List<Entry>,
  // What it was made from, which only claims can read.
  pub readonly services: ProofOnly<List<Service>>,
  pub readonly window: ProofOnly<Period>,
}
  // No day is in two entries, so no total of entries can count a day twice.
  claim every later in 0..@entries.size {
    every earlier in 0..later {
      @entries[earlier].counted.last < @entries[later].counted.first
    }
  }
  // An entry has only days that are on its own record.
  claim every entry in @entries {
    entry.service.has(entry.counted.first) and entry.service.has(entry.counted.last)
  }
  // Each of an entry's days belongs to its record, and no day aboard is missed.
  claim every entry in @entries {
    @window.has(entry.counted.first)
      and @window.has(entry.counted.last)
      and every day in entry.counted.first..=entry.counted.last {
        record_for(@services, day) == entry.service
      }
  }
  claim every day in @window.first..=@window.last {
    not was_aboard(@services, day) or @entries.any(entry => entry.counted.has(day))
  }
  claim @entries.sum(entry => entry.counted.days())
    == days_aboard(@services, @window.first, @window.last + 1)

pub spec fn was_aboard(services: [Service], day: Int) -> Bool {
  services.any(service => service.has(day))
}

// What sea time means: go through the calendar, and count each day that's on some record.
pub spec fn days_aboard(services: [Service], from: Int, until: Int) -> Int {
  range_list(from, until).count(day => was_aboard(services, day))
}

// The record that a day counts for: of those that have it, the one that began first. If several
// began together, it's the first of them in the file.
pub spec fn record_for(services: [Service], day: Int) -> Service? {
  claim (result is not none) == was_aboard(services, day) by { one_began_first(services, day) }

  services.first_where(
    it => it.has(day)
      and services.all(other => not other.has(day) or it.signed_on <= other.signed_on)
  )
}

// What a figure by rank or vessel type means: go through the calendar, and count each day whose
// record is of that kind.
pub spec fn days_served(
  services: [Service],
  from: Int,
  until: Int,
  is_wanted: fn(Service) -> Bool,
) -> Int {
  range_list(from, until).count(day => record_for(services, day) is some(it) and is_wanted(it))
}

// The days that were served within `window`. A day that's on several records goes to the one that
// began first.
pub fn Logbook.of(services: [Service], window: Period) -> Logbook {
  claim identical(result.services, services) and result.window == window
  claim result.days() == days_aboard(services, window.first, window.last + 1)
  claim every entry in result.entries {
    services.has(entry.service)
      and window.has(entry.counted.first)
      and window.has(entry.counted.last)
  }

  in_order = services.sorted_by(service => service.signed_on)
  var entries = List<Entry>(), next_day: Int = window.first
  for at, service in in_order {
    invariant every entry in entries {
      services.has(entry.service)
        and window.first <= entry.counted.first
        and entry.counted.last < next_day
    }

    invariant every done in in_order[..at] {
      done.signed_on > window.last or min(done.signed_off, window.last) < next_day
    }

    // Each day so far has gone to the right record, and none has been missed.
    invariant every entry in entries {
      every day in entry.counted.first..=entry.counted.last {
        record_for(services, day) == entry.service
      }
    }

    invariant every day in window.first..next_day {
      not was_aboard(services, day) or entries.any(entry => entry.counted.has(day))
    }

    invariant entries.sum(entry => entry.counted.days())
      == days_aboard(services, window.first, next_day)

    first = max(service.signed_on, next_day)
    last = min(service.signed_off, window.last)
    if first <= last {
      proof days_ashore_add_nothing(services, window.first, next_day, first)
      proof days_aboard_add_up(services, window.first, first, last + 1)
      prove every day in first..=last { record_for(services, day) == service } by {
        first_in_order(services, in_order, at, day)
      }

      entries.push(Entry { service, counted: Period { first, last } })
      next_day = last + 1
    }
  }

  proof days_ashore_add_nothing(services, window.first, next_day, window.last + 1)
  Logbook { entries, services: proof_only(services), window: proof_only(window) }
}

pub fn Logbook.days(self) -> Int {
  claim never panics
  claim result == days_aboard(@services, @window.first, @window.last + 1)

  @entries.sum(entry => entry.counted.days())
}

pub fn Logbook.days_where(self, is_wanted: fn(Service) -> Bool) -> Int {
  claim result == days_served(@services, @window.first, @window.last + 1, is_wanted)
  claim 0 <= result <= @days()

  proof entries_add_up(self, @entries.size, @window.last + 1, is_wanted)
  @entries.sum(entry => if is_wanted(entry.service) { entry.counted.days() } else { 0 })
}
