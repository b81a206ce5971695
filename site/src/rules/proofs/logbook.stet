// The lemmas that the logbook's claims need.
part of logbook

proof fn days_ashore_add_nothing(services: [Service], from: Int, middle: Int, until: Int) {
  require from <= middle <= until, every day in middle..until { not was_aboard(services, day) }
  claim days_aboard(services, from, until) == days_aboard(services, from, middle)
}

proof fn days_aboard_add_up(services: [Service], from: Int, middle: Int, until: Int) {
  require from <= middle <= until, every day in middle..until { was_aboard(services, day) }
  claim days_aboard(services, from, until) == days_aboard(services, from, middle) + until - middle
}

// The sort is stable, so the first record in it that has a day is the one that the day counts for.
proof fn first_in_order(services: [Service], in_order: [Service], at: Int, day: Int) {
  require keeps_ties(in_order, services, (a, b) => a.signed_on < b.signed_on)
  require in_order.sorted((a, b) => a.signed_on < b.signed_on)
  require 0 <= at < in_order.size, in_order[at].has(day)
  require every done in in_order[..at] { not done.has(day) }
  claim record_for(services, day) == in_order[at]
}

// The first `count` entries have all the days before `until`.
proof fn entries_add_up(book: Logbook, count: Int, until: Int, is_wanted: fn(Service) -> Bool) {
  require 0 <= count <= book.entries.size, book.window.first <= until <= book.window.last + 1
  require every at, entry in book.entries {
    if at < count { entry.counted.last < until } else { until <= entry.counted.first }
  }

  claim book.entries[..count].sum(entry => if is_wanted(entry.service) {
    entry.counted.days()
  } else {
    0
  }) == days_served(book.services, book.window.first, until, is_wanted)

  if count > 0 {
    entry = book.entries[count - 1]
    entries_add_up(book, count - 1, entry.counted.first, is_wanted)
    run_adds(
      book.services,
      book.window.first,
      entry.counted.first,
      entry.counted.last + 1,
      entry.service,
      is_wanted,
    )
    run_adds(book.services, book.window.first, entry.counted.last + 1, until, none, is_wanted)
  }
}

// A run of days that all count for one record, or for none, is added whole or not at all.
proof fn run_adds(
  services: [Service],
  from: Int,
  middle: Int,
  until: Int,
  record: Service?,
  is_wanted: fn(Service) -> Bool,
) {
  require from <= middle <= until,
    every day in middle..until { record_for(services, day) == record }
  claim days_served(services, from, until, is_wanted)
    == days_served(services, from, middle, is_wanted)
      + if record is some(it) and is_wanted(it) { until - middle } else { 0 }
}

proof fn one_began_first(services: [Service], day: Int) {
  claim if was_aboard(services, day) {
    any it in services {
      it.has(day)
        and every other in services { not other.has(day) or it.signed_on <= other.signed_on }
    }
  }

  if services.size > 0 { one_began_first(services[1..], day) }
}
