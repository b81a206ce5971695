import ./examples { day, engineer, service, today }

test "someone is aboard on the day of signing off, and then has all of their leave" {
  ana = engineer("Ana", [service("2026-06-01", "2027-03-10", leave_days: 5)])
  expect ana.whereabouts(day("2027-03-10")) == :aboard
  expect ana.whereabouts(day("2027-03-11")) == :on_leave
  expect ana.whereabouts(day("2027-03-15")) == :on_leave
  expect ana.whereabouts(day("2027-03-16")) == :at_home
}

test "a relief job doesn't cut short the leave from an earlier contract" {
  ana = engineer("Ana", [
    service("2026-06-01", "2027-01-31", leave_days: 90),
    service("2027-02-10", "2027-02-20", leave_days: 2),
  ])

  expect ana.free_from(today) == day("2027-05-02")
}

expect engineer("Ana").free_from(today) == today

test "a corrected record keeps its place ahead of one that began on the same day" {
  var ana = engineer("Ana", [
    service("2026-01-01", "2026-01-10", id: 1),
    service("2026-01-01", "2026-01-20", id: 2),
  ])

  ana.file_service(
    service("2026-01-01", "2026-01-12", id: 1),
    copy ana.services[0],
    is_confirmed: false,
  )
  expect ana.services.map(it => (it.id, it.signed_off))
    == [(1, day("2026-01-12")), (2, day("2026-01-20"))]
}
