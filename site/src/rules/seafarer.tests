import ./examples { day, engineer, service, today }

test "someone is aboard on the day of signing off, and then has all of their leave" {
  ana = engineer("Ana", [service("2026-06-01", "2027-03-10", leave_days: 5)])
  expect ana.whereabouts(day("2027-03-10")) == :aboard
  expect ana.whereabouts(day("2027-03-11")) == :on_leave
  expect ana.whereabouts(day("2027-03-15")) == :on_leave
  expect ana.whereabouts(day("2027-03-16")) == :at_home
}

test "a relief job doesn't cut short the leave from an earlier contract" {
  ana = engineer("Ana", [
    service("2026-06-01", "2027-01-31", leave_days: 90),
    service("2027-02-10", "2027-02-20", leave_days: 2),
  ])

  expect ana.free_from(today) == day("2027-05-02")
}

expect engineer("Ana").free_from(today) == today
