import ./examples { day, service, today }

test "a document may run through the day that one issued today would" {
  expect not outlasts_a_new_one(:medical, day("2029-02-27"), today)
  expect outlasts_a_new_one(:medical, day("2029-02-28"), today)
  expect not outlasts_a_new_one(:passport, day("2037-02-25"), today)
  expect outlasts_a_new_one(:passport, day("2037-02-26"), today)
}

test "a record may run for 12 calendar months, with or without a leap day" {
  for (signed_on, last, too_late) in [
    ("2025-01-10", "2026-01-10", "2026-01-11"),
    ("2024-01-10", "2025-01-10", "2025-01-11"),
    ("2024-02-29", "2025-02-28", "2025-03-01"),
    ("2023-02-28", "2024-02-28", "2024-02-29"),
  ] {
    expect not is_overlong(service(signed_on, last)) and is_overlong(service(signed_on, too_late))
  }
}

expect not is_overlong(service("2099-12-31", "2099-12-31"))
expect is_overlong(service("1900-01-01", "2099-12-31"))
