import ./examples { day, engineer, tanker_vacancy, today }

test "someone can be booked only if a renewal would be in time, and until the joining date" {
  cy = engineer("Cy", expiring: [(:medical, "2027-06-01")])
  expect can_book(cy, tanker_vacancy(), day("2027-03-19"))
  expect not can_book(cy, tanker_vacancy(), day("2027-03-20"))
  expect can_book(engineer("Ana"), tanker_vacancy(), day("2027-03-22"))
  expect not can_book(engineer("Ana"), tanker_vacancy(), day("2027-03-23"))
}
