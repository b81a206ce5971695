import ./examples { day, period }

expect day("1900-01-01") == first_recorded_day and day("2099-12-31") == last_recorded_day

test "a period counts both of its ends" {
  expect period("2027-03-01", "2027-03-01").days() == 1
  expect period("2028-02-01", "2028-03-01").days() == 30
}

test "months are those of the calendar" {
  expect months_after(day("2027-03-22"), 9) == day("2027-12-22")
  expect months_after(day("2027-08-31"), 6) == day("2028-02-29")
  expect months_after(day("2027-08-31"), 0) == day("2027-08-31")
  expect months_after(day("2027-03-01"), -60) == day("2022-03-01")
}
