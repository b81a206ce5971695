import ./examples { day, tanker_berth, today }

test "joining late moves the contract's end and the margin, but being early doesn't" {
  berth = tanker_berth()
  expect berth.contract_end(today) == day("2027-12-22")
  expect berth.margin_end(today) == day("2028-03-22")
  expect berth.contract_end(day("2027-04-05")) == day("2028-01-05")
  expect berth.margin_end(day("2027-04-05")) == day("2028-04-05")
}
