import ./examples { day, tanker_vacancy, today }

test "joining late moves the contract's end and the margin, but being early doesn't" {
  vacancy = tanker_vacancy()
  expect vacancy.contract_end(today) == day("2027-12-22")
  expect vacancy.margin_end(today) == day("2028-03-22")
  expect vacancy.contract_end(day("2027-04-05")) == day("2028-01-05")
  expect vacancy.margin_end(day("2027-04-05")) == day("2028-04-05")
}

test "every length of contract and of margin is served in full" {
  // From January 31, each contract ends on the last day of a month.
  vacancy = Vacancy { ..tanker_vacancy(), joining: day("2027-01-31") }
  ends = [
    "2027-02-28", "2027-03-31", "2027-04-30", "2027-05-31", "2027-06-30", "2027-07-31",
    "2027-08-31", "2027-09-30", "2027-10-31", "2027-11-30", "2027-12-31", "2028-01-31",
  ]
  for at, end in ends {
    expect Vacancy { ..vacancy, months: at + 1 }.contract_end(vacancy.joining) == day(end)
  }

  margins = [
    "2028-01-31", "2028-02-29", "2028-03-31", "2028-04-30", "2028-05-31", "2028-06-30",
    "2028-07-31",
  ]
  for margin, end in margins {
    expect Vacancy { ..vacancy, months: 12, margin }.margin_end(vacancy.joining) == day(end)
  }
}

test "the margin is counted from the contract's end, even if a short month has cut that" {
  vacancy = Vacancy { ..tanker_vacancy(), joining: day("2027-08-31"), months: 6, margin: 1 }
  expect vacancy.margin_end(today) == day("2028-03-29")
}
