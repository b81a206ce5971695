import ./examples { day, engineer, service, tanker_vacancy, today }
import ./vacancy { ContractMonths, MarginMonths, longest_contract, longest_margin }

fn earliest(seafarer: Seafarer) -> Day { earliest_day(seafarer, tanker_vacancy(), today) }

test "with nothing to renew, the earliest day is today or the day after leave" {
  expect earliest(engineer("Ana")) == today
  expect earliest(engineer("Ben", [service("2026-06-01", "2027-03-01", leave_days: 9)]))
    == day("2027-03-11")
}

test "renewals go on side by side, so the slowest one sets the day" {
  ana = engineer("Ana", expiring: [(:medical, "2027-06-01"), (:passport, "2027-07-01")])
  expect earliest(ana) == day("2027-03-15")
  expect renewals(ana, tanker_vacancy(), today, earliest(ana)) == [
    Renewal { paper: :passport, expires: day("2027-07-01"), in_hand: day("2027-03-15") },
    Renewal { paper: :medical, expires: day("2027-06-01"), in_hand: day("2027-03-04") },
  ]
}

test "each document takes its own time to renew, and a new one lasts its own term" {
  dates = Paper.all.map(paper => {
    ana = engineer("Ana", expiring: [(paper, "2027-06-01")])
    in_hand = earliest_day(ana, Vacancy { ..tanker_vacancy(), papers: [paper] }, today)
    (paper, in_hand, new_expiry(paper, today))
  })

  expect dates == [
    (:passport, day("2027-03-15"), day("2037-02-25")),
    (:seamans_book, day("2027-03-11"), day("2037-02-25")),
    (:competency, day("2027-03-31"), day("2032-02-27")),
    (:basic_training, day("2027-03-08"), day("2032-02-27")),
    (:medical, day("2027-03-04"), day("2029-02-27")),
    (:oil_tanker, day("2027-03-15"), day("2032-02-27")),
    (:chemical_tanker, day("2027-03-15"), day("2032-02-27")),
    (:gas_tanker, day("2027-03-15"), day("2032-02-27")),
    (:us_visa, day("2027-04-15"), day("2032-02-27")),
  ]
}

test "a renewal can be done on leave, but not at sea" {
  visa = [(Paper.us_visa, "2027-06-01")]
  on_leave = engineer("Ana", [service("2026-06-01", "2027-02-28", leave_days: 30)], visa)
  at_sea = engineer("Ben", [service("2026-06-01", "2027-03-10")], visa)
  expect earliest(on_leave) == day("2027-04-15")
  expect earliest(at_sea) == day("2027-04-25")
}

test "waiting for leave to end can bring on a renewal that the joining date wouldn't have" {
  // Joining on March 26 would need the visa until March 26, 2028.
  ana = engineer(
    "Ana",
    [service("2026-06-01", "2027-03-20", leave_days: 5)],
    [(:us_visa, "2028-03-25")],
  )
  expect renewals(ana, tanker_vacancy(), today, day("2027-03-22")).is_empty()
  expect earliest(ana) == day("2027-05-05")
}

test "for a joining that's far off, a renewal waits until the new document would last" {
  vacancy = Vacancy { ..tanker_vacancy(), joining: day("2030-01-01") }
  ana = engineer("Ana", expiring: [(:medical, "2027-06-01")])
  expect earliest_day(ana, vacancy, today) == day("2029-01-02")

  // A medical from that day lasts through the margin's last, January 1, 2031, and no longer.
  expect renewals(ana, vacancy, today, day("2029-01-02"))
    == [Renewal { paper: :medical, expires: day("2027-06-01"), in_hand: day("2029-01-02") }]
}

test "every renewal takes under a year, and outlasts the longest contract and margin" {
  for paper in Paper.all {
    expect 0 < paper.renewal_days < 365
    expect paper.term_days > 31 * (longest_contract + longest_margin)
  }
}

test "there's an earliest day, whatever the dates" (
  signed_off: RecordedDay,
  joining: RecordedDay,
  months: ContractMonths,
  margin: MarginMonths,
) {
  var ana = engineer(
    "Ana",
    [service("1900-01-01", "1900-01-01", leave_days: 365)],
    [(:medical, "1900-01-01")],
  )
  ana.services[0].signed_off = signed_off
  vacancy = Vacancy { ..tanker_vacancy(), joining, months, margin }
  expect earliest_day(ana, vacancy, today) > signed_off + 365
}
