import ./examples { engineer, service, tanker_vacancy, today }

fn standing_of(seafarer: Seafarer) -> Standing { standing(seafarer, tanker_vacancy(), today) }

test "a document has to be valid on the margin's last day" {
  expect standing_of(engineer("Ana", expiring: [(:medical, "2028-03-22")])) == :ready
  expect standing_of(engineer("Ana", expiring: [(:medical, "2028-03-21")])) == :after_renewal
  expect standing_of(engineer("Ana", expiring: [(:medical, "2020-01-01")])) == :after_renewal
}

test "a document that the owner doesn't ask for makes no difference" {
  expect standing_of(engineer("Ana", expiring: [(:gas_tanker, "2020-01-01")])) == :ready
}

test "leave has to be over by the day before joining" {
  expect standing_of(engineer("Ana", [service("2026-06-01", "2027-03-11", leave_days: 10)]))
    == :ready
  expect standing_of(engineer("Ana", [service("2026-06-01", "2027-03-11", leave_days: 11)]))
    == :away
}

test "nobody signs off one ship and joins another on the same day" {
  expect standing_of(engineer("Ana", [service("2026-06-01", "2027-03-22")])) == :away
}

test "someone who's promised to another ship during the contract isn't ready" {
  expect standing_of(engineer("Ana", [service("2027-06-01", "2027-09-01")])) == :away
}

test "another rank, a document never held or too little sea time rules someone out" {
  expect standing_of(Seafarer { ..engineer("Ana"), rank: :third_engineer }) == :unqualified

  var ben = engineer("Ben")
  _ = ben.papers.swap_remove(:us_visa)
  expect standing_of(ben) == :unqualified and missing_papers(ben, tanker_vacancy()) == [:us_visa]

  // These 29 days would pass for a month if they were counted twice.
  twice = service("2026-01-01", "2026-01-29")
  vacancy = Vacancy { ..tanker_vacancy(), months_in_rank: 1 }
  expect standing(engineer("Cy", [twice, twice]), vacancy, today) == :unqualified
}
