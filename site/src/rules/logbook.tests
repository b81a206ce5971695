import ./examples { period, service }

fn in_2026(services: [Service]) -> Logbook {
  Logbook.of(services, period("2026-01-01", "2026-12-31"))
}

// The numbers are small so that the records often overlap.
type Few = Int where 0 <= it <= 30

data Contract { start: Few, length: Few, is_senior: Bool }

test "separate contracts add up, with their first and last days" {
  expect in_2026([]).days() == 0
  expect in_2026([service("2026-05-01", "2026-05-10"), service("2026-01-01", "2026-01-31")]).days()
    == 41
}

test "a record that's repeated, or is inside another, adds nothing" {
  long = service("2026-01-01", "2026-03-31")
  expect in_2026([long, long]).days() == 90
  expect in_2026([service("2026-02-01", "2026-02-10"), long, service("2026-03-01", "2026-04-02")])
      .days()
    == 92
}

test "the day of a promotion counts in just one rank" {
  book = in_2026([
    service("2026-01-31", "2026-02-28", rank: :second_engineer),
    service("2026-01-01", "2026-01-31", rank: :third_engineer),
  ])

  expect book.days_where(it => it.rank == :third_engineer) == 31
  expect book.days_where(it => it.rank == :second_engineer) == 28
}

test "days outside the window are left out" {
  expect in_2026([service("2025-11-01", "2026-01-05"), service("2026-12-30", "2027-06-01")]).days()
    == 7
  expect in_2026([service("2025-01-01", "2025-12-31")]).entries.is_empty()
}

test "each rank's total agrees with going through the calendar a day at a time" (
  contracts: List<Contract>,
) {
  services = contracts.map(contract => Service {
    ..service("2026-01-01", "2026-01-01", rank: if contract.is_senior { :master } else { :bosun }),
    signed_on: contract.start,
    signed_off: contract.start + contract.length,
  })

  var days_by_rank = Map<Rank, Int>()
  for day in 5..=45 {
    aboard = services.filter(it => it.signed_on <= day and day <= it.signed_off)
    holder = aboard.min_by(it => it.signed_on) else continue
    days_by_rank.get_or_insert(holder.rank, 0) += 1
  }

  book = Logbook.of(services, Period { first: 5, last: 45 })
  for rank in Rank.all {
    expect book.days_where(it => it.rank == rank) == (days_by_rank.get(rank) else 0)
  }
}
