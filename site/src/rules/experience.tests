import ./examples { day, engineer, service, tanker_vacancy, today }

fn served(services: List<Service>, vacancy: Vacancy) -> List<Int> {
  tallies(engineer("Ana", services), vacancy, today).map(tally => tally.served)
}

test "each measure counts its own records" {
  services: List<Service> = [
    service("2025-01-01", "2025-01-10"),
    service("2025-02-01", "2025-02-20", rank: :third_engineer),
    service("2025-03-01", "2025-04-09", vessel_type: :chemical_tanker),
    service("2025-05-01", "2025-07-19", rank: :third_engineer, vessel_type: :bulk_carrier),
  ]

  expect served(services, tanker_vacancy()) == [50, 30, 10]
  expect served(services, Vacancy { ..tanker_vacancy(), similar_types: [:chemical_tanker] })
    == [50, 70, 50]
}

test "days that haven't been served yet don't count" {
  expect served([service("2027-02-20", "2027-10-01")], tanker_vacancy()) == [10, 10, 10]
}

test "the owner can leave out old service" {
  recent = Vacancy { ..tanker_vacancy(), look_back: :three_years }
  expect served([service("2023-06-01", "2024-03-05")], recent) == [4, 4, 4]
}

test "a month is 30 days, and each measure has its own minimum" {
  berth = Vacancy {
    ..tanker_vacancy(),
    months_in_rank: 1,
    months_on_type: 2,
    months_in_rank_on_type: 3,
  }

  found = tallies(engineer("Ana", [service("2026-01-01", "2026-03-01")]), berth, today)
  expect found.map(tally => tally.wanted) == [30, 60, 90]
  expect found.map(tally => tally.is_met()) == [true, true, false]
}

test "each look back begins the day after its anniversary" {
  starts = LookBack.all.map(look_back => window(look_back, today).first)
  expect starts == [day("1900-01-01"), day("2017-03-02"), day("2022-03-02"), day("2024-03-02")]
}
