import ../sample/sample_crew { sample_crew }
import ./examples { engineer, period, service, today }

test "a record gives up the days that an earlier one has" {
  found = career(
    engineer("Ana", [
      service("2026-01-21", "2026-02-09", vessel_type: :gas_carrier, id: 1),
      service("2026-01-01", "2026-01-31", id: 2),
      service("2027-02-27", "2027-09-01", id: 3),
    ]),
    today,
  )

  expect found.lines.map(line => (line.served, line.counted)) == [(20, 9), (31, 31), (3, 3)]
  expect found.lines.map(line => line.repeated())
    == [period("2026-01-21", "2026-01-31"), none, none]
  expect found.totals.map(total => (total.vessel_type, total.days))
    == [(:oil_tanker, 34), (:gas_carrier, 9)]
  expect found.days == 43 and found.repeated_days() == 11
}

test "the records and the totals both add up to the career" {
  careers = sample_crew(today).map(seafarer => career(seafarer, today))
  expect careers.all(it => it.lines.sum(line => line.counted) == it.days)
  expect careers.all(it => it.totals.sum(total => total.days) == it.days)
  expect careers.count(it => it.repeated_days() > 0) > 50
}
