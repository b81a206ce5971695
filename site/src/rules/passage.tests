import ./examples { booked, day, engineer, period, service, tanker_vacancy, today }
import ./seafarer { Seafarer }
import ./shortlist { candidate }

fn legs_of(seafarer: Seafarer, vacancy: Vacancy = tanker_vacancy()) -> List<(Phase, Period)> {
  found =
    legs(candidate(seafarer, vacancy, today), vacancy, today, period("2027-03-01", "2028-04-30"))
  found.map(leg => (leg.phase, leg.period))
}

test "the legs go from ship to leave to renewal, and on to the first expiry" {
  ana = engineer(
    "Ana",
    [service("2026-09-01", "2027-03-10", leave_days: 5)],
    [(:passport, "2027-12-01"), (:medical, "2027-10-01")],
  )
  expect legs_of(ana) == [
    (:aboard, period("2027-03-01", "2027-03-10")),
    (:on_leave, period("2027-03-11", "2027-03-15")),
    (:renewing, period("2027-03-16", "2027-03-24")),
    (:valid, period("2027-03-25", "2027-10-01")),
    (:lapsed, period("2027-10-02", "2028-04-30")),
  ]
}

test "papers that have already expired are never drawn as valid" {
  expect legs_of(engineer("Ana", expiring: [(:medical, "2027-01-01")])).map(leg => leg.0)
    == [:renewing, :lapsed]
}

test "with no documents asked for, nothing lapses" {
  ana = engineer("Ana", expiring: [(:medical, "2027-01-01")])
  expect legs_of(ana, Vacancy { ..tanker_vacancy(), papers: [] })
    == [(:valid, period("2027-03-01", "2028-04-30"))]
}

test "a renewal that would be too soon is waited for" {
  // Papers are needed through March 22, 2029, so a medical can't be issued before March 24, 2027.
  vacancy = Vacancy { ..tanker_vacancy(), joining: day("2028-03-22") }
  expect legs_of(engineer("Ana", expiring: [(:medical, "2027-10-01")]), vacancy)[..2] == [
    (:waiting, period("2027-03-01", "2027-03-20")),
    (:renewing, period("2027-03-21", "2027-03-23")),
  ]
}

test "a booking that's in the way is drawn after the gap that's too short" {
  expect legs_of(booked(engineer("Ana"), "2027-04-05", "2027-10-05")) == [
    (:gap, period("2027-03-01", "2027-04-04")),
    (:booked, period("2027-04-05", "2027-12-04")),
    (:valid, period("2027-12-05", "2028-04-30")),
  ]
}

test "a later booking cuts valid papers in two" {
  ana = booked(engineer("Ana"), "2027-08-22", "2027-09-22")
  expect legs_of(ana, Vacancy { ..tanker_vacancy(), months: 3 }) == [
    (:valid, period("2027-03-01", "2027-08-21")),
    (:booked, period("2027-08-22", "2027-11-21")),
    (:valid, period("2027-11-22", "2028-04-30")),
  ]
}

test "a booking is drawn even over leave that has grown into it" {
  ana = engineer("Ana", [service("2026-09-01", "2027-02-19", leave_days: 40)])
  expect legs_of(booked(ana, "2027-03-22", "2028-03-22")) == [
    (:on_leave, period("2027-03-01", "2027-03-21")),
    (:booked, period("2027-03-22", "2028-04-30")),
  ]
}
