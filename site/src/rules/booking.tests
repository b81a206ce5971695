import ./calendar { months_after }
import ./examples { booked, day, engineer, tanker_vacancy, today }
import ./readiness { Standing, standing }
import ./renewals { earliest_day }
import ./seafarer { Seafarer }
import ./shortlist { candidate }
import ./trade { Paper }
import ./vacancy { ContractMonths, Vacancy }

fn verdict(seafarer: Seafarer, joining: Str, months: ContractMonths = 9) -> (Standing, Day) {
  vacancy = Vacancy { ..tanker_vacancy(), joining: day(joining), months }
  (standing(seafarer, vacancy, today), earliest_day(seafarer, vacancy, today))
}

type Offset = Int where 0 <= it <= 700

test "a booking holds someone through its contract and 60 days of leave" {
  ana = booked(engineer("Ana"), "2027-03-22", "2027-12-22")
  expect verdict(ana, "2027-04-05") == (:away, day("2028-02-21"))
  expect verdict(ana, "2028-02-20") == (:away, day("2028-02-21"))
  expect verdict(ana, "2028-02-21") == (:ready, day("2028-02-21"))
}

test "a short contract fits before a booking, if its leave does too" {
  ana = booked(engineer("Ana"), "2027-08-22", "2028-05-22")
  expect verdict(ana, "2027-03-22", months: 3) == (:ready, today)
  expect verdict(ana, "2027-03-23", months: 3) == (:away, day("2028-07-22"))
}

test "a contract can fit between two bookings, in whichever order they were made" {
  ana = booked(booked(engineer("Ana"), "2027-09-20", "2027-10-20"), "2027-03-22", "2027-04-22")
  expect verdict(ana, "2027-04-01", months: 1) == (:away, day("2027-12-20"))
  ben = booked(booked(engineer("Ben"), "2027-09-21", "2027-10-21"), "2027-03-22", "2027-04-22")
  expect verdict(ben, "2027-04-01", months: 1) == (:away, day("2027-06-22"))
}

test "for a start after a booking, a renewal begins once that contract has ended" {
  ana = booked(engineer("Ana", expiring: [(:medical, "2028-06-01")]), "2027-03-22", "2027-12-22")
  expect verdict(ana, "2028-03-01") == (:after_renewal, day("2028-02-21"))
  row = candidate(ana, Vacancy { ..tanker_vacancy(), joining: day("2028-03-01") }, today)
  expect row.renewals.map(it => it.in_hand) == [day("2027-12-26")]
}

test "a slow renewal can lose someone the gap before a booking, and a quick one doesn't" {
  (paper, earliest) = each((Paper.medical, "2027-03-04"), (Paper.us_visa, "2028-07-22"))
  ana = booked(engineer("Ana", expiring: [(paper, "2027-06-01")]), "2027-08-22", "2028-05-22")
  expect verdict(ana, "2027-03-22", months: 3) == (:after_renewal, day(earliest))
}

test "there's an earliest day after a booking at the calendar's end" {
  ana = booked(engineer("Ana"), "2099-12-31", "2099-12-31")
  expect verdict(ana, "2099-12-31", months: 12) == (:away, day("2099-12-31") + 61)
}

test "the earliest day matches a search through the calendar, a day at a time" (
  contracts: [(Offset, ContractMonths); 2],
  joining: Offset,
  months: ContractMonths,
  visa: Offset,
) {
  var ana = engineer("Ana"), held = Set<Int>()
  ana.papers[:us_visa] = today + visa
  for at, (offset, length) in contracts {
    (first, end) = (today + offset, months_after(today + offset, length))
    ana.bookings.push(Booking {
      berth_id: at,
      ship: "MT Booked",
      joining: first,
      contract_end: end,
    })

    for number in first..=end + 60 { held.add(number) }
  }

  var start: Int = today
  loop {
    end = months_after(max(start, today + joining), months)
    var is_free = true, may_begin: Int = today
    for number in start..=end + 60 { is_free = is_free and not held.has(number) }
    for booking in ana.bookings {
      if booking.joining < start { may_begin = max(may_begin, booking.contract_end + 1) }
    }

    if is_free and (today + visa >= months_after(end, 3) or may_begin + 45 <= start) { break }
    start += 1
  }

  vacancy = Vacancy { ..tanker_vacancy(), joining: today + joining, months, papers: [:us_visa] }
  expect earliest_day(ana, vacancy, today) == start
}
