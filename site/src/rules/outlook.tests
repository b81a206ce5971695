import ../sample/requests { sample_requests }
import ../sample/sample_crew { sample_crew }
import ./berths { Berths }
import ./examples { day, engineer, tanker_vacancy, today }
import ./judging { can_book }
import ./shortlist { shortlist }

type Offset = Int where 0 <= it < 100

test "each day's counts are what the shortlist would have on that day" {
  (crew, vacancy) = (sample_crew(today), sample_requests(today)[0])
  for seen in outlook(crew, vacancy, none, today) {
    found = shortlist(crew, Vacancy { ..vacancy, joining: seen.day }, today)
    expect seen.ready == found.ready.size
    expect seen.after_renewal == found.after_renewal.count(it => it.earliest <= seen.day)
  }
}

test "the outlook has the joining date, and no day that has passed" {
  joining: RecordedDay = each(today, today + 83, today + 84, last_recorded_day)
  days = outlook([], Vacancy { ..tanker_vacancy(), joining }, none, today).map(it => it.day)
  expect days.has(joining) and days[0] >= today
}

test "on a request that has left its berth, that person is counted for the berth's day alone" {
  var berths = Berths()
  id = berths.keep(tanker_vacancy(), 1)
  berths.book(copy berths.all[0], engineer("Ana"), today)
  crew = [berths.with_bookings(engineer("Ana"))]
  moved = Vacancy { ..tanker_vacancy(), joining: today + 22 }
  counted = outlook(crew, moved, berths.with_id(id), today).filter(it => it.ready > 0)
  expect counted.map(it => it.day) == [tanker_vacancy().joining]
  expect outlook(crew, moved, none, today).all(it => it.ready == 0)
  expect outlook(crew, tanker_vacancy(), none, today).all(it => it.ready == 0)
  expect outlook(crew, tanker_vacancy(), berths.with_id(id), today).all(it => it.ready == 1)
}

// Ana's medical lasts for some of the columns, and her second berth may be in the way of some.
test "a booked berth's column has the counts that really moving there gives" (
  joining: Offset,
  medical: Offset,
  second: Offset,
  column: Offset,
) {
  var ana = engineer("Ana", id: 1)
  ana.papers[:medical] = day("2028-03-01") + medical
  people = [
    ana,
    engineer("Ben", id: 2),
    engineer("Cy", expiring: [(:us_visa, "2027-02-10")], id: 3),
  ]
  var berths = Berths()
  for date in [today + joining, day("2028-01-31") + second] {
    vacancy = Vacancy { ..tanker_vacancy(), joining: date }
    id = berths.keep(vacancy, 1)
    taker = if can_book(berths.with_bookings(ana), vacancy, today) { ana } else { people[1] }

    berths.book(Berth { id, vacancy }, taker, today)
  }

  own = copy berths.all[0]
  columns = outlook(people.map(it => berths.with_bookings(it)), own.vacancy, own, today)
  seen = columns[column % columns.size]
  var counted = people.map(it => it.id)
  _ = berths.move(own, seen.day) catch _ { counted.retain(id => id != own.seafarer_id) }

  moved = own.moved_to(seen.day)
  crew = people.filter(it => counted.has(it.id)).map(it => berths.with_bookings(it))
  found = shortlist(crew.map(it => as_judged(it, moved)), moved.vacancy, today)
  expect seen.ready == found.ready.size
  expect seen.after_renewal == found.after_renewal.count(it => it.earliest <= seen.day)
}
