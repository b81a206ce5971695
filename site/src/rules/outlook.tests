import ../sample/requests { sample_requests }
import ../sample/sample_crew { sample_crew }
import ./berths { Berths }
import ./examples { engineer, tanker_berth, today }
import ./shortlist { shortlist }

test "each day's counts are what the shortlist would have on that day" {
  (crew, vacancy) = (sample_crew(today), sample_requests(today)[0])
  for seen in outlook(crew, vacancy, none, today) {
    found = shortlist(crew, Vacancy { ..vacancy, joining: seen.day }, today)
    expect seen.ready == found.ready.size
    expect seen.after_renewal == found.after_renewal.count(it => it.earliest <= seen.day)
  }
}

test "the outlook has the joining date, and no day that has passed" {
  joining: RecordedDay = each(today, today + 83, today + 84, last_recorded_day)
  days = outlook([], Vacancy { ..tanker_berth(), joining }, none, today).map(it => it.day)
  expect days.has(joining) and days[0] >= today
}

test "on a berth's own shortlist, its person is counted for the berth's day and no other" {
  var berths = Berths()
  id = berths.keep(tanker_berth(), 1)
  berths.book(copy berths.all[0], engineer("Ana"), today)
  crew = [berths.with_bookings(engineer("Ana"))]
  moved = Vacancy { ..tanker_berth(), joining: today + each(21, 22) }
  counted = outlook(crew, moved, berths.with_id(id), today).filter(it => it.ready > 0)
  expect counted.map(it => it.day) == [tanker_berth().joining]
  expect outlook(crew, moved, none, today).all(it => it.ready == 0)
}
