import ../sample/requests { sample_requests }
import ../sample/sample_crew { sample_crew }
import ./examples { tanker_berth, today }
import ./shortlist { shortlist }

test "each day's counts are what the shortlist would have on that day" {
  (crew, vacancy) = (sample_crew(today), sample_requests(today)[0])
  for seen in outlook(crew, vacancy, today) {
    found = shortlist(crew, Vacancy { ..vacancy, joining: seen.day }, today)
    expect seen.ready == found.ready.size
    expect seen.after_renewal == found.after_renewal.count(it => it.earliest <= seen.day)
  }
}

test "the outlook has the joining date, and no day that has passed" {
  joining: RecordedDay = each(today, today + 83, today + 84, last_recorded_day)
  days = outlook([], Vacancy { ..tanker_berth(), joining }, today).map(it => it.day)
  expect days.has(joining) and days[0] >= today
}
