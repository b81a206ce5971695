import ./calendar { first_recorded_day }
import ./examples { day, today }

test "a vacancy comes back from its request, with each document once" (vacancy: Vacancy) {
  found = Request.of(vacancy).vacancy(first_recorded_day)
  expect found == Vacancy { ..vacancy, papers: found.papers }
  for paper in Paper.all {
    expect found.papers.count(it => it == paper) == Int(vacancy.papers.has(paper))
  }
}

test "a joining date is from today through 2099" {
  for date in ["2027-03-01", "2099-12-31"] {
    expect joining_day(time.Date.parse(date), today) == day(date)
  }

  expect joining_day(time.Date.parse("2027-02-28"), today) fails Problem.joining_passed
  expect joining_day(time.Date.parse("2100-01-01"), today) fails Problem.no_joining
  expect joining_day(none, today) fails Problem.no_joining
}
