import ./calendar { first_recorded_day }

test "a vacancy comes back from its request, with each document once" (vacancy: Vacancy) {
  found = Request.of(vacancy).vacancy(first_recorded_day)
  expect found == Vacancy { ..vacancy, papers: found.papers }
  for paper in Paper.all {
    expect found.papers.count(it => it == paper) == Int(vacancy.papers.has(paper))
  }
}
