import ../rules/examples { today }
import ../rules/shortlist { shortlist }
import ./requests { sample_requests }

test "nobody shares a name, and every contract has begun" {
  crew = sample_crew(today)
  expect Set.of(crew.map(it => it.name)).size == 280
  expect crew.all(it => it.services.all(service => service.signed_on <= today))
}

test "each sample request has people in every group, at any time of year" {
  day = today + each(0, 100, 200, 300)
  crew = sample_crew(day)
  for vacancy in sample_requests(day) {
    found = shortlist(crew, vacancy, day)
    expect not found.ready.is_empty() and not found.after_renewal.is_empty()
    expect not found.away.is_empty() and not found.unqualified.is_empty()
  }
}

test "nobody shares an id, and nor do two of someone's records" {
  crew = sample_crew(today)
  expect Set.of(crew.map(it => it.id)).size == crew.size
  expect crew.all(it => Set.of(it.services.map(service => service.id)).size == it.services.size)
}
