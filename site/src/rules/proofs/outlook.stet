// The lemmas that the outlook's claims need.
part of outlook

// The joining date has no bearing on who qualifies, so that's worked out once for all the columns.
proof fn next_is_right(
  crew: [Seafarer],
  vacancy: Vacancy,
  opened_berth: Berth?,
  asked: Vacancy,
  today: RecordedDay,
) {
  require asked == Vacancy { ..vacancy, joining: asked.joining }

  spec qualified = crew.filter(it => is_qualified(it, vacancy, today))
  spec own_berth = own_berth_for(asked, Relation.of(vacancy, opened_berth))
  claim is_right(prospect(qualified, asked, own_berth, today), crew, vacancy, opened_berth, today)

  prove every it in crew {
    is_qualified(it, asked, today) == is_qualified(it, vacancy, today)
  }

  prove qualified == crew.filter(it => is_qualified(it, asked, today))
  prove own_berth
    == Relation.of(asked, once_moved(opened_berth, vacancy, asked.joining)).own_berth()
  counts_only_the_qualified(crew, asked, own_berth, today)
  prove counts_right(prospect(qualified, asked, own_berth, today), crew, asked, own_berth, today)
}

// Nor has a booking, so those who don't qualify can be left out beforehand.
proof fn counts_only_the_qualified(
  crew: [Seafarer],
  asked: Vacancy,
  own_berth: Berth?,
  today: RecordedDay,
) {
  spec qualified = crew.filter(it => is_qualified(it, asked, today))
  claim counts_right(prospect(qualified, asked, own_berth, today), crew, asked, own_berth, today)
}
