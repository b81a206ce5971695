// What follows for a shortlist, and for its columns, from the berths that are saved.
part of berths

pub proof fn bookings_add_no_sea_time(
  berths: Berths,
  seafarer: Seafarer,
  vacancy: Vacancy,
  opened_berth: Berth?,
  today: RecordedDay,
  measure: Measure,
) {
  spec own_berth = Relation.of(vacancy, opened_berth).own_berth()
  spec judged = as_judged(berths.with_bookings(seafarer), own_berth)
  claim sea_days(judged, vacancy, today, measure) == sea_days(seafarer, vacancy, today, measure)
}

// From the saved berths to a row: neither "ready" nor an earliest date takes a day that's held for
// any berth but the one that was opened.
pub proof fn other_berths_are_respected(
  berths: Berths,
  other: Berth,
  seafarer: Seafarer,
  vacancy: Vacancy,
  opened_berth: Berth?,
  today: RecordedDay,
) {
  require berths.all.has(other)
    and other.seafarer_id == seafarer.id
    and opened_berth?.id != other.id

  spec own_berth = Relation.of(vacancy, opened_berth).own_berth()
  spec judged = as_judged(berths.with_bookings(seafarer), own_berth)
  claim standing(judged, vacancy, today) != :ready
    or not other.booking().clashes_with(vacancy, vacancy.joining)
  claim not other.booking().clashes_with(vacancy, earliest_day(judged, vacancy, today))
}

// A column judges someone before the move, by their bookings as they are. They'd stand just the
// same on the berth's shortlist once the move was saved.
pub proof fn a_column_foretells_the_move(
  before: Berths,
  after: Berths,
  seen: Berth,
  vacancy: Vacancy,
  joining: RecordedDay,
  seafarer: Seafarer,
  today: RecordedDay,
) {
  require before.all.has(seen) and seen.vacancy.is_same_as(vacancy)
  require replaces(after.all, before.all, seen.moved_to(joining))

  spec asked = Vacancy { ..vacancy, joining }
  spec own_berth = Relation.of(asked, seen.moved_to(joining)).own_berth()
  spec foretold = as_judged(before.with_bookings(seafarer), own_berth)
  spec found = as_judged(after.with_bookings(seafarer), own_berth)
  claim standing(foretold, asked, today) == standing(found, asked, today)
  claim could_join(foretold, asked, today, joining) == could_join(found, asked, today, joining)

  // The two differ only in the moved berth's own booking, which neither counts.
  prove seen.moved_to(joining).vacancy.is_same_as(asked)
  prove every booking: Booking {
    foretold.bookings.has(booking) == found.bookings.has(booking)
  }

  prove foretold.is_unbooked_for(asked, joining) == found.is_unbooked_for(asked, joining)
}

// Where another booking would refuse the move, a column doesn't count the berth's person.
pub proof fn a_refused_move_is_not_counted(
  berths: Berths,
  seen: Berth,
  other: Berth,
  vacancy: Vacancy,
  joining: RecordedDay,
  seafarer: Seafarer,
  today: RecordedDay,
) {
  require seen.seafarer_id == seafarer.id and seen.vacancy.is_same_as(vacancy)
  require berths.all.has(other) and other.id != seen.id
  require not can_both_stand(other, seen.moved_to(joining))

  spec asked = Vacancy { ..vacancy, joining }
  spec own_berth = Relation.of(asked, seen.moved_to(joining)).own_berth()
  spec judged = as_judged(berths.with_bookings(seafarer), own_berth)
  claim standing(judged, asked, today) is :away | :unqualified
}
