import ./examples { day, tanker_berth }

fn joining(date: Str, ship: Str = "MT Test") -> Vacancy {
  Vacancy { ..tanker_berth(), ship, joining: day(date) }
}

fn ships(berths: Berths) -> List<Text> { berths.by_joining_date().map(it => it.vacancy.ship) }

test "berths go by joining date and then as kept, even if the clock has gone back" {
  var berths = Berths()
  _ = berths.keep(joining("2027-04-05", "Late"), 30)
  _ = berths.keep(joining("2027-03-22", "First"), 20)
  _ = berths.keep(joining("2027-03-22", "Second"), 10)
  expect ships(berths) == ["First", "Second", "Late"]

  // An update keeps a berth's place among those of its new date.
  berths.update(copy berths.all[0], joining("2027-03-22", "Late"))
  expect ships(berths) == ["Late", "First", "Second"]
}

test "a berth that's put back has its old place, and is there just once" {
  var berths = Berths()
  for ship in ["First", "Second"] { _ = berths.keep(joining("2027-03-22", ship), 1) }
  first = copy berths.all[0]
  berths.remove(first)
  expect ships(berths) == ["Second"]
  for _ in 0..2 { berths.put_back(first.id, first.vacancy) }
  expect ships(berths) == ["First", "Second"]
}

test "a berth has to name its ship" {
  var berths = Berths()
  expect berths.keep(joining("2027-03-22", " "), 1) fails Refusal.no_ship
  _ = berths.keep(tanker_berth(), 1)
  expect berths.update(copy berths.all[0], joining("2027-03-22", "")) fails Refusal.no_ship
}

test "a berth that has changed or gone since it was seen is left alone" {
  var berths = Berths()
  _ = berths.keep(tanker_berth(), 1)
  seen = copy berths.all[0]
  berths.update(seen, joining("2027-04-05"))
  expect berths.update(seen, joining("2027-05-05")) fails Refusal.changed
  expect berths.remove(seen) fails Refusal.changed
  berths.remove(copy berths.all[0])
  expect berths.remove(seen) fails Refusal.gone
}
