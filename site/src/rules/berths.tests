import json
import ./examples { day, engineer, tanker_vacancy, today }

fn joining(date: Str, ship: Str = "MT Test") -> Vacancy {
  Vacancy { ..tanker_vacancy(), ship, joining: day(date) }
}

fn updating(seen: Berth, vacancy: Vacancy) -> Update {
  Update { seen, vacancy, last_own: seen.vacancy }
}

fn ships(berths: Berths) -> List<Text> { berths.by_joining_date().map(it => it.vacancy.ship) }

fn kept(dates: [Str]) -> Berths {
  var berths = Berths()
  for date in dates { _ = berths.keep(joining(date), 1) }
  berths
}

// Ana has a berth on each of these dates.
fn booked_on(dates: [Str]) -> Berths {
  var berths = kept(dates)
  for at in 0..dates.size {
    berths.book(copy berths.all[at], engineer("Ana", id: 7), today)
  }

  berths
}

test "berths go by joining date and then as kept, even if the clock has gone back" {
  var berths = Berths()
  _ = berths.keep(joining("2027-04-05", "Late"), 30)
  _ = berths.keep(joining("2027-03-22", "First"), 20)
  _ = berths.keep(joining("2027-03-22", "Second"), 10)
  expect ships(berths) == ["First", "Second", "Late"]

  // An update keeps a berth's place among those of its new date.
  berths.update(updating(berths.all[0], joining("2027-03-22", "Late")), is_confirmed: false)
  expect ships(berths) == ["Late", "First", "Second"]
}

test "a berth that's put back has its old place, and is there just once" {
  var berths = Berths()
  for ship in ["First", "Second"] { _ = berths.keep(joining("2027-03-22", ship), 1) }
  first = copy berths.all[0]
  berths.remove(first)
  expect ships(berths) == ["Second"]
  for _ in 0..2 { berths.put_back(first.id, first.vacancy) }
  expect ships(berths) == ["First", "Second"]
}

test "a berth has to name its ship" {
  var berths = Berths()
  expect berths.keep(joining("2027-03-22", " "), 1) fails Refusal.no_ship
  _ = berths.keep(tanker_vacancy(), 1)
  expect berths.update(
    updating(berths.all[0], joining("2027-03-22", "")),
    is_confirmed: false,
  ) fails Refusal.no_ship
}

test "a berth that has changed or gone since it was seen is left alone" {
  var berths = Berths()
  _ = berths.keep(tanker_vacancy(), 1)
  seen = copy berths.all[0]
  berths.update(updating(seen, joining("2027-04-05")), is_confirmed: false)
  expect berths.update(
    updating(seen, joining("2027-05-05")),
    is_confirmed: false,
  ) fails Refusal.changed
  expect berths.remove(seen) fails Refusal.changed
  berths.remove(copy berths.all[0])
  expect berths.remove(seen) fails Refusal.gone
}

test "someone can have a second berth only once the first one's leave is over" {
  var berths = kept(["2027-03-22", "2028-02-20", "2028-02-21"])
  ana = engineer("Ana", id: 7)
  berths.book(copy berths.all[0], ana, today)
  expect berths.book(copy berths.all[1], ana, today) fails Refusal.cannot_join(_)
  berths.book(copy berths.all[2], ana, today)
  expect berths.all.map(it => it.seafarer_id) == [7, none, 7]
}

test "a booked berth can only be released, and only by someone who has seen who has it" {
  var berths = kept(["2027-03-22"])
  open = copy berths.all[0]
  berths.book(open, engineer("Ana", id: 1), today)
  anas = copy berths.all[0]
  for seen in [open, anas] {
    expect berths.book(seen, engineer("Ben", id: 2), today) fails Refusal.taken(1)
    expect berths.update(
      updating(seen, joining("2027-04-05")),
      is_confirmed: false,
    ) fails Refusal.taken(1)
    expect berths.remove(seen) fails Refusal.taken(1)
  }

  berths.release(anas)
  expect berths.all == [open]
  expect berths.release(anas) fails Refusal.not_booked
  berths.book(open, engineer("Ben", id: 2), today)
  expect berths.release(anas) fails Refusal.taken(2)
}

test "saved berths that book someone twice for a day can't be read" {
  var berths = kept(["2027-03-22", "2027-04-05"])
  for at in 0..2 {
    berths.book(copy berths.all[at], engineer("Ana", id: 7 + at), today)
  }

  text = json.encode(berths)
  expect json.try_decode<Berths>(text) == berths
  expect json.try_decode<Berths>(text.replace(`"seafarer_id":8`, `"seafarer_id":7`)) is none
}

test "nobody signs on before the joining date, twice, or for a contract that no record can hold" {
  var berths = kept(["2027-03-22", "2099-12-31"])
  for at in 0..2 { berths.book(copy berths.all[at], engineer("Ana"), today) }
  (soon, last) = (copy berths.all[0], copy berths.all[1])
  expect berths.sign_on(soon, 1, day("2027-03-21")) fails Refusal.not_begun
  expect berths.sign_on(soon, 1, day("2027-03-22")).signed_off == day("2027-12-22")
  expect berths.sign_on(soon, 2, day("2027-03-22")) fails Refusal.gone
  expect berths.sign_on(last, 3, day("2099-12-31")) fails Refusal.ends_past_2099
}

test "a move changes just that berth's date, and may overlap its old days or someone else's" {
  var berths = kept(["2027-03-22", "2027-03-29", "2027-04-05"])
  for at in 0..2 {
    berths.book(copy berths.all[at], engineer("Ana", id: 7 + at), today)
  }

  var expected = copy berths.all
  expected[0].vacancy.joining = day("2027-03-29")
  berths.move(copy berths.all[0], day("2027-03-29"))
  expect berths.all == expected
  expect berths.move(copy berths.all[2], day("2027-03-29")) fails Refusal.not_booked
}

test "a move can come up to the person's other booking from either side, but can't share a day" {
  // The berth that stays holds March 1, 2028 through January 30, 2029.
  var berths = booked_on(["2027-03-22", "2028-03-01"])
  other = berths.all[1].booking()
  for date in ["2027-04-01", "2028-03-01", "2029-01-30"] {
    expect berths.move(copy berths.all[0], day(date)) fails Refusal.clashes(_)
  }

  for date in ["2027-03-31", "2029-01-31"] {
    berths.move(copy berths.all[0], day(date))
    expect berths.all[0].vacancy.joining == day(date) and berths.all[1].booking() == other
  }
}
