import test_tabs { BrowserTab, css, role }
import ../office {
  choose_column, four_engineers, keep_berth, luzon_with, move_date, move_luzon, open_berth,
  open_office, two_years,
}
import ../readings { away, columns_line, joins, offered, ready, request_differs, statuses }
import ../rules/examples { day, engineer, service, today }

with test_tabs

const plot = ".outlook .plot"

// The middle of a date's column, in pixels from the plot's left edge.
fn middle_of(tab: BrowserTab, date: Str) -> F64 {
  (F64(day(date) - today) + 0.5) * tab.bounding_box(css(plot)).width / 84.0
}

// Fe is at sea on March 22, and back from leave on April 26.
fn open_phone() -> BrowserTab {
  voyages = [two_years, service("2026-09-01", "2027-04-15", leave_days: 10, id: 2)]
  tab = open_office(four_engineers() + [engineer("Fe", voyages, id: 5)])
  tab.resize(390, 800)
  tab
}

fn swipe_up(tab: BrowserTab, askew: F64) {
  (x, top) = (middle_of(tab, "2027-05-10"), tab.bounding_box(css(plot)).y)
  tab.finger_down(css(plot), x, 30.0)
  tab.finger_move(css(plot), x + askew, -170.0)
  tab.finger_up()
  expect tab.bounding_box(css(plot)).y < top
}

// The shortlist as it shows, and as it's copied.
fn shortlist(tab: BrowserTab) -> (List<Text>, Text?) {
  tab.press_in(css(".results > header button"), "enter")
  (tab.texts(css(".key-dates, .berth-bar, .group")), tab.copied())
}

// The ways in which the mark comes to return to the joining date.
type Return = moved | opened | left_and_back | released

test "moving the slider moves the joining date, and the shortlist with it" {
  tab = open_office()
  expect columns_line(tab) == "Mar 22, 2027: 2 ready, and 1 more could renew in time"
  choose_column(tab, "2027-04-15")
  expect tab.value("Joining date") == "2027-04-15"
  expect columns_line(tab) == "Apr 15, 2027: 3 ready, and 2 more could renew in time"
  expect ready(tab) == ["Ana Cruz", "Ben Diaz", "Eli Sy"]
  choose_column(tab, "2027-03-01")
  expect tab.value("Joining date") == "2027-03-01"
}

test "the slider follows a date that's typed, even months ahead" {
  tab = open_office()
  tab.type("Joining date", "2027-05-25")
  expect tab.value("Move the joining date") == "1"
  expect tab.texts(css(".day small")) == ["Jun 1", "Jun 15", "Jul 1", "Jul 15", "Aug 1"]
}

test "a column's parts are as tall as their share of the tallest" {
  tab = open_office()

  // The tallest has all six, once Fe's passport could be renewed on May 15.
  expect tab.attribute(css(".chosen .ready"), "style") is some(style) and style.contains("33%")
  expect tab.attribute(css(".chosen .after-renewal"), "style") is some(more)
    and more.contains("16%")
}

test "a swipe up from a column scrolls the page, and leaves the joining date" {
  tab = open_phone()
  swipe_up(tab, askew: each(0.0, 6.0))
  for _ in 0..2 {
    expect joins(tab) == "Mar 22, 2027" and columns_line(tab).starts_with("Mar 22, 2027: 2 ready")
    expect away(tab) == ["Fe"]
    tab.reload()
  }
}

test "a swipe up from a column leaves each Book in place" {
  tab = open_phone()
  tab.click("Keep this berth")
  swipe_up(tab, askew: 0.0)
  expect offered(tab) == ["Ana", "Ben", "Cy"]
}

test "a tap or a sideways drag chooses the column that's under the finger" {
  tab = open_phone()
  x = middle_of(tab, "2027-05-10")
  if each(false, true) {
    tab.finger_down(css(plot), middle_of(tab, "2027-03-22"), -10.0)  // That's on the handle.
    tab.finger_move(css(plot), x, 0.0)
    expect columns_line(tab).starts_with("May 10, 2027: 3 ready") and joins(tab) == "Mar 22, 2027"
  } else {
    tab.finger_down(css(plot), x, 30.0)
  }

  tab.finger_up()
  expect columns_line(tab).starts_with("May 10, 2027: 3 ready") and joins(tab) == "May 10, 2027"
  expect ready(tab) == ["Ana", "Ben", "Fe"]
}

test "a drag that's interrupted, even by a second finger, puts the mark back" {
  tab = open_phone()
  tab.finger_down(css(plot), 100.0, 30.0)
  tab.finger_move(css(plot), 200.0, 30.0)
  if each(false, true) {
    tab.cancel_touch()
  } else {
    tab.finger_down(css(plot), 50.0, 30.0, finger: 2)
    for finger in [1, 2] { tab.finger_up(finger: finger) }
  }

  expect columns_line(tab).starts_with("Mar 22, 2027") and joins(tab) == "Mar 22, 2027"
}

test "the mouse chooses as it goes, up to the last column, and the keys go on from there" {
  tab = open_office()
  tab.point_at(css(plot), middle_of(tab, "2027-03-01"), 30.0)
  expect joins(tab) == "Mar 22, 2027"
  tab.pointer_down()
  expect joins(tab) == "Mar 1, 2027"
  tab.point_at(css(plot), middle_of(tab, "2027-05-25"), 90.0)
  expect joins(tab) == "May 23, 2027"
  tab.pointer_up()
  tab.point_at(css(plot), 100.0, 30.0)
  tab.press("left")
  expect joins(tab) == "May 22, 2027"
}

test "a booked berth's columns show what a move would give, and leave its shortlist alone" {
  tab = luzon_with("Ana")
  before = shortlist(tab)
  for (date, counts) in [
    ("2027-03-21", "Mar 21, 2027: 1 ready, and 1 more"),
    ("2027-04-15", "Apr 15, 2027: 2 ready, and 2 more"),
    ("2027-03-29", "Mar 29, 2027: 2 ready, and 1 more"),
  ] {
    choose_column(tab, date)
    expect columns_line(tab) == "{counts} could renew in time. Ana would be ready."
    expect tab.count(css(".chosen:nth-child({day(date) - today + 1})")) == 1
    expect tab.value("Joining date") == "2027-03-22" and shortlist(tab) == before
    expect tab.is_visible(move_luzon) and tab.is_visible("Release Ana from MT Luzon Star")
  }

  move_date(tab, "2027-03-29")
  expect statuses(tab) == ["Booked"]
  expect columns_line(tab)
    == "Mar 29, 2027: 2 ready, and 1 more could renew in time. Ana would be ready."
}

test "a date that's typed still makes another request, whose columns count the booking" {
  tab = luzon_with("Ana")
  choose_column(tab, "2027-03-29")
  tab.type("Joining date", "2027-03-29")
  expect request_differs(tab)
  expect columns_line(tab) == "Mar 29, 2027: 1 ready, and 1 more could renew in time"
  expect tab.texts(css("#away :is(h3, .badge)")) == ["Ana", "329 days late"]
  choose_column(tab, "2027-03-30")
  expect joins(tab) == "Mar 30, 2027"
}

test "a column doesn't count the berth's person where another booking would refuse the move" {
  tab = luzon_with("Ana")
  keep_berth(tab, "MT Visayas", "2028-02-28")
  tab.click("Book Ana")
  open_berth(tab, "MT Luzon Star")
  choose_column(tab, "2027-03-29")
  expect columns_line(tab)
    == "Mar 29, 2027: 2 ready, and 1 more could renew in time. Ana would be ready."
  tab.press_in("Move the joining date", "right")
  expect columns_line(tab)
    == "Mar 30, 2027: 1 ready, and 1 more could renew in time. Ana couldn't join then."
}

test "the line says if the berth's person would need a renewal" {
  var crew = four_engineers()
  crew[0].papers[:medical] = day("2028-03-22")
  tab = luzon_with("Ana", crew)
  choose_column(tab, "2027-03-23")
  expect columns_line(tab)
    == "Mar 23, 2027: 1 ready, and 2 more could renew in time. Ana could renew in time."
}

test "the mark returns to the joining date" {
  tab = luzon_with("Ana")
  choose_column(tab, "2027-04-15")
  match each(Return.all) {
    :moved => move_date(tab, "2027-03-29")
    :opened => open_berth(tab, "MT Luzon Star")
    :left_and_back => {
      tab.type("Contract", "3 months")
      expect columns_line(tab).starts_with("Mar 22, 2027")
      tab.click("Back to the berth")
    }
    :released => tab.click("Release Ana from MT Luzon Star")
  }

  expect columns_line(tab).starts_with(joins(tab))
}

test "a tap or a drag on a booked berth's columns moves only the mark" {
  tab = luzon_with("Ana")
  (from, to) = (middle_of(tab, "2027-03-10"), middle_of(tab, "2027-04-15"))
  if each(false, true) {
    tab.point_at(css(plot), from, 30.0)
    tab.pointer_down()
    tab.point_at(css(plot), to, 30.0)
    tab.pointer_up()
  } else {
    tab.finger_down(css(plot), to, 30.0)
    tab.finger_up()
  }

  expect columns_line(tab).starts_with("Apr 15, 2027: 2 ready") and joins(tab) == "Mar 22, 2027"
}

test "a request that's dragged across its booked berth's date doesn't stick there" {
  tab = luzon_with("Ana")
  tab.type("Joining date", "2027-03-29")
  tab.point_at(css(plot), middle_of(tab, "2027-03-29"), 30.0)
  tab.pointer_down()
  for date in ["2027-03-22", "2027-03-10"] { tab.point_at(css(plot), middle_of(tab, date), 30.0) }
  tab.pointer_up()
  expect joins(tab) == "Mar 10, 2027"
}

test "a key that lands on a booked berth's date gives its own shortlist, and the next moves the mark" {
  tab = luzon_with("Ana")
  tab.type("Joining date", "2027-03-23")
  expect request_differs(tab) and ready(tab) == ["Ben"]
  expect columns_line(tab) == "Mar 23, 2027: 1 ready, and 1 more could renew in time"
  tab.press_in("Move the joining date", "left")
  expect not request_differs(tab) and ready(tab) == ["Ana", "Ben"]
  expect columns_line(tab).starts_with("Mar 22, 2027: 2 ready")
  tab.press("left")
  expect columns_line(tab)
    == "Mar 21, 2027: 1 ready, and 1 more could renew in time. Ana would be ready."
  expect tab.value("Joining date") == "2027-03-22" and joins(tab) == "Mar 22, 2027"
}

test "the mark also returns after a look at another screen, and after a reload" {
  tab = luzon_with("Ana")
  choose_column(tab, "2027-04-15")
  expect columns_line(tab).starts_with("Apr 15, 2027")
  for screen in ["Directory", "Shortlist"] { tab.click(role(:tab, screen)) }
  expect columns_line(tab).starts_with("Mar 22, 2027")
  choose_column(tab, "2027-04-15")
  expect columns_line(tab).starts_with("Apr 15, 2027")
  tab.reload()
  expect columns_line(tab).starts_with("Mar 22, 2027")
}
