import test_tabs { BrowserTab, css }
import ../office { open_office }

with test_tabs

test "moving the slider moves the joining date, and the shortlist with it" {
  tab = open_office()
  expect tab.texts(css(".outlook p")) == ["Mar 22, 2027: 2 ready, and 1 more could renew in time"]
  tab.type("Move the joining date", "45")
  expect tab.value("Joining date") == "2027-04-15"
  expect tab.texts(css(".outlook p")) == ["Apr 15, 2027: 3 ready, and 2 more could renew in time"]
  expect tab.texts(css("#ready h3")) == ["Ana Cruz", "Ben Diaz", "Eli Sy"]
  tab.type("Move the joining date", "0")
  expect tab.value("Joining date") == "2027-03-01"
}

test "the slider follows a date that's typed, even months ahead" {
  tab = open_office()
  tab.type("Joining date", "2027-05-25")
  expect tab.value("Move the joining date") == "1"
  expect tab.texts(css(".day small")) == ["Jun 1", "Jun 15", "Jul 1", "Jul 15", "Aug 1"]
}

test "a column's parts are as tall as their share of the tallest" {
  tab = open_office()

  // The tallest has all six, once Fe's passport could be renewed on May 15.
  expect tab.attribute(css(".chosen .ready"), "style") is some(ready) and ready.contains("33%")
  expect tab.attribute(css(".chosen .after-renewal"), "style") is some(more)
    and more.contains("16%")
}
