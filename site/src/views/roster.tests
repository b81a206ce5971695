import test_tabs { BrowserTab, css, role }
import ../office { four_engineers, keep_berth, open_office }
import ../readings { roster_cells }
import ../rules/examples { engineer, service }

with test_tabs

fn open_roster() -> BrowserTab {
  tab = open_office()
  tab.click(role(:tab, "Directory"))
  tab
}

fn names(tab: BrowserTab) -> List<Text> { tab.texts(css("tbody button")) }

test "a row has someone's status, sea time and first expiry" {
  tab = open_roster()
  expect roster_cells(tab, :status) == [
    "Available", "On leave", "Available", "Available", "On leave", "Aboard", "Available",
    "Available",
  ]
  expect roster_cells(tab, :free_from)[..2] == ["Today", "Mar 22, 2027"]
  expect roster_cells(tab, :first_expiry)[2..4]
    == ["Mar 21, 2028 Medical", "Feb 10, 2027 US visa, expired"]
  tab.type("Search", "ana")
  expect tab.texts(css("tbody td"))[..7] == [
    "Ana Cruz Iloilo", "Second Engineer", "Oil tanker", "Available", "Today", "24 mo 26 d",
    "25 mo 27 d",
  ]
}

test "someone in another rank is found by it, and their file has no verdict" {
  tab = open_roster()
  tab.type("Search", "chief engineer")
  expect names(tab) == ["Hugo Uy"]
  tab.click("Hugo Uy")
  expect tab.is_visible(role(:dialog)) and tab.count(css(".verdict")) == 0
}

test "the sample is restored only if the officer agrees" {
  tab = open_roster()
  tab.click("Restore the sample")
  tab.click("Cancel")
  expect tab.has_text(css(".roster hgroup"), "8 seafarers")
  tab.click("Restore the sample")
  tab.click("Restore")
  expect tab.has_text(css(".roster hgroup"), "280 seafarers")
}

test "a row counts the whole career, and a document is good on its last day" {
  ana = engineer("Ana", [service("2001-01-01", "2001-01-10")], [(:medical, "2027-03-01")], id: 1)
  tab = open_office([ana, Seafarer { ..engineer("Ben", id: 2), papers: Map() }])
  tab.click(role(:tab, "Directory"))
  expect roster_cells(tab, :all_sea_time) == ["10 d", "0 d"]
  expect roster_cells(tab, :first_expiry) == ["Mar 1, 2027 Medical", ""]
  expect roster_cells(tab, :mostly_on) == ["Oil tanker", ""]
}

test "a row names someone's bookings, and they're free from the day after the last" {
  tab = open_office(four_engineers())
  for (ship, joining, name) in [
    ("MT Visayas", "2028-02-21", "Ana"),
    ("MT Luzon Star", "2027-03-22", "Ana"),
    ("MT Bohol", "2027-03-22", "Ben"),
  ] {
    keep_berth(tab, ship, joining)
    tab.click("Book {name}")
  }

  tab.click(role(:tab, "Directory"))
  expect roster_cells(tab, :status)[..3] == [
    "Booked Booked for MT Luzon Star, Mar 22, 2027. Booked for MT Visayas, Feb 21, 2028.",
    "On leave Booked for MT Bohol, Mar 22, 2027.",
    "Available",
  ]
  expect roster_cells(tab, :free_from)[..3] == ["Jan 21, 2029", "Feb 21, 2028", "Today"]
  expect roster_cells(tab, :all_sea_time)[0] == "24 mo 11 d"
  tab.type("Search", "booked")
  expect names(tab) == ["Ana", "Ben"]
}
