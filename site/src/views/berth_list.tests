import test_tabs { css, open_tab, role }
import ../office {
  berths_tab, days_later, enter_request, four_engineers, keep_berth, listed, luzon_with, move_date,
  open_berth, open_office, store_text,
}
import ../readings { statuses, verdict }

with test_tabs

test "berths are listed by joining date and then as kept, after a reload and in another tab" {
  tab = open_office(four_engineers())
  expect listed(tab, :ship).is_empty() and tab.has_text(css("#berths"), "None yet.")
  keep_berth(tab, "MT Visayas", "2027-04-05")
  keep_berth(tab)
  keep_berth(tab, "MT Bohol")
  tab.reload()
  for each_tab in [tab, open_tab("/")] {
    expect listed(each_tab, :ship) == ["MT Luzon Star", "MT Bohol", "MT Visayas"]
    expect listed(each_tab, :rank)[2] == "Second Engineer"
    expect listed(each_tab, :contract)[1..]
      == ["Mar 22, 2027 to Dec 22, 2027", "Apr 5, 2027 to Jan 5, 2028"]
  }
}

test "opening a berth shows its shortlist, and the request that it replaced can be brought back" {
  tab = open_office(four_engineers())
  keep_berth(tab, "MT Visayas", "2027-04-05")
  tab.type("Ship", "MT Maya")
  open_berth(tab, "MT Visayas")
  expect tab.is_focused(css("h1", text: "Second Engineer for MT Visayas"))
  expect tab.value("Joining date") == "2027-04-05"
  tab.click("Undo")
  expect tab.value("Ship") == "MT Maya"
}

test "a request with no ship's name isn't kept, and the page says why" {
  tab = open_office(four_engineers())
  keep_berth(tab, " ")
  expect tab.has_text(css(".toast"), "A berth has to name its ship.")
  expect listed(tab, :ship).is_empty()
}

test "a double click keeps one berth" {
  tab = open_office(four_engineers())
  tab.double_click("Keep this berth")
  expect listed(tab, :ship) == ["MT Luzon Star"]
}

test "restoring the sample warns that the berths will go, and leaves none" {
  tab = open_office(four_engineers())
  keep_berth(tab)
  tab.click(role(:tab, "Directory"))
  tab.click("Restore the sample")
  expect tab.has_text(role(:dialog), "so will all the berths")
  tab.click("Restore")
  expect listed(tab, :ship).is_empty()
}

test "a directory that was saved before there were berths opens, with none" {
  tab = open_tab("/")
  store_text(
    tab,
    `{"crew":[{"id":1,"name":"Ana","hometown":"Iloilo","rank":"bosun","services":[],"papers":[]}]}`,
  )
  expect listed(tab, :ship).is_empty()
  tab.click(role(:tab, "Directory"))
  expect tab.texts(css("tbody button")) == ["Ana"]
}

test "a name in the list opens that person's file against that row's berth, and gets the focus back" {
  set_time_limit(120s)
  tab = open_office(four_engineers())
  for (ship, joining) in [("MT Luzon Star", "2027-03-22"), ("MT Visayas", "2028-02-21")] {
    keep_berth(tab, ship, joining)
    tab.click("Book Ana")
  }

  enter_request(tab, "MT Maya", "2027-04-05")
  expect listed(tab, :person) == ["Ana", "Ana"]
  name = css("#berths tr:nth-of-type(2) [id^=name-]")
  tab.press_in(name, "enter")
  expect tab.texts(css(".verdict > :is(h3, p)")) == [
    "Second Engineer for MT Visayas",
    "Ready to join. Earliest date: Feb 21, 2028. Just in time.",
  ]
  tab.press("escape")
  expect tab.is_focused(name)
}

test "a file from an overdue berth's row has no verdict, until the berth is moved to today" {
  set_time_limit(120s)
  tab = days_later(luzon_with("Ana"), 24)
  enter_request(tab, "MT Visayas", "2027-04-05")
  tab.click(css(berths_tab))
  tab.press_in("Ana", "enter")
  expect tab.has_text(css("dialog hgroup p"), "Booked for MT Luzon Star, Mar 22, 2027")
  expect verdict(tab).is_empty()
  tab.press("escape")
  move_date(tab, "2027-03-25")
  expect statuses(tab) == ["Booked"] and tab.is_visible("Sign on Ana for MT Luzon Star")
  tab.press_in("Ana", "enter")
  expect verdict(tab) == ["Ready to join. Earliest date: Mar 25, 2027. Just in time."]
}
