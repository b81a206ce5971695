import test_tabs { BrowserTab, css, open_tab, role }
import ../office {
  berths_tab, days_later, enter_request, four_engineers, keep_berth, listed, luzon_with, move_date,
  move_luzon, open_berth, open_office, saved_crew, saved_text,
}
import ../readings { joins, key_dates, marked_booked, roster_cells, statuses, troubled_count }
import ../rules/examples { day }

with test_tabs

fn complaint(tab: BrowserTab) -> List<Text> { tab.texts(css("dialog form [role=alert]")) }

test "a moved berth keeps its shortlist and its person, and everything follows the new date" {
  set_time_limit(120s)
  tab = luzon_with("Ana")
  before = saved_text(tab)
  move_date(tab, "2027-03-29")
  expect saved_text(tab)
    == before.replace("\"joining\":{day("2027-03-22")}", "\"joining\":{day("2027-03-29")}")
  expect marked_booked(tab) == ["Ana"] and statuses(tab) == ["Booked"]
  expect not tab.is_visible("New joining date")
  tab.reload()
  for each_tab in [tab, open_tab("/")] {
    expect marked_booked(each_tab) == ["Ana"] and statuses(each_tab) == ["Booked"]
    expect key_dates(each_tab) == ["Mar 29, 2027", "Dec 29, 2027", "Mar 29, 2028"]
  }

  tab.click("Ana")
  expect tab.has_text(css("dialog hgroup p"), "Dec 29, 2027, with leave through Feb 27, 2028.")
  tab.press("escape")
  enter_request(tab, "MT Visayas", "2027-04-05")
  expect tab.texts(css("#away :is(h3, .earliest strong, .badge)"))
    == ["Ana", "Feb 28, 2028", "329 days late"]
  tab.click(role(:tab, "Directory"))
  expect roster_cells(tab, :status)[0] == "Booked Booked for MT Luzon Star, Mar 29, 2027."
  expect roster_cells(tab, :free_from)[0] == "Feb 28, 2028"
}

test "an overdue berth moves to a day from today through 2099, and is signed on from then" {
  var tab = days_later(luzon_with("Ana"), 24)
  if each(false, true) { tab.click(css(berths_tab)) }
  expect statuses(tab) == ["Overdue The joining date was 3 days ago."]
    and troubled_count(tab) == ["1"]
  before = saved_text(tab)
  for (date, why) in [
    ("2027-03-24", "The joining date has passed. Enter today or a later day."),
    ("2100-01-01", "Enter a joining date, before the year 2100."),
    ("", "Enter a joining date, before the year 2100."),
  ] {
    move_date(tab, date)
    expect complaint(tab) == [why] and saved_text(tab) == before
    tab.press("escape")
  }

  sign_on = "Sign on Ana for MT Luzon Star"
  move_date(tab, "2027-03-29")
  expect statuses(tab) == ["Booked"]
    and troubled_count(tab).is_empty()
    and not tab.is_visible(sign_on)
  tab = days_later(tab, 4)
  tab.click(sign_on)
  expect saved_crew(tab)[0].services[1..].map(it => (it.signed_on, it.signed_off))
    == [(day("2027-03-29"), day("2027-12-29"))]
}

test "cancelling changes nothing, and the next move starts from the berth's own date" {
  tab = luzon_with("Ana")
  before = saved_text(tab)
  for (control, key) in [("Cancel", "enter"), ("New joining date", "escape")] {
    tab.press_in(move_luzon, "enter")
    expect tab.value("New joining date") == "2027-03-22"
    tab.type("New joining date", "2027-03-29")
    tab.press_in(control, key)
    expect not tab.is_visible("New joining date") and saved_text(tab) == before
    expect marked_booked(tab) == ["Ana"] and joins(tab) == "Mar 22, 2027"
  }
}

test "a document that no longer lasts doesn't stop a move, and the status shows it" {
  var ana = four_engineers()[0]
  ana.papers[:medical] = day("2028-03-22")
  tab = luzon_with("Ana", [ana])
  expect statuses(tab) == ["Booked"]
  move_date(tab, "2027-03-23")
  expect statuses(tab) == ["Renewal due Medical certificate: start renewing by Mar 20, 2027."]
  move_date(tab, "2027-03-22")
  expect statuses(tab) == ["Booked"]
}

test "nor does leave that isn't over" {
  tab = luzon_with("Ben")
  move_date(tab, "2027-03-21", "Move the date for Ben on MT Luzon Star")
  expect marked_booked(tab) == ["Ben"] and statuses(tab) == ["At risk On leave through Mar 21."]
}

test "a later date can leave time for a renewal again" {
  tab = days_later(luzon_with("Cy"), 19)
  expect statuses(tab)
    == ["At risk Medical certificate expires Jun 1, 2027, and can't be renewed in time."]
  move_date(tab, "2027-03-23", "Move the date for Cy on MT Luzon Star")
  expect statuses(tab) == ["Renewal due Medical certificate: start renewing by Mar 20, 2027."]
}

test "a move from the list puts the berth in its new place, and leaves the others as they were" {
  tab = luzon_with("Ana")
  keep_berth(tab, "MT Visayas", "2027-04-05")
  tab.click("Book Ben")
  visayas = "Apr 5, 2027 to Jan 5, 2028"
  tab.click(css(berths_tab))
  move_date(tab, "2027-05-31")
  expect listed(tab, :ship) == ["MT Visayas", "MT Luzon Star"]
    and listed(tab, :person) == ["Ben", "Ana"]
  expect listed(tab, :contract) == [visayas, "May 31, 2027 to Feb 29, 2028"]
  tab.click(role(:tab, "Shortlist"))
  expect marked_booked(tab) == ["Ben"] and joins(tab) == "Apr 5, 2027"
  open_berth(tab, "MT Luzon Star")
  expect key_dates(tab) == ["May 31, 2027", "Feb 29, 2028", "May 29, 2028"]

  tab.click(css(berths_tab))
  move_date(tab, "2027-04-05")
  expect listed(tab, :ship) == ["MT Luzon Star", "MT Visayas"]
    and listed(tab, :person) == ["Ana", "Ben"]
  expect listed(tab, :contract) == [visayas, visayas] and statuses(tab) == ["Booked", "Booked"]
  tab.click(role(:tab, "Shortlist"))
  expect marked_booked(tab) == ["Ana"] and joins(tab) == "Apr 5, 2027"
}

test "a request that has left the berth, or is its twin's, stays as it is" {
  tab = luzon_with("Ana")
  if each(false, true) {
    tab.type("Contract", "3 months")
  } else {
    tab.click("Keep another like it")
  }

  tab.click(css(berths_tab))
  expect tab.count(css("button", text: "Move the date")) == 1
  move_date(tab, "2027-03-29")
  expect listed(tab, :contract).last() == "Mar 29, 2027 to Dec 29, 2027"
  tab.click(role(:tab, "Shortlist"))
  expect joins(tab) == "Mar 22, 2027" and marked_booked(tab).is_empty()
}

test "a move onto the person's other booking is refused, and another date can be tried" {
  tab = luzon_with("Ana")
  keep_berth(tab, "MT Visayas", "2028-02-28")
  tab.click("Book Ana")
  tab.click(css(berths_tab))
  before = saved_text(tab)
  move_date(tab, "2027-03-30")
  expect saved_text(tab) == before
    and complaint(tab) == [
      "The contract or its leave would overlap another booking. Booked for MT Visayas, Feb 28, 2028 to Nov 28, 2028, with leave through Jan 27, 2029.",
    ]
  tab.type("New joining date", "2027-03-29")
  tab.press_in("Move", "enter")
  expect listed(tab, :contract) == ["Mar 29, 2027 to Dec 29, 2027", "Feb 28, 2028 to Nov 28, 2028"]
  expect statuses(tab) == ["Booked", "Booked"]
}

test "the keyboard moves an overdue berth, and comes back to its button" {
  var tab = luzon_with("Ana")
  keep_berth(tab, "MT Visayas", "2027-03-28")
  open_berth(tab, "MT Luzon Star")
  tab = days_later(tab, 24)
  if each(false, true) { tab.click(css(berths_tab)) }
  tab.focus("Sign on Ana for MT Luzon Star")
  for key in ["tab", "enter", "escape"] { tab.press(key) }
  expect tab.is_focused(move_luzon)
  tab.press("enter")
  expect tab.is_focused("New joining date")
  tab.type("New joining date", "2027-03-29")
  tab.press("enter")
  expect tab.is_focused(move_luzon) and listed(tab, :contract)[1] == "Mar 29, 2027 to Dec 29, 2027"
}

test "a berth is moved on a phone, even with the longest ship's name" {
  set_time_limit(120s)
  ship = "W".repeat(60)
  tab = open_office(four_engineers())
  for joining in ["2027-03-01", "2028-03-01"] {
    keep_berth(tab, if joining == "2027-03-01" { "MT Luzon Star" } else { ship }, joining)
    tab.click("Book Ana")
  }

  tab.resize(360, 800)
  (button, joining, expected) = each(
    (Text(move_luzon), "2027-03-02", "Mar 2, 2027 to Dec 2, 2027"),
    ("Move the date for Ana on {ship}", "2028-03-02", "Mar 2, 2028 to Dec 2, 2028"),
  )
  if button == move_luzon { tab.click(css(berths_tab)) }
  expect not tab.overflows_horizontally(css("html"))
  move_date(tab, "2027-09-01", button)
  expect complaint(tab).size == 1 and not tab.overflows_horizontally(css("dialog"))
  tab.type("New joining date", joining)
  tab.click("Move")
  expect listed(tab, :contract).has(expected)
}
