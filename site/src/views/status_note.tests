import test_tabs { BrowserTab, css, open_tab, wait }
import ../office {
  days_later, enter_request, four_engineers, keep_berth, listed, luzon_with, open_berth,
  open_documents, open_office, open_records,
}
import ../readings { away, statuses, troubled_count }
import ../rules/examples { day }

with test_tabs

fn set_leave(tab: BrowserTab, days: Str) {
  open_records(tab, "Ben")
  tab.click("Edit MT Example, Feb 1, 2027")
  tab.type("Days of leave promised", days)
  for control in ["Save", "Close"] { tab.press_in(control, "enter") }
}

test "an open berth says how many are ready, without those who are booked for its twin" {
  tab = open_office(four_engineers())
  keep_berth(tab)
  expect statuses(tab) == ["Open 2 ready"]
  tab.click("Keep another like it")
  expect listed(tab, :status) == ["Open 2 ready", "Open 2 ready"]
  tab.click(css("#berths tr:first-of-type .ship"))
  tab.click("Book Ana")
  tab.reload()
  for each_tab in [tab, open_tab("/")] {
    expect listed(each_tab, :status) == ["Booked", "Open 1 ready"]
      and troubled_count(each_tab).is_empty()
  }
}

test "a renewal is due through its last day to start, and the berth is then at risk until it's in" {
  set_time_limit(120s)
  var tab = luzon_with("Cy")
  due = "Renewal due Medical certificate: start renewing by Mar 19, 2027."
  expect statuses(tab) == [due] and troubled_count(tab) == ["1"]
  tab = days_later(tab, 18)
  expect tab.is_visible("Today is Mar 19, 2027") and statuses(tab) == [due]
  wait(24h)
  expect statuses(tab)
    == ["At risk Medical certificate expires Jun 1, 2027, and can't be renewed in time."]
  expect troubled_count(tab) == ["1"]
  for control in ["Cy", "Update Medical certificate", "Issued today", "Save", "Close"] {
    tab.press_in(control, "enter")
  }

  expect statuses(tab) == ["Booked"] and troubled_count(tab).is_empty()
}

test "each renewal has its own last day, and only one that's too slow is named as a risk" {
  var cy = four_engineers()[2]
  cy.papers[:passport] = day("2028-01-01")
  tab = luzon_with("Cy", [cy])
  expect statuses(tab) == [
    "Renewal due Passport: start renewing by Mar 8, 2027. Medical certificate: start renewing by Mar 19, 2027.",
  ]
  expect statuses(days_later(tab, 8))
    == ["At risk Passport expires Jan 1, 2028, and can't be renewed in time."]
}

test "a renewal for a berth that's far off says how soon is too soon" {
  tab = open_office(four_engineers())
  keep_berth(tab, "MT Visayas", "2029-06-01")
  tab.click("Book Cy")
  expect statuses(tab) == [
    "Renewal due Medical certificate: start renewing by May 29, 2029. One issued before Jun 2, 2028 wouldn't last.",
  ]
}

test "a medical that lasts the booked voyage leaves it booked" {
  var ana = four_engineers()[0]
  ana.papers[:medical] = day("2028-06-01")
  expect statuses(luzon_with("Ana", [ana])) == ["Booked"]
}

test "longer leave saves as usual and puts the berth at risk, which still holds its days" {
  tab = luzon_with("Ben")
  set_leave(tab, "31")
  expect statuses(tab) == ["At risk On leave through Mar 22."] and troubled_count(tab) == ["1"]
  enter_request(tab, "MT Visayas", "2027-04-05")
  expect away(tab) == ["Ben"]
  open_berth(tab, "MT Luzon Star")
  set_leave(tab, "30")
  expect statuses(tab) == ["Booked"]
}

test "another rank puts the berth at risk" {
  tab = luzon_with("Ben")
  for control in ["Ben", "Change rank"] { tab.click(control) }
  tab.type("Present rank", "Chief Engineer")
  for control in ["Save", "Close"] { tab.press_in(control, "enter") }
  expect listed(tab, :status) == ["At risk The rank on file is Chief Engineer."]
}

test "a document that's removed puts the berth at risk, and its person is still marked" {
  tab = luzon_with("Ben")
  open_documents(tab, "Ben")
  for control in ["Update US crew visa", "Remove", "Close"] { tab.press_in(control, "enter") }
  expect statuses(tab) == ["At risk US crew visa not held."]
  tab.click(css("#ruled-out summary"))
  expect tab.texts(css("#ruled-out li")) == ["Ben US crew visa not held Booked"]
}

test "a berth is overdue from the day after its joining date, booked or not" {
  var tab = luzon_with("Ana")
  keep_berth(tab, "MT Bohol")
  tab = days_later(tab, 21)
  expect listed(tab, :status) == ["Booked", "Open 1 ready"] and troubled_count(tab).is_empty()
  wait(24h)
  expect listed(tab, :status) == List.filled(2, Text("Overdue The joining date was 1 day ago."))
  expect troubled_count(tab) == ["2"]
}

test "an open berth counts someone whose later booking begins after its contract and leave" {
  (joining, expected) = each(("2028-02-21", "Open 2 ready"), ("2028-02-20", "Open 1 ready"))
  tab = open_office(four_engineers())
  keep_berth(tab)
  keep_berth(tab, "MT Visayas", joining)
  tab.click("Book Ana")
  expect listed(tab, :status) == [expected, "Booked"]
}
