import test_tabs { BrowserTab, css, open_tab, role, wait }
import ../office {
  choose_column, days_later, enter_request, four_engineers, keep_berth, listed, luzon, luzon_with,
  open_berth, open_office, saved_crew,
}
import ../readings { away, columns_line, marked_booked, offered, ready, statuses, verdict }
import ../rules/examples { day, service }

with test_tabs

// The earliest date of the last person in a group, and how that compares with the joining date.
fn last_earliest(tab: BrowserTab, group: Str) -> List<Text> {
  tab.texts(css("{group} li:last-child .earliest :is(strong, .badge)"))
}

test "only a kept berth offers Book, and to just those who could join on the day" {
  tab = open_office(four_engineers())
  expect offered(tab).is_empty()
  keep_berth(tab)
  expect offered(tab) == ["Ana", "Ben", "Cy"]
  expect last_earliest(tab, "#after-renewal") == ["Apr 15", "24 days late"]
  tab.type("Joining date", "2027-03-23")
  expect offered(tab).is_empty()
}

test "a booked berth's shortlist keeps its person as ready, marks them, and offers no Book" {
  tab = open_office(four_engineers())
  keep_berth(tab)
  tab.press_in("Book Ana", "enter")
  expect tab.is_focused("Ana")
  tab.reload()
  for each_tab in [tab, open_tab("/")] {
    expect ready(each_tab) == ["Ana", "Ben"]
    expect marked_booked(each_tab) == ["Ana"]
    expect offered(each_tab).is_empty() and not each_tab.is_visible("Remove {luzon}")
    expect columns_line(each_tab).contains("2027: 2 ready")
    expect listed(each_tab, :person) == ["Ana"]
  }
}

test "a booking counts on another shortlist until it's released" {
  tab = open_office(four_engineers())
  keep_berth(tab)
  tab.click("Book Ana")
  enter_request(tab, "MT Visayas", "2027-04-05")
  expect not tab.is_visible("Update the berth") and tab.count(css(".candidate .booked")) == 0
  expect tab.texts(css("#away h2")) == ["Aboard, on leave or booked 1"] and away(tab) == ["Ana"]
  expect tab.texts(css("#away .story p"))[0]
    == "Booked for MT Luzon Star, Mar 22, 2027 to Dec 22, 2027, with leave through Feb 20, 2028."
  expect tab.attribute(css("#away .phase-booked"), "data-tip")
    == "Booked from Mar 22, 2027 through Feb 20, 2028"
  expect last_earliest(tab, "#away") == ["Feb 21, 2028", "322 days late"]
  tab.click("Copy the shortlist")
  expect tab.copied() is some(letter) and letter.contains("1. Ben") and not letter.contains("Ana")

  expect listed(tab, :ship) == ["MT Luzon Star"]
    and listed(tab, :contract) == ["Mar 22, 2027 to Dec 22, 2027"]
  tab.press_in("Release Ana from MT Luzon Star", "enter")
  expect tab.is_focused(css("h1")) and listed(tab, :person) == ["Nobody"]
  tab.click(role(:tab, "Shortlist"))
  expect tab.texts(css("#ready li:first-child :is(h3, strong)")) == ["Ana", "Today"]
}

test "someone can be booked again from the day after their booking's leave" {
  tab = open_office(four_engineers()[..1])
  keep_berth(tab)
  tab.click("Book Ana")
  keep_berth(tab, "MT Visayas", "2028-02-20")
  expect last_earliest(tab, "#away") == ["Feb 21, 2028", "1 day late"] and offered(tab).is_empty()
  keep_berth(tab, "MT Visayas", "2028-02-21")
  expect last_earliest(tab, "#ready") == ["Feb 21, 2028", "Just in time"]
  tab.click("Book Ana")
  expect listed(tab, :person) == ["Ana", "Nobody", "Ana"]
}

test "a renewal for a later berth waits for the booked contract's end" {
  var ana = four_engineers()[0]
  ana.papers[:medical] = day("2028-06-01")
  tab = open_office([ana])
  keep_berth(tab)
  tab.click("Book Ana")
  enter_request(tab, "MT Visayas", "2028-03-01")
  expect last_earliest(tab, "#after-renewal") == ["Feb 21, 2028", "9 days to spare"]
  expect tab.has_text(css("#after-renewal .story"), "can be renewed from Dec 26, 2027.")
}

test "a short contract fits before a booking, and the columns show until when" {
  tab = open_office(four_engineers()[..1])
  keep_berth(tab, "MT Visayas", "2027-08-22")
  tab.click("Book Ana")
  enter_request(tab, "MT Luzon Star", "2027-03-23")
  tab.type("Contract", "3 months")
  expect away(tab) == ["Ana"] and last_earliest(tab, "#away")[0] == "Jul 22, 2028"
  expect columns_line(tab) == "Mar 23, 2027: 0 ready"
  choose_column(tab, "2027-03-22")
  expect columns_line(tab) == "Mar 22, 2027: 1 ready"
  expect last_earliest(tab, "#ready")[0] == "Today" and tab.count(css(".chart .beyond")) == 0

  // With no margin, the chart ends before the booking begins.
  tab.type("Margin after the contract", "None")
  expect tab.attribute(css(".chart .beyond"), "data-tip") == "Booked from Aug 22, 2027"
  tab.click("Keep this berth")
  tab.click("Book Ana")
  expect listed(tab, :person) == ["Ana", "Ana"]
}

test "a file names every booking, and its verdict counts all but the berth's own" {
  set_time_limit(120s)
  tab = open_office(four_engineers())
  keep_berth(tab, "MT Visayas", "2027-04-05")
  keep_berth(tab)
  tab.click("Book Ana")
  for (ship, expected) in [
    ("MT Luzon Star", "Ready to join. Earliest date: Mar 1, 2027. 21 days to spare."),
    ("MT Visayas", "Not free in time. Earliest date: Feb 21, 2028. 322 days late."),
  ] {
    open_berth(tab, ship)
    tab.click("Ana")
    expect tab.has_text(css("dialog hgroup p"), "from Iloilo. Booked for MT Luzon Star, Mar 22")
    expect verdict(tab) == [expected]
    tab.press("escape")
  }
}

test "Sign on is offered from the joining date, and only for a booked berth" {
  set_time_limit(120s)
  var tab = open_office(four_engineers())
  keep_berth(tab)
  tab.click("Book Ana")
  tab = days_later(tab, 20)
  expect not tab.is_visible("Sign on Ana for MT Luzon Star")
  wait(24h)
  expect tab.is_visible("Sign on Ana for MT Luzon Star")
  tab.click("Release Ana from MT Luzon Star")
  expect tab.count(css("button", text: "Sign on")) == 0
}

test "an overdue booking adds no sea time and holds its days, until Sign on makes it a record" {
  var tab = open_office(four_engineers())
  keep_berth(tab)
  tab.click("Book Ana")
  tab = days_later(tab, 24)
  enter_request(tab, "MT Visayas", "2027-04-05")
  expect away(tab) == ["Ana"] and tab.texts(css("#away dd"))[0] == "24 mo 11 d"
  expect listed(tab, :status) == ["Overdue The joining date was 3 days ago."]
  tab.press_in("Sign on Ana for MT Luzon Star", "enter")
  expect tab.is_focused(css("h1")) and listed(tab, :ship).is_empty()

  tab.click(role(:tab, "Shortlist"))
  expect tab.texts(css("#away dd"))[0] == "24 mo 15 d"
  expect tab.texts(css("#away .story p"))[0]
    == "Aboard through Dec 22, then on leave through Feb 20, 2028."
  var expected = four_engineers()
  found = saved_crew(tab)
  expected[0].services.push(
    service(
      "2027-03-22",
      "2027-12-22",
      leave_days: 60,
      vessel: "MT Luzon Star",
      id: found[0].services[1].id,
    )
  )
  expect found == expected
}

test "the longest contract is signed on with no question" {
  tab = open_office(four_engineers())
  tab.type("Contract", "12 months")
  keep_berth(tab, joining: "2027-03-01")
  for control in ["Book Ana", "Sign on Ana for MT Luzon Star"] { tab.click(control) }
  expect saved_crew(tab)[0].services[1].signed_off == day("2028-03-01")
}

test "someone can be signed on for a berth that's at risk" {
  tab = days_later(luzon_with("Cy"), 21)
  expect statuses(tab)
    == ["At risk Medical certificate expires Jun 1, 2027, and can't be renewed in time."]
  tab.press_in("Sign on Cy for MT Luzon Star", "enter")
  expect away(tab) == ["Cy"]
  expect tab.texts(css("#away .story p"))[0]
    == "Aboard through Dec 22, then on leave through Feb 20, 2028."
  expect listed(tab, :ship).is_empty()
}
