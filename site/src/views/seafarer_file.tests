import test_tabs { css, role }
import ../office { open_office }
import ../readings { gauges, verdict, verdict_label }

with test_tabs

test "a name opens that person's file, and Escape closes it" {
  tab = open_office()
  tab.click("Fe Tan")
  expect tab.texts(css("dialog hgroup p"))
    == ["Second Engineer, from Iloilo. Aboard through Apr 30, then on leave through May 10."]
  expect verdict(tab) == ["Not free in time. Earliest date: May 15, 2027. 54 days late."]
  tab.press("escape")
  expect not tab.is_visible(role(:dialog)) and tab.is_focused("Fe Tan")
}

test "the totals by rank and vessel type add up to the career" {
  tab = open_office()
  tab.click("Ana Cruz")
  expect tab.texts(css("#sea-time > p")) == [
    "777 days at sea so far, or 25 mo 27 d in months of 30 days. That leaves out 31 days that overlapping records repeat.",
  ]
  expect tab.texts(css("#sea-time td")) == [
    "Second Engineer", "Oil tanker", "731", "24 mo 11 d",
    "Second Engineer", "Chemical tanker", "5", "5 d",
    "Second Engineer", "Bulk carrier", "10", "10 d",
    "Third Engineer", "Oil tanker", "31", "1 mo 1 d",
  ]
}

test "someone who's ruled out has a file that says by how much" {
  tab = open_office()
  tab.click(css("#ruled-out summary"))
  tab.click("Gil Yap")
  expect tab.texts(css(".gauge p"))
    == ["12 mo 5 d of 18 mo", "12 mo 5 d of 24 mo", "12 mo 5 d of 12 mo"]
  expect tab.texts(css(".gauge.short small")) == ["In rank", "On type"]
  expect tab.attribute(css(".gauge:first-child i"), "style") is some(style)
    and style.contains("67%")
  expect verdict_label(tab) == ["Ruled out."]
}

test "the career chart has each contract in its rank's lane, and marks the repeated days" {
  tab = open_office()
  tab.click("Ana Cruz")
  expect tab.texts(css(".career > small")) == ["Second Engineer", "Third Engineer"]
  expect tab.count(css(".lane:nth-of-type(1) .contract")) == 3
  expect tab.attribute(css(".lane .repeated"), "data-tip") == "31 days already counted"

  // The chart has the 2,556 days from 2021 to 2027, and MT Fourth was joined 1,430 days into them.
  for part in [".lane .type-chemical_tanker", ".lane .repeated"] {
    expect tab.attribute(css(part), "style") is some(style) and style.contains("left: 55.94%")
  }
}

test "the verdict counts the years that the owner looks at, and says which" {
  tab = open_office()
  tab.type("Count service from", "The last 3 years")
  tab.click(css("#ruled-out summary"))
  tab.click("Ana Cruz")

  // That leaves her the 310 days from March 2, 2024 to January 5, 2025.
  expect gauges(tab) == ["10 mo 10 d", "10 mo 10 d", "10 mo 10 d"]
  expect tab.texts(css(".verdict > small")) == ["This counts service from the last 3 years."]
}

test "closing a file puts the focus on the name, in the group that a renewal has moved it to" {
  tab = open_office()
  tab.press_in(css("#after-renewal button", text: "Cy Lim"), "enter")
  for control in ["Update Medical certificate", "Issued today", "Save", "Close"] {
    tab.press_in(control, "enter")
  }

  expect tab.is_focused(css("#ready button", text: "Cy Lim"))

  // In another rank he's off this shortlist, so the focus goes to its top.
  tab.press("enter")
  tab.press_in("Change rank", "enter")
  tab.type("Present rank", "Chief Engineer")
  for control in ["Save", "Close"] { tab.press_in(control, "enter") }
  expect not tab.is_visible("Cy Lim") and tab.is_focused(css(".results h1"))
  tab.press("tab")
  expect tab.is_focused(css(".results > header button"))
}
