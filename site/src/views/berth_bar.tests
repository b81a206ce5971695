import random
import test_tabs { BrowserTab, css, open_tab, role, wait }
import ../office {
  enter_request, four_engineers, keep_berth, listed, luzon, open_berth, open_office, saved_text,
}
import ../readings { request_differs }

with test_tabs

fn keep_button(tab: BrowserTab) -> Text { tab.texts(css(".berth-bar button:last-child"))[0] }

fn add_similar_type(tab: BrowserTab, kind: Str) {
  tab.type("Also counts as the ship's type", kind)
  tab.click(css("[role=option]", text: kind))
}

// All that the officer can read in the form, apart from the order of what's picked.
fn form_shows(tab: BrowserTab) -> List<Text> {
  fields = [
    "Ship", "Ship type", "Rank", "Joining date", "Contract", "Margin after the contract", "In rank",
    "On type", "In rank on type", "Count service from",
  ]
  fields.map(field => Text(tab.value(field).trim())) + tab.texts(css(".picker .chip")).sorted()
}

// Each field has just two values here, so that a request often comes back to its berth.
fn edit_at_random(tab: BrowserTab, edit rng: random.Rng) {
  (kinds, pick) = (["Oil tanker", "Chemical tanker"], rng.below(2))
  match rng.below(5) {
    0 => tab.type("Ship", ["MT Luzon Star", "MT Luzon Star "][pick])
    1 | 2 => tab.type("Ship type", kinds[pick])
    3 => tab.type("On type", ["24", "12"][pick])
    else => {
      other = kinds[if tab.value("Ship type") == "oil_tanker" { 1 } else { 0 }]
      if tab.is_visible("Remove: {other}") {
        tab.click("Remove: {other}")
      } else {
        add_similar_type(tab, other)
      }
    }
  }
}

test "a changed request alters its berth only on Update the berth" {
  tab = open_office(four_engineers())
  keep_berth(tab, "MT Visayas", "2027-04-05")
  keep_berth(tab)
  tab.click("Keep another like it")
  expect listed(tab, :ship) == ["MT Luzon Star", "MT Luzon Star", "MT Visayas"]

  open_berth(tab, "MT Visayas")
  expect not request_differs(tab) and not tab.is_visible("Update the berth")
  tab.type("Joining date", "2027-03-10")
  expect request_differs(tab) and listed(tab, :contract)[2] == "Apr 5, 2027 to Jan 5, 2028"
  tab.click(role(:tab, "Shortlist"))
  tab.click("Update the berth")
  expect not request_differs(tab) and tab.is_focused(css("h1"))
  expect listed(tab, :ship) == ["MT Visayas", "MT Luzon Star", "MT Luzon Star"]
  expect listed(tab, :contract)[0] == "Mar 10, 2027 to Dec 10, 2027"
}

test "a request is the berth's whenever it asks the same, in any order and after a reload" {
  tab = open_office(four_engineers())
  keep_berth(tab)
  tab.click("Remove: Passport")
  expect request_differs(tab)
  tab.type("Required", "pass")
  tab.click(role(:option, "Passport"))
  tab.reload()
  expect not request_differs(tab) and tab.is_visible("Remove {luzon}")
  tab.type("In rank", "")
  expect request_differs(tab) and not tab.is_visible("Update the berth")
  tab.click("Back to the berth")
  expect not request_differs(tab) and tab.value("In rank") == "18"
}

test "an update can't blank the ship's name" {
  tab = open_office(four_engineers())
  keep_berth(tab)
  tab.type("Ship", "")
  tab.click("Update the berth")
  expect tab.has_text(css(".toast"), "A berth has to name its ship.")
  expect listed(tab, :ship) == ["MT Luzon Star"]
}

test "a berth whose joining date has passed can be given a new one" {
  tab = open_office(four_engineers())
  keep_berth(tab, joining: "2027-03-01")
  wait(24h)
  expect tab.texts(css("h1")) == ["Second Engineer for MT Luzon Star, joining Mar 1, 2027"]
  expect tab.is_visible("The joining date has passed, so there's no shortlist.")
    and not request_differs(tab)
  tab.type("Joining date", "2027-03-09")
  tab.click("Update the berth")
  expect listed(tab, :contract) == ["Mar 9, 2027 to Dec 9, 2027"]
}

test "a berth can be removed, and put back" {
  tab = open_office(four_engineers())
  keep_berth(tab)
  keep_berth(tab, "MT Visayas")
  expect listed(tab, :ship).size == 2
  tab.press_in("Remove {luzon}", "enter")
  expect tab.is_focused(css("h1")) and listed(tab, :ship) == ["MT Visayas"]
  tab.click("Undo")
  expect listed(tab, :ship) == ["MT Luzon Star", "MT Visayas"]
}

test "only a berth's own shortlist offers to keep another like it, and the twin is open" {
  tab = open_office(four_engineers())
  keep_berth(tab, "MT Visayas", "2027-08-22")
  tab.click("Book Ana")
  expect keep_button(tab) == "Keep another like it"
  enter_request(tab, "MT Luzon Star", "2027-03-22")
  tab.type("Contract", "3 months")
  expect keep_button(tab) == "Keep this berth"
  tab.click("Keep this berth")
  expect keep_button(tab) == "Keep another like it"
  if each(false, true) { tab.click("Book Ben") }
  tab.press_in("Keep another like it", "enter")
  expect listed(tab, :ship) == ["MT Luzon Star", "MT Luzon Star", "MT Visayas"]
  expect listed(tab, :person)[1] == "Nobody" and listed(tab, :status)[1].starts_with("Open")
}

test "a similar type that's added and taken out again leaves the request its berth's" {
  tab = open_tab("/")
  tab.type("Ship type", "Chemical tanker")
  for control in ["Keep this berth", "Book Efren Tolentino"] { tab.click(control) }

  // Berths have always been saved like this, with a similar type that the form doesn't show.
  expect saved_text(tab).contains(`"similar_types":["chemical_tanker"]`)
  add_similar_type(tab, "Gas carrier")
  expect request_differs(tab)
  tab.click("Remove: Gas carrier")
  for _ in 0..2 {
    expect not request_differs(tab) and tab.is_visible("Release Efren Tolentino from MT Luzon Star")
    expect tab.texts(css("#ready .candidate:has(.booked) h3")) == ["Efren Tolentino"]
    tab.reload()
  }
}

test "a request is its berth's exactly when the form shows what the berth's did" {
  set_time_limit(120s)
  tab = open_office([])
  var rng = random.new(each(1, 2, 3))
  for _ in 0..3 {
    tab.press_in(css(".berth-bar button:last-child"), "enter")
    kept = form_shows(tab)
    for _ in 0..20 {
      edit_at_random(tab, edit rng)
      expect request_differs(tab) == (form_shows(tab) != kept)
    }
  }
}
