import test_tabs { BrowserTab, css, open_tab, wait }
import ../office { open_documents, open_office, store_crew, two_years }
import ../readings { after_renewal, ready, verdict, verdict_label }
import ../rules/examples { day, engineer }

with test_tabs

// The table has a row for each document, in the order of Paper.all.
fn expiries(tab: BrowserTab) -> List<Text> { tab.texts(css("#documents td:nth-child(2)")) }

fn expiry_of(tab: BrowserTab, paper: Paper) -> Text { expiries(tab)[Int(paper)] }

fn checks(tab: BrowserTab) -> List<Text> { tab.texts(css("#documents .badge")) }

fn check_of(tab: BrowserTab, paper: Paper) -> Text { checks(tab)[Int(paper)] }

// His medical runs through June 1, 2027, and is all that keeps him from being ready.
fn only_cy() -> List<Seafarer> {
  [engineer("Cy Lim", [two_years], [(:medical, "2027-06-01")])]
}

fn save_medical(tab: BrowserTab, expires: Str) {
  tab.click("Update Medical certificate")
  tab.type("Valid through", expires)
  tab.click("Save")
}

test "each document is held against the day that this person would need" {
  tab = open_office()
  open_documents(tab, "Fe Tan")
  expect tab.has_text(css("#documents > p"), "last through May 15, 2028.")
  expect expiries(tab)[..2] == ["Apr 1, 2028", "Jan 1, 2031"]
  lasts = "Lasts the voyage"
  expect checks(tab)
    == ["Needs renewal", lasts, lasts, lasts, lasts, lasts, "Valid", "Valid", lasts]
  expect tab.texts(css("#documents .badge.warning")) == ["Needs renewal"]
  expect tab.texts(css("#documents .badge.success")) == List.filled(6, Text(lasts))
}

test "recording a renewal makes someone ready, in every tab and after a reload" {
  tab = open_office()
  other = open_tab("/")
  open_documents(tab, "Cy Lim")
  tab.click("Update Medical certificate")
  tab.click("Issued today")
  expect tab.value("Valid through") == "2029-02-27"
  tab.click("Save")
  expect verdict_label(tab) == ["Ready to join."]
  tab.reload()
  for it in [tab, other] { expect ready(it) == ["Ana Cruz", "Cy Lim", "Ben Diaz"] }
}

test "each document's form gives its own time to renew, and saves its own term" {
  tab = open_office()
  open_documents(tab, "Ana Cruz")
  for at, (label, allowed, expires) in [
    ("Passport", 14, "Feb 25, 2037"),
    ("Seaman's book", 10, "Feb 25, 2037"),
    ("Certificate of competency", 30, "Feb 27, 2032"),
    ("Basic safety training", 7, "Feb 27, 2032"),
    ("Medical certificate", 3, "Feb 27, 2029"),
    ("Oil tanker endorsement", 14, "Feb 27, 2032"),
    ("Chemical tanker endorsement", 14, "Feb 27, 2032"),
    ("Gas tanker endorsement", 14, "Feb 27, 2032"),
    ("US crew visa", 45, "Feb 27, 2032"),
  ] {
    var expected = expiries(tab)
    expected[at] = expires
    tab.click("Update {label}")
    expect tab.is_visible("For Ana Cruz. Allow {allowed} days ashore for a renewal.")
    tab.click("Issued today")
    tab.click("Save")
    expect expiries(tab) == expected
  }
}

test "a blank or mistyped date is refused, and Escape leaves the file open and unchanged" {
  tab = open_office()
  open_documents(tab, "Cy Lim")
  tab.click("Update Medical certificate")
  for text in ["", "2208-03-22"] {
    tab.type("Valid through", text)
    tab.click("Save")
    expect tab.is_visible("Enter a date from 1900 to 2099.")
  }

  tab.type("Valid through", "2030-01-01")
  tab.press("escape")
  expect check_of(tab, :medical) == "Needs renewal"
}

test "removing a required document rules someone out, until Undo" {
  tab = open_office()
  open_documents(tab, "Ana Cruz")
  tab.click("Update Passport")
  tab.click("Remove")
  expect check_of(tab, :passport) == "Required, not held"
  expect verdict(tab) == ["Ruled out. Passport not held."]
  tab.click("Undo")
  expect check_of(tab, :passport) == "Lasts the voyage"
}

test "an expired document is marked even if the owner doesn't ask for it" {
  tab = open_office()
  tab.click("Remove: US visa")
  open_documents(tab, "Dan Ong")
  expect check_of(tab, :us_visa) == "Expired"
}

test "Undo doesn't replace a date that has been entered since" {
  tab = open_office()
  open_documents(tab, "Ana Cruz")
  tab.click("Update Passport")
  tab.click("Remove")
  tab.click("Update Passport")
  tab.type("Valid through", "2027-06-01")
  tab.click("Save")
  tab.click("Undo")
  expect check_of(tab, :passport) == "Needs renewal"
}

test "a form that was left open doesn't put back a date that another tab has corrected" {
  first = open_office()
  second = open_tab("/")
  for tab in [first, second] {
    open_documents(tab, "Ana Cruz")
    tab.click("Update Passport")
  }

  second.type("Valid through", "2027-06-01")
  second.click("Save")
  wait(1s)
  first.click("Save")
  wait(1s)
  expect verdict_label(second) == ["Ready after a renewal."]
  expect first.is_visible("It now says: valid through Jun 1, 2027.")
  first.click("Go back")
  expect check_of(first, :passport) == "Needs renewal"
    and first.value("Valid through") == "2031-01-01"

  first.click("Save")
  first.click("Save mine instead")
  wait(1s)
  expect check_of(second, :passport) == "Lasts the voyage" and not first.is_visible("Issued today")
}

test "a stray click outside the form keeps the date that was typed" {
  tab = open_office()
  open_documents(tab, "Cy Lim")
  tab.click("Update Medical certificate")
  tab.type("Valid through", "2029-01-01")
  tab.point_at(css("dialog dialog"), -100.0, 10.0)
  tab.pointer_down()
  tab.pointer_up()
  expect tab.is_visible("Issued today") and tab.value("Valid through") == "2029-01-01"
}

test "a medical with a mistyped year is questioned, and filed only on Save anyway" {
  tab = open_office(only_cy())
  open_documents(tab, "Cy Lim")
  save_medical(tab, "2037-06-01")
  expect expiry_of(tab, :medical) == "Jun 1, 2027"
  expect tab.is_visible(
    "You entered Jun 1, 2037, but one issued today would be valid only through Feb 27, 2029."
  )
  if each(true, false) { tab.click("Go back") } else { tab.press("escape") }
  expect tab.value("Valid through") == "2037-06-01" and expiry_of(tab, :medical) == "Jun 1, 2027"
  expect after_renewal(tab) == ["Cy Lim"]

  tab.click("Save")
  tab.click("Save anyway")
  expect expiry_of(tab, :medical) == "Jun 1, 2037" and ready(tab) == ["Cy Lim"]

  tab.click("Update Medical certificate")
  tab.click("Save")
  expect not tab.is_visible("Save anyway") and not tab.is_visible("Issued today")
}

test "the first day past a document's own term is questioned, and the last day in it isn't" {
  tab = open_office()
  open_documents(tab, "Cy Lim")
  for (label, last, too_late) in [
    ("Passport", "2037-02-25", "2037-02-26"),
    ("Seaman's book", "2037-02-25", "2037-02-26"),
    ("Certificate of competency", "2032-02-27", "2032-02-28"),
    ("Basic safety training", "2032-02-27", "2032-02-28"),
    ("Medical certificate", "2029-02-27", "2029-02-28"),
    ("Oil tanker endorsement", "2032-02-27", "2032-02-28"),
    ("Chemical tanker endorsement", "2032-02-27", "2032-02-28"),
    ("Gas tanker endorsement", "2032-02-27", "2032-02-28"),
    ("US crew visa", "2032-02-27", "2032-02-28"),
  ] {
    tab.click("Update {label}")
    tab.type("Valid through", too_late)
    tab.click("Save")
    expect tab.is_visible("Is this date right?")
    tab.click("Go back")
    tab.click("Issued today")
    expect tab.value("Valid through") == last
    tab.click("Save")
    expect not tab.is_visible("Issued today")
  }

  expect expiry_of(tab, :passport) == "Feb 25, 2037"
  expect expiry_of(tab, :medical) == "Feb 27, 2029"
  expect expiry_of(tab, :us_visa) == "Feb 27, 2032"
}

test "a second Enter goes back from the question, and going back saves nothing at all" {
  tab = open_tab("/")
  tab.click(css("#after-renewal li:first-child h3 button"))
  tab.click("Update Medical certificate")
  tab.type("Valid through", "2037-06-01")
  tab.press_in("Valid through", "enter")
  expect tab.is_focused("Go back")
  tab.press("enter")
  expect tab.is_focused("Valid through") and tab.stored(:local, "directory") is none
}

test "Save anyway still asks before it replaces what another tab saved during the question" {
  first = open_office(only_cy())
  second = open_tab("/")
  for tab in [first, second] { open_documents(tab, "Cy Lim") }
  save_medical(first, "2037-06-01")
  save_medical(second, "2027-07-01")
  wait(1s)

  // The second question appears where the first was, and a double click mustn't answer both.
  first.double_click("Save anyway")
  expect first.is_visible("It now says: valid through Jul 1, 2027.")
  first.click("Go back")
  wait(1s)
  for tab in [first, second] { expect expiry_of(tab, :medical) == "Jul 1, 2027" }

  for control in ["Save", "Save anyway", "Save mine instead"] { first.click(control) }
  wait(1s)
  for tab in [first, second] { expect expiry_of(tab, :medical) == "Jun 1, 2037" }
}

test "an untouched form is questioned once another tab has corrected its unlikely date" {
  var mistyped = only_cy()
  mistyped[0].papers[:medical] = day("2037-06-01")
  tab = open_office(mistyped)
  open_documents(tab, "Cy Lim")
  tab.click("Update Medical certificate")
  store_crew(tab, only_cy(), is_heard: each(true, false))
  tab.click("Save")
  tab.click("Save anyway")
  expect tab.is_visible("It now says: valid through Jun 1, 2027.")
  tab.click("Go back")
  expect expiry_of(tab, :medical) == "Jun 1, 2027"
}
