import json
import test_tabs { BrowserTab, css, open_tab, role, wait }
import ../office {
  berths_tab, days_later, four_engineers, listed, luzon, luzon_with, move_date, move_luzon,
  open_berth, open_documents, open_office, saved_crew, saved_directory, saved_text, small_crew,
  store_text,
}
import ../readings { roster_cells }
import ../rules/examples { day }

with test_tabs

type Happening = night_passes | reload | new_tab | request_changed | save_damaged

// Each person's first document to expire, for the directory's first page.
fn first_expiries(tab: BrowserTab) -> List<Text> {
  tab.click(role(:tab, "Directory"))
  cells = roster_cells(tab, :first_expiry)
  tab.click(role(:tab, "Shortlist"))
  cells.map(cell => cell.replace(", expired", ""))
}

// Takes `steps` in another tab, and leaves `tab` showing what was there before them.
fn unheard_by(tab: BrowserTab, steps: fn()) {
  before = saved_text(tab)
  steps()
  after = saved_text(tab)
  store_text(tab, before)
  store_text(tab, after, is_heard: false)
}

fn expect_refusal(tab: BrowserTab, control: Str, reason: Str, focus: Text = css("h1")) {
  before = saved_text(tab)
  tab.press_in(control, "enter")
  expect tab.texts(css(".toast[data-kind=error]")) == ["{reason} ×"]  // That is its Dismiss button.
  expect saved_text(tab) == before and tab.is_focused(focus)
}

// Both tabs are on Luzon's shortlist, and Visayas is kept too.
fn two_tabs() -> (BrowserTab, BrowserTab) {
  first = open_office(four_engineers())
  office.keep_berth(first, "MT Visayas", "2027-04-05")
  office.keep_berth(first)
  (first, open_tab("/"))
}

// When a move is begun, against another tab's change.
type Timing = begun_after | begun_before | begun_before_and_heard

fn act(tab: BrowserTab, control: Str) {
  if control == move_luzon { move_date(tab, "2027-03-29") } else { tab.click(control) }
}

test "two tabs that change one person at once save both changes, and touch nothing else" {
  first = open_office()
  second = open_tab("/")
  for tab in [first, second] { tab.click("Ben Diaz") }
  first.click(role(:tab, "Documents"))
  first.click("Update Passport")
  first.type("Valid through", "2027-06-01")
  second.click(role(:tab, "Service records"))
  second.click("Edit MT Example, Feb 1, 2027")
  second.type("Signed off, or due off", "2027-04-01")
  for tab in [first, second] { tab.click("Save") }
  wait(1s)

  var expected = small_crew()
  expected[1].papers[:passport] = day("2027-06-01")
  expected[1].services[1].signed_off = day("2027-04-01")
  expect saved_crew(first) == expected
}

test "a removal takes just that document or record, from just that person" {
  tab = open_office()
  open_documents(tab, "Ben Diaz")
  tab.click("Update Medical certificate")
  tab.click("Remove")
  tab.click(role(:tab, "Service records"))
  tab.click("Edit MT Example, Jan 1, 2023")
  tab.click("Remove")

  var expected = small_crew()
  _ = expected[1].papers.swap_remove(:medical)
  _ = expected[1].services.remove(0)
  expect saved_crew(tab) == expected
}

test "a document in the sample has the same expiry date on the next day" {
  tab = open_tab("/")
  tab.type("Ship", "MT Maya")
  first_expiry = css("#ready li:first-child .story p")
  expect tab.texts(first_expiry) == ["First to expire: Medical certificate, on Jun 8, 2028."]
  wait(24h)
  tab.reload()
  expect tab.texts(first_expiry) == ["First to expire: Medical certificate, on Jun 8, 2028."]
}

test "no date on file changes unless the officer changes it" {
  set_time_limit(120s)
  var tab = open_tab("/")
  at_first = first_expiries(tab)
  for happening in [each(Happening.all), :night_passes, each(Happening.reload, :new_tab)] {
    match happening {
      :night_passes => wait(24h)
      :reload => tab.reload()
      :new_tab => {
        tab.close()
        tab = open_tab("/")
      }
      :request_changed => tab.click("Bulker")
      :save_damaged => store_text(tab, "damaged")
    }
  }

  expect at_first.size == 25 and first_expiries(tab) == at_first
}

test "a tab that hasn't heard can't book someone for a second ship" {
  (first, second) = two_tabs()
  open_berth(second, "MT Visayas")
  unheard_by(second, () => first.click("Book Ana"))
  expect_refusal(
    second,
    "Book Ana",
    "Ana can't be booked for MT Visayas. Booked for MT Luzon Star, Mar 22, 2027 to Dec 22, 2027, with leave through Feb 20, 2028.",
  )
  expect listed(second, :person) == ["Ana", "Nobody"]
    and listed(second, :status) == ["Booked", "Open 1 ready"]
}

test "a tab that hasn't heard can't book, update or remove a berth that has been booked" {
  (first, second) = two_tabs()
  control = each(Text("Book Ben"), "Update the berth", "Remove {luzon}")
  if control == "Update the berth" { second.type("Joining date", "2027-03-23") }
  unheard_by(second, () => first.click("Book Ana"))
  expect_refusal(second, control, "Another tab has booked Ana for MT Luzon Star.")
}

test "a tab that hasn't heard can't book for a berth that has been updated or removed" {
  (first, second) = two_tabs()
  (control, reason) = each(
    (
      Text("Update the berth"),
      "Another tab has updated the berth on MT Luzon Star. Look at it again first.",
    ),
    (
      "Remove {luzon}",
      "Another tab has removed the berth on MT Luzon Star, or signed someone on for it.",
    ),
  )
  if control == "Update the berth" { first.type("Contract", "3 months") }
  unheard_by(second, () => first.click(control))
  expect_refusal(second, "Book Ana", reason)
}

test "a tab that hasn't heard can't book someone whose file has changed" {
  (first, second) = two_tabs()
  var changed = saved_directory(first)
  changed.crew[1].services[1].leave_days = 31
  store_text(second, json.encode(changed), is_heard: false)
  expect_refusal(
    second,
    "Book Ben",
    "Ben can't be booked for MT Luzon Star. On leave through Mar 22.",
  )
}

test "a tab that hasn't heard can't sign someone on twice, or act on a booking that has ended" {
  var first = open_office(four_engineers())
  office.keep_berth(first)
  first.click("Book Ana")
  first = days_later(first, 21)
  second = open_tab("/")
  (sign, free) = ("Sign on Ana for MT Luzon Star", "Release Ana from MT Luzon Star")
  cases: List<(List<Text>, Text)> = [
    ([sign], "Another tab has removed the berth on MT Luzon Star, or signed someone on for it."),
    ([free], "Another tab has released the booking for MT Luzon Star."),
    ([free, "Book Ben"], "Another tab has booked Ben for MT Luzon Star."),
  ]
  (controls, reason) = each(cases)
  unheard_by(second, () => for control in controls { first.click(control) })
  expect_refusal(second, each(sign, free), reason)
}

test "a tab that hasn't heard of a booking keeps it when it saves something else" {
  (first, second) = two_tabs()
  unheard_by(second, () => first.click("Book Ana"))
  second.click("Keep another like it")
  expect listed(second, :person) == ["Ana", "Nobody", "Nobody"]
}

test "a tab that hasn't heard of a move can't sign on or release for the old date" {
  first = days_later(luzon_with("Ana"), 21)
  second = open_tab("/")
  unheard_by(second, () => move_date(first, "2027-03-29"))
  expect_refusal(
    second,
    each("Sign on Ana for MT Luzon Star", "Release Ana from MT Luzon Star"),
    "Another tab has moved the berth on MT Luzon Star to Mar 29, 2027.",
  )
  expect saved_crew(second) == four_engineers()
}

test "a tab can't move a berth that another has moved, released or signed on, whenever it began" {
  set_time_limit(120s)
  first = days_later(luzon_with("Ana"), 21)
  second = open_tab("/")
  is_in_list = each(false, true)
  if is_in_list { second.click(css(berths_tab)) }
  (control, reason) = each(
    (move_luzon, "Another tab has moved the berth on MT Luzon Star to Mar 29, 2027."),
    ("Release Ana from MT Luzon Star", "Another tab has released the booking for MT Luzon Star."),
    (
      "Sign on Ana for MT Luzon Star",
      "Another tab has removed the berth on MT Luzon Star, or signed someone on for it.",
    ),
  )

  timing = each(Timing.all)
  if timing != :begun_after { second.click(move_luzon) }
  if timing == :begun_before_and_heard {
    act(first, control)
  } else {
    unheard_by(second, () => act(first, control))
  }

  if timing == :begun_after { second.click(move_luzon) }
  second.type("New joining date", "2027-04-05")
  has_button = is_in_list and control == move_luzon
  expect_refusal(second, "Move", reason, focus: if has_button { move_luzon } else { css("h1") })
  expect not second.is_visible("New joining date")
}

test "a tab that hasn't heard of someone's second booking can't move their first onto it" {
  first = luzon_with("Ana")
  second = open_tab("/")
  office.keep_berth(first, "MT Visayas", "2028-02-21")
  unheard_by(second, () => first.click("Book Ana"))
  before = saved_text(second)
  move_date(second, "2027-03-23")
  expect second.has_text(css("dialog form"), "Booked for MT Visayas, Feb 21, 2028")
  expect saved_text(second) == before

  // A date that fits is taken, and the other tab's booking is kept.
  second.type("New joining date", "2027-03-21")
  second.press_in("Move", "enter")
  expect listed(second, :contract)
    == ["Mar 21, 2027 to Dec 21, 2027", "Feb 21, 2028 to Nov 21, 2028"]
  expect listed(second, :person) == ["Ana", "Ana"]
}
