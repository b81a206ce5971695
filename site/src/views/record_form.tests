import test_tabs { BrowserTab, css, open_tab, role, wait }
import ../office { open_office, open_records, small_crew, store_crew }
import ../readings { gauges, ready, record_cells, verdict_label }

with test_tabs

fn enter_record(tab: BrowserTab, signed_on: Str, signed_off: Str) {
  tab.click("Add a record")
  tab.type("Ship's name", "MT Added")
  tab.type("Signed on", signed_on)
  tab.type("Signed off, or due off", signed_off)
}

test "a contract that's entered twice adds its days once" {
  tab = open_office()
  open_records(tab, "Cy Lim")
  for _ in 0..2 {
    enter_record(tab, "2026-01-01", "2026-01-30")
    tab.click("Save")
    wait(1s)
  }

  expect record_cells(tab, :days_counted) == ["30", "0 30 days repeated", "731"]
  expect gauges(tab) == ["25 mo 11 d", "25 mo 11 d", "25 mo 11 d"]
}

test "a new record starts in the seafarer's own rank, and is saved with the rank and type chosen" {
  tab = open_office()
  tab.click(role(:tab, "Directory"))
  open_records(tab, "Hugo Uy")
  enter_record(tab, "2026-01-01", "2026-01-10")
  tab.click("Save")
  wait(1s)
  enter_record(tab, "2026-02-01", "2026-02-20")
  tab.type("Rank held", "Third Engineer")
  tab.type("Vessel type", "Car carrier")
  tab.click("Save")

  // Leave is 60 days unless it's changed.
  expect record_cells(tab, :leave) == ["60 d", "60 d", "0 d"]
  tab.click(role(:tab, "Sea time"))
  expect tab.texts(css("#sea-time td")) == [
    "Chief Engineer", "Oil tanker", "10", "10 d",
    "Second Engineer", "Oil tanker", "731", "24 mo 11 d",
    "Third Engineer", "Car carrier", "20", "20 d",
  ]
}

test "one more day of leave takes someone off the ready list" {
  tab = open_office()
  open_records(tab, "Ben Diaz")
  tab.click("Edit MT Example, Feb 1, 2027")
  tab.type("Days of leave promised", "31")
  tab.click("Save")
  expect record_cells(tab, :days_counted) == ["19", "731"]
  tab.click("Close")
  expect ready(tab) == ["Ana Cruz"]
}

test "a record with a mistake isn't saved, and keeps what was typed" {
  tab = open_office()
  open_records(tab, "Cy Lim")
  enter_record(tab, "2026-01-01", "2026-01-30")
  for (field, good, bad, mistake) in [
    ("Ship's name", "MT Added", " ", Mistake.no_vessel),
    ("Signed on", "2026-01-01", "", Mistake.no_dates),
    ("Signed on", "2026-01-01", "2027-03-02", Mistake.not_begun),
    ("Signed off, or due off", "2026-01-30", "2025-12-31", Mistake.backward),
    ("Days of leave promised", "0", "366", Mistake.no_leave),
  ] {
    tab.type(field, bad)
    tab.click("Save")
    expect tab.is_visible(mistake.message) and record_cells(tab, :days_counted) == ["731"]
    tab.type(field, good)
  }

  tab.click("Save")
  expect record_cells(tab, :days_counted) == ["30", "731"]
}

test "removing a record frees the days that it shared, and Undo puts it back" {
  tab = open_office()
  open_records(tab, "Ana Cruz")
  tab.click("Edit MT Third, Jan 1, 2023")
  tab.click("Remove")
  expect record_cells(tab, :days_counted) == ["36", "10", "31"]
  tab.click("Undo")
  expect record_cells(tab, :days_counted) == ["5 31 days repeated", "731", "10", "31"]
}

test "two tabs that each add a record keep both" {
  first = open_office()
  second = open_tab("/")
  for tab in [first, second] { open_records(tab, "Cy Lim") }
  enter_record(first, "2026-01-01", "2026-01-10")
  enter_record(second, "2026-02-01", "2026-02-20")
  for tab in [first, second] { tab.click("Save") }
  wait(1s)
  for tab in [first, second] {
    expect record_cells(tab, :days_counted) == ["20", "10", "731"]
  }
}

test "Undo doesn't replace a record that another tab has saved since" {
  first = open_office()
  second = open_tab("/")
  for tab in [first, second] {
    open_records(tab, "Ben Diaz")
    tab.click("Edit MT Example, Feb 1, 2027")
  }

  second.type("Days of leave promised", "45")
  first.click("Remove")
  second.click("Save")
  expect second.is_visible("It has been removed.")
  second.click("Save mine instead")
  first.click("Undo")
  wait(1s)
  for tab in [first, second] {
    expect record_cells(tab, :leave) == ["45 d", "0 d"]
    expect verdict_label(tab) == ["Not free in time."]
  }
}

test "correcting a ship's name doesn't take away leave that another tab has added since" {
  first = open_office()
  second = open_tab("/")
  for tab in [first, second] {
    open_records(tab, "Ben Diaz")
    tab.click("Edit MT Example, Feb 1, 2027")
  }

  second.type("Days of leave promised", "45")
  second.click("Save")
  wait(1s)
  first.type("Ship's name", "MT Maya")
  first.click("Save")
  wait(1s)
  expect record_cells(second, :leave) == ["45 d", "0 d"]
  expect verdict_label(second) == ["Not free in time."]
}

test "Save shows a newer record, and replaces it only if the officer says so" {
  tab = open_office()
  open_records(tab, "Ben Diaz")
  tab.click("Edit MT Example, Feb 1, 2027")
  tab.type("Days of leave promised", "50")

  var crew = small_crew()
  crew[1].services[1].leave_days = 45
  store_crew(tab, crew, is_heard: each(true, false))
  tab.click("Save")
  expect tab.is_visible(
    "It now says: Second Engineer on MT Example (Oil tanker), Feb 1, 2027 to Feb 19, 2027, with 45 days of leave."
  )
  tab.click("Go back")
  expect tab.value("Days of leave promised") == "50"
  expect record_cells(tab, :leave) == ["45 d", "0 d"]

  // A change that's made while the question is open is asked about too.
  tab.click("Save")
  crew[1].services[1].leave_days = 46
  store_crew(tab, crew)
  tab.click("Save mine instead")
  expect record_cells(tab, :leave) == ["46 d", "0 d"]
  tab.click("Save mine instead")
  expect record_cells(tab, :leave) == ["50 d", "0 d"]
  expect not tab.is_visible("Days of leave promised")
}

test "a record with a mistyped year is questioned, and Escape closes just the question" {
  tab = open_office()
  open_records(tab, "Cy Lim")
  enter_record(tab, "2015-03-01", "2025-11-30")
  tab.type("Vessel type", "Gas carrier")
  tab.type("Rank held", "Third Engineer")
  tab.type("Days of leave promised", "45")
  fields = [
    "Ship's name",
    "Vessel type",
    "Signed on",
    "Signed off, or due off",
    "Rank held",
    "Days of leave promised",
  ]
  typed = fields.map(field => tab.value(field))
  tab.click("Save")
  expect record_cells(tab, :days_counted) == ["731"]
  expect tab.is_visible("Mar 1, 2015 to Nov 30, 2025 is 3,928 days, which is over 12 months.")
  tab.press("escape")
  expect not tab.is_visible("Save anyway") and fields.map(field => tab.value(field)) == typed
  expect gauges(tab) == ["24 mo 11 d", "24 mo 11 d", "24 mo 11 d"]

  tab.click("Save")
  tab.click("Save anyway")
  expect tab.texts(css("#records td"))[7..13]
    == ["MT Added Gas carrier", "Third Engineer", "Mar 1, 2015", "Nov 30, 2025", "45 d", "3928"]
}

test "a record is questioned from the first day past 12 months, even if that's its due-off day" {
  tab = open_office()
  open_records(tab, "Cy Lim")
  for (signed_on, last, too_late) in [
    ("2024-02-29", "2025-02-28", "2025-03-01"),
    ("2025-01-10", "2026-01-10", "2026-01-11"),
    ("2027-03-01", "2028-03-01", "2028-03-02"),
  ] {
    enter_record(tab, signed_on, too_late)
    tab.click("Save")
    expect tab.is_visible("Are these dates right?")
    tab.click("Go back")
    tab.type("Signed off, or due off", last)
    tab.click("Save")
  }

  expect record_cells(tab, :signed_off)
    == ["Mar 1, 2028 Due off", "Jan 10, 2026", "Feb 28, 2025", "Dec 31, 2024"]
}

test "a long record that's on file is questioned only if one of its dates is changed" {
  tab = open_office()
  open_records(tab, "Cy Lim")
  for (field, text) in [("Days of leave promised", "10"), ("Ship's name", "MT Maya")] {
    tab.click("Edit MT Example, Jan 1, 2023")
    tab.type(field, text)
    tab.click("Save")
    expect not tab.is_visible(field) and record_cells(tab, :days_counted) == ["731"]
  }

  for (field, text, dates) in [
    ("Signed off, or due off", "2024-12-30", "Jan 1, 2023 to Dec 30, 2024"),
    ("Signed on", "2023-01-02", "Jan 2, 2023 to Dec 31, 2024"),
  ] {
    tab.click("Edit MT Maya, Jan 1, 2023")
    tab.type(field, text)
    tab.click("Save")
    expect tab.is_visible("{dates} is 730 days, which is over 12 months.")
    for control in ["Go back", "Cancel"] { tab.click(control) }
  }

  // A second record with the same dates is a new one, and a mistake is refused before any question.
  enter_record(tab, "2023-01-01", "2024-12-31")
  tab.click("Save")
  tab.click("Go back")
  tab.type("Ship's name", "")
  tab.click("Save")
  expect tab.is_visible(Mistake.no_vessel.message) and not tab.is_visible("Save anyway")
  expect record_cells(tab, :days_counted) == ["731"]
}

test "Save anyway still asks before it replaces a record that was saved during the question" {
  tab = open_office()
  open_records(tab, "Ben Diaz")
  tab.click("Edit MT Example, Feb 1, 2027")
  tab.type("Signed on", "2017-02-01")
  tab.click("Save")

  var crew = small_crew()
  crew[1].services[1].leave_days = 45
  store_crew(tab, crew, is_heard: each(true, false))
  tab.click("Save anyway")
  expect tab.is_visible("This has been changed in another tab")
  tab.click("Go back")
  expect record_cells(tab, :leave) == ["45 d", "0 d"]
    and record_cells(tab, :days_counted) == ["19", "731"]
}
