import test_tabs { css }
import ../office { open_office, open_records }
import ../readings { record_cells }
import ../rules/examples { engineer, service }

with test_tabs

test "the records come latest first, and say which days were repeated" {
  tab = open_office()
  open_records(tab, "Ana Cruz")
  expect record_cells(tab, :signed_on)
    == ["Dec 1, 2024", "Jan 1, 2023", "Jan 1, 2022", "Jan 1, 2021"]
  expect record_cells(tab, :days_counted) == ["5 31 days repeated", "731", "10", "31"]
}

test "a contract that's under way counts only as far as today" {
  tab = open_office()
  open_records(tab, "Fe Tan")
  expect record_cells(tab, :signed_off) == ["Apr 30, 2027 Due off", "Dec 31, 2024"]
  expect record_cells(tab, :leave) == ["10 d", "0 d"]
  expect record_cells(tab, :days_counted) == ["10", "731"]
}

test "a contract that began and ends today has one day, and isn't over yet" {
  tab = open_office([engineer("Ana", [service("2027-03-01", "2027-03-01")])])
  tab.click(css("#ruled-out summary"))
  open_records(tab, "Ana")
  expect record_cells(tab, :signed_off) == ["Mar 1, 2027 Due off"]
    and record_cells(tab, :days_counted) == ["1"]
}
