import test_tabs { BrowserTab, css }
import ../office { open_office }
import ../rules/examples { engineer, service }

with test_tabs

fn open_records(name: Str) -> BrowserTab {
  tab = open_office()
  tab.click(name)
  tab.click("Service records")
  tab
}

fn column_texts(tab: BrowserTab, number: Int) -> List<Text> {
  tab.texts(css("#records td:nth-child({number})"))
}

test "the records come latest first, and say which days were repeated" {
  tab = open_records("Ana Cruz")
  expect column_texts(tab, 3) == ["Dec 1, 2024", "Jan 1, 2023", "Jan 1, 2022", "Jan 1, 2021"]
  expect column_texts(tab, 6) == ["5 31 days repeated", "731", "10", "31"]
}

test "a contract that's under way counts only as far as today" {
  tab = open_records("Fe Tan")
  expect column_texts(tab, 4) == ["Apr 30, 2027 Due off", "Dec 31, 2024"]
  expect column_texts(tab, 5) == ["10 d", "0 d"]
  expect column_texts(tab, 6) == ["10", "731"]
}

test "a contract that began and ends today has one day, and isn't over yet" {
  tab = open_office([engineer("Ana", [service("2027-03-01", "2027-03-01")])])
  tab.click(css("#ruled-out summary"))
  tab.click("Ana")
  tab.click("Service records")
  expect column_texts(tab, 4) == ["Mar 1, 2027 Due off"] and column_texts(tab, 6) == ["1"]
}
