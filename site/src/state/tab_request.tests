import random
import test_tabs { css, open_tab, wait }
import ../office { berths_tab, keep_berth, listed, luzon_with, move_date, open_office }
import ../readings { request_differs }

with test_tabs

type Step = enter | reload | close_and_open | try_sample_and_undo

test "the request is kept over a reload, until its joining date has passed" {
  tab = open_office()
  tab.click("Bulker")
  tab.type("Ship", "MV Maya")
  tab.type("Joining date", "2027-03-01")
  tab.reload()
  expect tab.texts(css("h1")) == ["Master for MV Maya"]
  wait(24h)
  expect tab.is_visible(Problem.joining_passed.message)
}

test "a reload keeps this tab's request, and a new tab starts from the one last changed" {
  first = open_office()
  second = open_tab("/")
  first.type("Ship", "MT Maya")
  second.type("Ship", "MT Agila")
  first.reload()
  expect first.value("Ship") == "MT Maya"
  expect open_tab("/").value("Ship") == "MT Agila"
}

test "a request that a sample has replaced can be brought back" {
  tab = open_office()
  tab.click("Container")
  expect not tab.is_visible("Undo")
  tab.type("Ship", "MT Maya")
  tab.click("Bulker")
  expect tab.is_visible("Undo")
  tab.click("Undo")
  expect tab.texts(css("h1")) == ["Able Seafarer for MT Maya"]
}

test "each tab keeps the request that was entered in it" {
  set_time_limit(120s)
  var tabs = [open_office([]), open_tab("/")], ships: List<Text> = ["MT Left", "MT Right"]
  for at, tab in tabs { tab.type("Ship", ships[at]) }
  var last_changed = copy ships[1]
  var rng = random.new(each(1, 2, 3))
  for number in 0..24 {
    at = rng.below(2)
    tab = copy tabs[at]
    match Step.all[rng.below(Step.all.size)] {
      :enter => {
        ship = "MT {number}"
        tab.type("Ship", ship)
        (ships[at], last_changed) = (ship, ship)
      }
      :reload => tab.reload()
      :close_and_open => {
        tab.close()
        (tabs[at], ships[at]) = (open_tab("/"), last_changed)
      }
      :try_sample_and_undo => {
        for control in ["Bulker", "Container", "Undo"] { tab.click(control) }
        last_changed = ships[at]
      }
    }

    expect tabs.map(it => it.value("Ship")) == ships
  }
}

test "an update of the berth doesn't make a tab's request the one that was last changed" {
  first = open_office([])
  keep_berth(first)
  (second, third) = (open_tab("/"), open_tab("/"))
  for tab in [first, second] { tab.type("Contract", "8 months") }
  third.type("Ship", "MT Maya")
  second.click("Update the berth")
  expect not request_differs(first)
  expect open_tab("/").value("Ship") == "MT Maya"
}

test "a new tab starts with the note of this tab's move, and so isn't asked about it" {
  first = luzon_with("Ana")
  first.type("Contract", "3 months")
  first.click(css(berths_tab))
  move_date(first, "2027-03-29")
  first.press_in("Release Ana from MT Luzon Star", "enter")
  second = open_tab("/")
  second.click("Update the berth")
  expect listed(second, :contract) == ["Mar 22, 2027 to Jun 22, 2027"]
}
