import test_tabs { BrowserTab, css, open_tab }
import ../office { four_engineers, keep_berth, open_office, saved_text }
import ../rules/examples { day }

with test_tabs

const margin = "Margin after the contract"

fn changes(tab: BrowserTab) -> List<Text> { tab.texts(css("dialog li")) }

fn is_asking(tab: BrowserTab) -> Bool { tab.is_visible("Update anyway") }

fn update(tab: BrowserTab) { tab.press_in("Update the berth", "enter") }

// The first tab has changed Luzon's date without updating it, and the second has updated its
// margin.
fn overtaken() -> (BrowserTab, BrowserTab) {
  var crew = four_engineers()
  crew[0].papers[:medical] = day("2028-04-30")
  first = open_office(crew)
  keep_berth(first)
  second = open_tab("/")
  first.type("Joining date", "2027-03-29")
  second.type(margin, "6 months")
  update(second)
  expect not is_asking(second)
  (first, second)
}

test "an update asks before it undoes another tab's, and going back changes nothing" {
  set_time_limit(120s)
  (tab, _) = overtaken()
  if each(false, true) { tab.reload() }
  before = saved_text(tab)
  for key in ["enter", "escape"] {
    update(tab)
    expect changes(tab) == [
      "Joining date: from Mar 22, 2027 to Mar 29, 2027",
      "Margin after the contract: from 6 months to 3 months",
    ]
    expect tab.is_focused("Go back")
    tab.press(key)
    expect not is_asking(tab) and tab.is_focused("Update the berth") and saved_text(tab) == before
    expect (tab.value("Joining date"), tab.value(margin)) == ("2027-03-29", "3")
  }

  for control in ["Back to the berth", "Book Ana"] { tab.press_in(control, "enter") }
  expect tab.texts(css(".status-note .badge")) == ["Renewal due"]
}
