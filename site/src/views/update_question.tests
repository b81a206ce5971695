import json
import random
import test_tabs { BrowserTab, css, open_tab }
import ../office { four_engineers, keep_berth, open_office, saved_text }
import ../rules/examples { day }
import ../state/directory { Saved }

with test_tabs

const margin = "Margin after the contract"

fn changes(tab: BrowserTab) -> List<Text> { tab.texts(css("dialog li")) }

fn is_asking(tab: BrowserTab) -> Bool { tab.is_visible("Update anyway") }

fn update(tab: BrowserTab) { tab.press_in("Update the berth", "enter") }

// The first tab has changed Luzon's date without updating it, and the second has updated its
// margin.
fn overtaken() -> (BrowserTab, BrowserTab) {
  var crew = four_engineers()
  crew[0].papers[:medical] = day("2028-04-30")
  first = open_office(crew)
  keep_berth(first)
  second = open_tab("/")
  first.type("Joining date", "2027-03-29")
  second.type(margin, "6 months")
  update(second)
  expect not is_asking(second)
  (first, second)
}

test "an update asks before it undoes another tab's, and going back changes nothing" {
  set_time_limit(120s)
  (tab, _) = overtaken()
  if each(false, true) { tab.reload() }
  before = saved_text(tab)
  for key in ["enter", "escape"] {
    update(tab)
    expect changes(tab) == [
      "Joining date: from Mar 22, 2027 to Mar 29, 2027",
      "Margin after the contract: from 6 months to 3 months",
    ]
    expect tab.is_focused("Go back")
    tab.press(key)
    expect not is_asking(tab) and tab.is_focused("Update the berth") and saved_text(tab) == before
    expect (tab.value("Joining date"), tab.value(margin)) == ("2027-03-29", "3")
  }

  for control in ["Back to the berth", "Book Ana"] { tab.press_in(control, "enter") }
  expect tab.texts(css(".status-note .badge")) == ["Renewal due"]
}

// The fields that the model's officer changes.
data Terms { is_later: Bool = false, has_more_margin: Bool = false }

fn saved_terms(tab: BrowserTab) -> Terms {
  vacancy = json.decode<Saved>(saved_text(tab)).berths.all[0].vacancy
  Terms { is_later: vacancy.joining == day("2027-03-29"), has_more_margin: vacancy.margin == 6 }
}

fn enter(tab: BrowserTab, terms: Terms) {
  tab.type("Joining date", if terms.is_later { "2027-03-29" } else { "2027-03-22" })
  tab.type(margin, if terms.has_more_margin { "6 months" } else { "3 months" })
}

// `left` is what the berth asked for when this tab's request was last the berth's.
data ModelTab { tab: BrowserTab, request: Terms = Terms {}, left: Terms = Terms {} }

type Step = change_date | change_margin | update_or_go_back | update_anyway | back | reload

test "whatever two tabs do, an update asks exactly when it would replace what it shouldn't" {
  set_time_limit(120s)
  first = open_office([])
  keep_berth(first)
  var tabs = [ModelTab { tab: first }, ModelTab { tab: open_tab("/") }], berth = Terms {}
  var rng = random.new(each(1, 2, 3)), questions = 0
  for _ in 0..60 {
    edit model = tabs[rng.below(2)]
    step = Step.all[rng.below(Step.all.size)]
    match step {
      :change_date => model.request.is_later = not model.request.is_later
      :change_margin => model.request.has_more_margin = not model.request.has_more_margin
      :reload => model.tab.reload()
      _ if model.request == berth => expect not model.tab.is_visible("Update the berth")
      :back => {
        model.tab.press_in("Back to the berth", "enter")
        model.request = berth
      }
      :update_or_go_back | :update_anyway => {
        must_ask = model.left != berth
        update(model.tab)
        expect is_asking(model.tab) == must_ask
        if must_ask {
          questions += 1
          expect saved_terms(model.tab) == berth
          model.tab.press_in(
            if step == :update_anyway { "Update anyway" } else { "Go back" },
            "enter",
          )
        }

        if step == :update_anyway or not must_ask { berth = model.request }
      }
    }

    enter(model.tab, model.request)
    expect saved_terms(model.tab) == berth
    for edit it in tabs {
      if it.request == berth { it.left = berth }
    }
  }

  expect questions > 0
}
