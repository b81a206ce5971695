import random
import test_tabs { BrowserTab, css, open_tab, role }
import ../office {
  berths_tab, four_engineers, keep_berth, listed, luzon, luzon_with, move_date, open_office,
  saved_directory, saved_text,
}
import ../rules/examples { day }

with test_tabs

const margin = "Margin after the contract"

fn changes(tab: BrowserTab) -> List<Text> { tab.texts(css("dialog li")) }

fn is_asking(tab: BrowserTab) -> Bool { tab.is_visible("Update anyway") }

fn update(tab: BrowserTab) { tab.press_in("Update the berth", "enter") }

// The first tab has changed Luzon's date without updating it, and the second has updated its
// margin.
fn overtaken() -> (BrowserTab, BrowserTab) {
  var crew = four_engineers()
  crew[0].papers[:medical] = day("2028-04-30")
  first = open_office(crew)
  keep_berth(first)
  second = open_tab("/")
  first.type("Joining date", "2027-03-29")
  second.type(margin, "6 months")
  update(second)
  expect not is_asking(second)
  (first, second)
}

// The fields that the model's officer changes.
data Terms { is_later: Bool = false, has_more_margin: Bool = false }

fn saved_terms(tab: BrowserTab) -> Terms {
  vacancy = saved_directory(tab).berths.all[0].vacancy
  Terms { is_later: vacancy.joining == day("2027-03-29"), has_more_margin: vacancy.margin == 6 }
}

fn enter(tab: BrowserTab, terms: Terms) {
  tab.type("Joining date", if terms.is_later { "2027-03-29" } else { "2027-03-22" })
  tab.type(margin, if terms.has_more_margin { "6 months" } else { "3 months" })
}

// `left` is what the berth asked for when this tab's request was last the berth's.
data ModelTab { tab: BrowserTab, request: Terms = Terms {}, left: Terms = Terms {} }

// Only the first three can be taken while the request is the berth's.
type Step = change_date | change_margin | reload | update_or_go_back | update_anyway | back

test "an update asks before it undoes another tab's, and going back changes nothing" {
  (tab, _) = overtaken()
  if each(false, true) { tab.reload() }
  before = saved_text(tab)
  for key in ["enter", "escape"] {
    update(tab)
    expect changes(tab) == [
      "Joining date: from Mar 22, 2027 to Mar 29, 2027",
      "Margin after the contract: from 6 months to 3 months",
    ]
    expect tab.is_focused("Go back")
    tab.press(key)
    expect not is_asking(tab) and tab.is_focused("Update the berth") and saved_text(tab) == before
    expect (tab.value("Joining date"), tab.value(margin)) == ("2027-03-29", "3")
  }

  for control in ["Back to the berth", "Book Ana"] { tab.press_in(control, "enter") }
  expect tab.texts(css(".status-note .badge")) == ["Renewal due"]
}

test "Update anyway replaces the other tab's change, and the next update doesn't ask" {
  (tab, _) = overtaken()
  update(tab)
  tab.press_in("Update anyway", "enter")
  expect saved_terms(tab) == Terms { is_later: true } and tab.is_focused(css("h1"))
  tab.type("Contract", "8 months")
  update(tab)
  expect not is_asking(tab) and listed(tab, :contract) == ["Mar 29, 2027 to Nov 29, 2027"]
}

test "Update anyway is refused if the berth has changed while the question was open" {
  (tab, other) = overtaken()
  (control, reason) = each(
    (Text("Book Ben"), "Another tab has booked Ben for MT Luzon Star."),
    ("Update the berth", "Another tab has updated the berth on MT Luzon Star."),
    ("Remove {luzon}", "Another tab has removed the berth on MT Luzon Star,"),
  )
  update(tab)
  if control == "Update the berth" { other.type("Contract", "3 months") }
  other.press_in(control, "enter")
  before = saved_text(other)
  tab.press_in("Update anyway", "enter")
  expect tab.has_text(css(".toast[data-kind=error]"), reason) and saved_text(tab) == before
  expect not is_asking(tab) and tab.is_focused(css("h1"))
}

test "a request that's brought back by Undo, or taken up by a new tab, is still asked about" {
  var tab = overtaken().0
  if each(false, true) {
    for control in ["Back to the berth", "Undo"] { tab.press_in(control, "enter") }
  } else {
    tab.type("Contract", "8 months")
    tab = open_tab("/")
  }

  update(tab)
  expect changes(tab).has("Margin after the contract: from 6 months to 3 months")
}

test "a move counts as another tab's change only if another tab made it" {
  tab = luzon_with("Ana")
  is_other = each(false, true)
  tab.type("Contract", "3 months")
  mover = if is_other { open_tab("/") } else { tab }
  mover.click(css(berths_tab))
  move_date(mover, "2027-03-29")
  mover.press_in("Release Ana from MT Luzon Star", "enter")
  tab.click(role(:tab, "Shortlist"))
  update(tab)
  expect is_asking(tab) == is_other
}

test "a request that was saved with no note of what its berth asked for is asked about" {
  tab = open_office([])
  keep_berth(tab)
  has_left = each(false, true)
  if has_left { tab.type("Contract", "8 months") }
  (older, note) = (tab.stored(:session, "own-request") else "").cut_text(`,"last_own":`)
  expect note is not none
  tab.store(:session, "own-request", older + "}")
  tab.reload()
  tab.type("Contract", "7 months")
  update(tab)
  expect is_asking(tab) == has_left
  if has_left {
    expect tab.has_text(css("dialog"), "Another tab may have changed this berth")
  }
}

test "an update asks before it replaces a berth with another ship's" {
  tab = open_office(four_engineers())
  keep_berth(tab)
  tab.click("Bulker")
  update(tab)
  expect changes(tab).has("Ship: from MT Luzon Star to MV Cape Bolinao")
  expect changes(tab).has("Rank: from Second Engineer to Master")
  expect tab.has_text(css("dialog"), "Keep this berth") and not tab.has_text(css("dialog"), "tab")
  if each(false, true) {
    tab.press_in("Update anyway", "enter")
    expect listed(tab, :ship) == ["MV Cape Bolinao"]
  } else {
    tab.press("escape")
    tab.press_in("Keep this berth", "enter")
    expect listed(tab, :ship) == ["MV Cape Bolinao", "MT Luzon Star"]
  }
}

test "of all the form's fields, only the ship's name and the rank make an update ask" {
  tab = open_office([])
  keep_berth(tab)
  for (field, text) in [
    ("Ship", "MT Visayas"),
    ("Ship type", "Gas carrier"),
    ("Rank", "Master"),
    ("Joining date", "2027-03-29"),
    ("Contract", "8 months"),
    ("Margin after the contract", "None"),
    ("In rank", "1"),
    ("On type", "1"),
    ("In rank on type", "1"),
    ("Count service from", "The whole career"),
    ("Remove: Passport", ""),
    ("Remove: Chemical tanker", ""),
  ] {
    if text == "" { tab.press_in(field, "enter") } else { tab.type(field, text) }
    update(tab)
    expect is_asking(tab) == (field is "Ship" | "Rank")
    if is_asking(tab) {
      expect changes(tab).size == 1
      tab.press_in("Update anyway", "enter")
    }

    expect not tab.is_visible("Update the berth")
  }
}

test "another rank and another tab's change get one question between them" {
  (tab, _) = overtaken()
  tab.type("Rank", "Master")
  update(tab)
  expect tab.has_text(css("dialog"), "another tab")
    and tab.has_text(css("dialog"), "Keep this berth")
  tab.press_in("Update anyway", "enter")
  expect not is_asking(tab) and saved_terms(tab) == Terms { is_later: true }
}

test "going back puts the focus on the heading if the button has gone" {
  (tab, other) = overtaken()
  update(tab)
  other.press_in("Book Ben", "enter")
  tab.press("escape")
  expect not is_asking(tab) and tab.is_focused(css("h1"))
}

test "the longest question fits a small phone, and a double click doesn't answer it" {
  set_time_limit(120s)
  tab = open_office([])
  keep_berth(tab, "W".repeat(60))
  tab.click("Bulker")
  tab.resize(360, 640)
  tab.double_click("Update the berth")
  expect changes(tab).size == 12 and not tab.overflows_horizontally(css("dialog"))
  tab.click("Update anyway")
  expect listed(tab, :ship) == ["MV Cape Bolinao"]
}

test "whatever two tabs do, an update asks exactly when it would replace what it shouldn't" {
  set_time_limit(120s)
  first = open_office([])
  keep_berth(first)
  var tabs = [ModelTab { tab: first }, ModelTab { tab: open_tab("/") }], berth = Terms {}
  var rng = random.new(each(1, 2, 3)), questions = 0
  for _ in 0..40 {
    edit model = tabs[rng.below(2)]
    steps = if model.request == berth { Step.all[..3] } else { Step.all[..] }
    step = steps[rng.below(steps.size)]
    match step {
      :change_date => model.request.is_later = not model.request.is_later
      :change_margin => model.request.has_more_margin = not model.request.has_more_margin
      :reload => model.tab.reload()
      :back => {
        model.tab.press_in("Back to the berth", "enter")
        model.request = berth
      }
      :update_or_go_back | :update_anyway => {
        must_ask = model.left != berth
        update(model.tab)
        expect is_asking(model.tab) == must_ask
        if must_ask {
          questions += 1
          expect saved_terms(model.tab) == berth
          model.tab.press_in(
            if step == :update_anyway { "Update anyway" } else { "Go back" },
            "enter",
          )
        }

        if step == :update_anyway or not must_ask { berth = model.request }
      }
    }

    if step is :change_date | :change_margin { enter(model.tab, model.request) }
    expect saved_terms(model.tab) == berth
    for edit it in tabs {
      expect it.tab.is_visible("Update the berth") == (it.request != berth)
      if it.request == berth { it.left = berth }
    }
  }

  expect questions > 0
}

test "a berth that another tab has changed and changed back is updated with no question" {
  (first, second) = overtaken()
  second.type(margin, "3 months")
  update(second)
  expect saved_terms(second) == Terms {}
  update(first)
  expect not is_asking(first) and saved_terms(first) == Terms { is_later: true }
  expect saved_directory(first).berths.all[0].vacancy.margin == 3
}

test "a request that Undo brings back is asked about, if this tab has updated the berth since" {
  tab = open_office(four_engineers())
  keep_berth(tab)
  tab.type("Contract", "8 months")
  tab.press_in("Back to the berth", "enter")
  tab.type(margin, "6 months")
  update(tab)
  expect not is_asking(tab) and saved_terms(tab) == Terms { has_more_margin: true }
  tab.press_in("Undo", "enter")
  update(tab)
  expect is_asking(tab)
  expect changes(tab) == [
    "Contract: from 9 months to 8 months",
    "Margin after the contract: from 6 months to 3 months",
  ]
}
