import test_tabs { BrowserTab, css, open_tab, role, wait }
import ../office { open_office, saved_crew, small_crew, store_crew }
import ../readings { columns_line, ready, roster_cells, verdict_label }
import ../rules/examples { day, engineer, service }
import ../rules/trade { Rank }

with test_tabs

fn change_rank(tab: BrowserTab, rank: Rank) {
  tab.click("Change rank")
  tab.type("Present rank", rank.label)
  tab.click("Save")
}

test "a promoted engineer is offered for the new rank alone, in every tab and after a reload" {
  dee = engineer("Dee Go", [
    service("2026-03-01", "2026-07-01", rank: :third_engineer, id: 1),
    service("2026-07-01", "2026-11-30", leave_days: 60, id: 2),
  ])

  tab = open_office([Seafarer { ..dee, rank: :third_engineer }])
  for minimum in ["In rank", "On type", "In rank on type"] { tab.type(role(:field, minimum), "0") }
  other = open_tab("/")
  expect not tab.is_visible("Dee Go")
  expect columns_line(tab) == "Mar 22, 2027: 0 ready"

  tab.click(role(:tab, "Directory"))
  tab.click("Dee Go")
  expect tab.count(css(".verdict")) == 0
  change_rank(tab, :second_engineer)
  expect verdict_label(tab) == ["Ready to join."]
  expect roster_cells(tab, :rank) == ["Second Engineer"]
  expect roster_cells(tab, :in_rank) == ["5 mo 2 d"]

  tab.reload()
  for it in [tab, other] {
    expect ready(it) == ["Dee Go"]
    expect it.texts(css("#ready .tallies dd")) == ["5 mo 2 d", "9 mo 5 d", "5 mo 2 d"]
    expect columns_line(it) == "Mar 22, 2027: 1 ready"
  }

  expect saved_crew(tab) == [dee]
  tab.type("Rank", "Third Engineer")
  expect not tab.is_visible("Dee Go")
}

test "any rank can be chosen, and nothing else on anyone's file changes" {
  tab = open_office()
  tab.click("Ben Diaz")
  var expected = small_crew()
  for rank in Rank.all {
    change_rank(tab, rank)
    expected[1].rank = rank
    expect saved_crew(tab) == expected
    expect tab.texts(css(".file hgroup p"))
      == ["{rank.label}, from Iloilo. On leave through Mar 21."]
  }
}

test "the form starts at the present rank, and Cancel or Escape leaves that as it is" {
  tab = open_office()
  tab.click("Ben Diaz")
  tab.click("Change rank")
  expect tab.is_focused("Present rank") and tab.value("Present rank") == "second_engineer"
  tab.type("Present rank", "Master")
  if each(true, false) { tab.click("Cancel") } else { tab.press("escape") }
  expect saved_crew(tab) == small_crew() and tab.is_focused("Change rank")
}

test "a change of rank keeps the leave, document and other rank that another tab has saved" {
  tab = open_office()
  tab.click("Ben Diaz")
  tab.click("Change rank")
  tab.type("Present rank", "Chief Engineer")

  var crew = small_crew()
  crew[0].rank = :master
  crew[1].services[1].leave_days = 45
  crew[1].papers[:passport] = day("2027-06-01")
  store_crew(tab, crew, is_heard: each(true, false))
  tab.click("Save")
  crew[1].rank = :chief_engineer
  expect saved_crew(tab) == crew and not tab.is_visible("Present rank")
}

test "Save asks before it replaces a rank that another tab has saved" {
  first = open_office()
  second = open_tab("/")
  for tab in [first, second] { tab.click("Ben Diaz") }
  first.click("Change rank")
  first.type("Present rank", "Third Engineer")
  change_rank(second, :chief_engineer)
  wait(1s)
  first.click("Save")
  expect first.is_visible("It now says: Chief Engineer.")
  first.click("Go back")
  expect saved_crew(first)[1].rank == :chief_engineer
    and first.value("Present rank") == "third_engineer"

  first.click("Save")
  first.click("Save mine instead")
  wait(1s)
  expect second.has_text(css(".file hgroup"), "Third Engineer, from Iloilo.")
}
