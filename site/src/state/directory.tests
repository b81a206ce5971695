import test_tabs { BrowserTab, css, open_tab, role, wait }
import ../office { open_office, saved_crew, small_crew }
import ../rules/examples { day }

with test_tabs

test "two tabs that change one person at once save both changes, and touch nothing else" {
  set_time_limit(120s)
  first = open_office()
  second = open_tab("/")
  for tab in [first, second] { tab.click("Ben Diaz") }
  first.click(role(:tab, "Documents"))
  first.click("Update Passport")
  first.type("Valid through", "2027-06-01")
  second.click(role(:tab, "Service records"))
  second.click("Edit MT Example, Feb 1, 2027")
  second.type("Signed off, or due off", "2027-04-01")
  for tab in [first, second] { tab.click("Save") }
  wait(1s)

  var expected = small_crew()
  expected[1].papers[:passport] = day("2027-06-01")
  expected[1].services[1].signed_off = day("2027-04-01")
  expect saved_crew(first) == expected
}

test "a removal takes just that document or record, from just that person" {
  set_time_limit(120s)
  tab = open_office()
  tab.click("Ben Diaz")
  tab.click(role(:tab, "Documents"))
  tab.click("Update Medical certificate")
  tab.click("Remove")
  tab.click(role(:tab, "Service records"))
  tab.click("Edit MT Example, Jan 1, 2023")
  tab.click("Remove")

  var expected = small_crew()
  _ = expected[1].papers.swap_remove(:medical)
  _ = expected[1].services.remove(0)
  expect saved_crew(tab) == expected
}

test "a document in the sample has the same expiry date on the next day" {
  tab = open_tab("/")
  tab.type("Ship", "MT Maya")
  first_expiry = css("#ready li:first-child .story p")
  expect tab.texts(first_expiry) == ["First to expire: Medical certificate, on Jun 8, 2028."]
  wait(24h)
  tab.reload()
  expect tab.texts(first_expiry) == ["First to expire: Medical certificate, on Jun 8, 2028."]
}

type Happening = night_passes | reload | new_tab | request_changed | save_damaged

// Each person's first document to expire, for the directory's first page.
fn expiry_dates(tab: BrowserTab) -> List<Text> {
  tab.click(role(:tab, "Directory"))
  cells = tab.texts(css("tbody td:nth-child(8)"))
  tab.click(role(:tab, "Shortlist"))
  cells.map(cell => cell.replace(", expired", ""))
}

test "no date on file changes unless the officer changes it" {
  set_time_limit(120s)
  var tab = open_tab("/")
  at_first = expiry_dates(tab)
  for happening in [each(Happening.all), :night_passes, each(Happening.reload, :new_tab)] {
    match happening {
      :night_passes => wait(24h)
      :reload => tab.reload()
      :new_tab => {
        tab.close()
        tab = open_tab("/")
      }
      :request_changed => tab.click("Bulker")
      :save_damaged => tab.store(:local, "directory", "damaged")
    }
  }

  expect at_first.size == 25 and expiry_dates(tab) == at_first
}
