import test_tabs { css, open_tab, role }

with test_tabs

test "a saved directory that can't be read gives way to the sample, and the page says so" {
  tab = open_tab("/")
  expect not tab.is_visible(css("main > .alert"))
  tab.store(:local, "directory", `{"crew":[{"name":"Ana"}]}`)
  expect tab.is_visible(css("main > .alert")) and tab.count(css(".candidate")) > 0
}

test "the request is still there after a look at the directory" {
  tab = open_tab("/")
  tab.type("Ship", "MT Maya")
  tab.click(role(:tab, "Directory"))
  tab.click(role(:tab, "Shortlist"))
  expect tab.texts(css("h1")) == ["Second Engineer for MT Maya"]
}
