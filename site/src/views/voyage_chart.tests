import test_tabs { BrowserTab, css }
import ../office { open_office }

with test_tabs

// Where a part of Fe's chart begins and how long it is. The chart has 426 days.
fn days_drawn(tab: BrowserTab, part: Str) -> (Int, Int) {
  chart = tab.bounding_box(css("#away li:last-child .chart"))
  box = tab.bounding_box(css("#away li:last-child {part}"))
  (in_days(box.x - chart.x, chart.width), in_days(box.width, chart.width))
}

fn in_days(pixels: F64, width: F64) -> Int {
  (pixels * 426.0 / width).round().to_int() else panic("no width")
}

test "the chart has each thing on its own days" {
  tab = open_office()
  tab.resize(1440, 900)
  expect days_drawn(tab, ".contract") == (21, 276)
  expect days_drawn(tab, ".margin") == (297, 91)
  expect days_drawn(tab, ".phase-aboard") == (0, 61)
  expect days_drawn(tab, ".phase-on_leave") == (61, 10)
  expect days_drawn(tab, ".phase-renewing") == (71, 4)
  expect days_drawn(tab, ".phase-valid") == (75, 323)
  expect days_drawn(tab, ".expiry") == (397, 1)
}

test "a leg's tip gives its dates" {
  tab = open_office()
  expect tab.attribute(css("#ready .phase-on_leave"), "data-tip")
    == "On leave from Mar 1, 2027 through Mar 21, 2027"
  expect tab.attribute(css("#ready li:last-child .phase-valid"), "data-tip")
    == "Papers valid from Mar 22, 2027"
}

test "with no margin, none is drawn" {
  tab = open_office()
  expect tab.count(css(".chart .margin")) == 6
  tab.type("Margin after the contract", "None")
  expect tab.count(css(".chart .margin")) == 0
}
