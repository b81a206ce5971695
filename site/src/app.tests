import random
import test_tabs { BrowserTab, css, open_blank_tab, open_tab, role, wait }
import ./office {
  berths_tab, days_later, four_engineers, keep_berth, listed, open_office, saved_text, store_text,
}
import ./readings { after_renewal, away, ready, statuses }

with test_tabs

// What this tab, a reload and a new tab would each take the request to be.
fn saved_requests(tab: BrowserTab) -> List<Text?> {
  [tab.stored(:session, "own-request"), tab.stored(:local, "request")]
}

type Gesture = swipe | interrupted_press | interrupted_drag

// Brings the target on to the screen, and returns a point that's well inside it.
fn aim(tab: BrowserTab, target: Str, edit rng: random.Rng) -> (F64, F64) {
  tab.scroll_by(css("body"), 0.0, tab.bounding_box(target).y - 300.0)
  box = tab.bounding_box(target)
  (box.width * (0.1 + 0.8 * rng.float()), box.height * (0.1 + 0.8 * rng.float()))
}

test "README.md's example runs as shown, on a first visit or after restoring the sample" {
  set_time_limit(120s)

  // Each has the days until the first visit, the days from then to the example, and the contract.
  (first_visit, later, contract) = each(
    (0, 0, "Mar 22, 2027 to Dec 22, 2027"),
    (344, 0, "Feb 29, 2028 to Nov 29, 2028"),
    (0, 70, "May 31, 2027 to Feb 29, 2028"),
  )
  var tab = days_later(open_blank_tab(), first_visit)
  if later > 0 {
    tab = days_later(tab, later)
    tab.click(role(:tab, "Directory"))
    for control in ["Restore the sample", "Restore"] { tab.click(control) }
    tab.click(role(:tab, "Shortlist"))
  }

  tab.click("Tanker")
  expect (tab.value("Contract"), tab.value("Margin after the contract")) == ("9", "3")
  expect ready(tab) == ["Efren Tolentino", "Gemma Dalisay", "Maricel Fajardo"]
  expect after_renewal(tab)[0] == "Benjie Magbanua"
  expect tab.texts(css("#after-renewal .earliest .badge"))[0] == "18 days to spare"
  tab.click("Keep this berth")
  expect statuses(tab) == ["Open 3 ready"]
  tab.click("Book Efren Tolentino")
  expect tab.is_visible("Efren Tolentino has this berth.") and statuses(tab) == ["Booked"]
  expect listed(tab, :ship) == ["MT Luzon Star"] and listed(tab, :person) == ["Efren Tolentino"]
  expect listed(tab, :contract) == [contract]
}

test "a saved directory that can't be read gives way to the sample, and the page says so" {
  tab = open_tab("/")
  expect not tab.is_visible(css("main > .alert"))
  store_text(tab, `{"crew":[{"name":"Ana"}]}`)
  expect tab.is_visible(css("main > .alert")) and tab.count(css(".candidate")) > 0
}

test "nor can a directory be read that has a booking for somebody who isn't in it" {
  tab = open_office(four_engineers())
  keep_berth(tab)
  tab.click("Book Ana")
  expect not tab.is_visible(css("main > .alert"))
  store_text(tab, saved_text(tab).replace(`"seafarer_id":1`, `"seafarer_id":9`))
  expect tab.is_visible(css("main > .alert"))
}

test "the request is still there after a look at the directory" {
  tab = open_tab("/")
  tab.type("Ship", "MT Maya")
  tab.click(role(:tab, "Directory"))
  tab.click(role(:tab, "Shortlist"))
  expect tab.texts(css("h1")) == ["Second Engineer for MT Maya"]
}

test "today is the device's own date, and not Greenwich's" {
  tab = open_blank_tab()
  tab.set_time_zone("Asia/Manila")
  wait(8h)  // It's now 17:00 in Greenwich, and 01:00 the next day in Manila.
  tab.visit("/")
  expect tab.is_visible("Today is Mar 2, 2027")
}

test "every screen fits a phone, where the request unfolds" {
  tab = open_tab("/")
  tab.resize(360, 800)
  expect not tab.is_visible("Joining date") and not tab.overflows_horizontally(css("html"))
  tab.click("Change the request")
  expect tab.is_visible("Joining date") and not tab.overflows_horizontally(css("html"))
  tab.click(role(:tab, "Directory"))
  expect not tab.overflows_horizontally(css("html"))
  tab.click(css("tbody tr:first-of-type button"))
  for part in ["Sea time", "Service records", "Documents"] {
    tab.click(role(:tab, part))
    expect not tab.overflows_horizontally(css("dialog"))
  }
}

test "berths fit a phone, even with the longest ship's name" {
  set_time_limit(120s)
  tab = open_office(four_engineers())
  keep_berth(tab, "W".repeat(60), "2027-03-04")
  tab.click("Book Cy")
  keep_berth(tab)
  tab.resize(360, 800)
  for control in [Text("Book Ana"), css(berths_tab), role(:tab, "Directory"), "Cy"] {
    expect not tab.overflows_horizontally(css("html"))
    tab.click(control)
  }

  expect not tab.overflows_horizontally(css("dialog"))
}

test "a berth can be kept, opened, booked and signed on with just the keyboard" {
  tab = open_office(four_engineers())
  tab.type("Joining date", "2027-03-01")
  tab.press_in("Keep this berth", "enter")
  expect tab.is_focused("Keep another like it")
  tab.press_in(role(:tab, "Shortlist"), "right")
  for control in ["MT Luzon Star", "Book Ana", "Sign on Ana for MT Luzon Star"] {
    for _ in 0..60 {
      if tab.is_focused(control) { break }
      tab.press(if control.starts_with("Sign") { "shift+tab" } else { "tab" })
    }

    expect tab.is_focused(control)
    tab.press("enter")
  }

  expect tab.is_focused(css("h1")) and away(tab) == ["Ben", "Ana"]
}

test "clicking and typing at random never breaks a page that has bookings" {
  set_time_limit(120s)
  tab = open_office(four_engineers())
  keep_berth(tab, "MT Visayas", "2027-03-01")
  tab.click("Book Ana")
  keep_berth(tab)
  tab.run_random_steps(80)
}

test "clicking and typing at random never breaks the page" {
  set_time_limit(120s)
  open_office().run_random_steps(80)
}

test "no touch that scrolls or is interrupted changes the request, wherever it begins" {
  set_time_limit(120s)
  tab = open_office(four_engineers())
  keep_berth(tab)
  if each(false, true) { tab.type("Joining date", "2027-03-29") }
  tab.resize(390, 800)
  tab.click("Change the request")
  before = saved_requests(tab)
  var rng = random.new(1)
  for part in ["fieldset:first-of-type", ".minimums", ".berth-bar", ".plot", ".outlook", "#ready"] {
    target = css(part)
    for gesture in Gesture.all {
      (x, y) = aim(tab, target, edit rng)
      sign = if rng.below(2) == 0 { 1.0 } else { -1.0 }
      tab.finger_down(target, x, y)
      match gesture {
        // A thumb wobbles sideways before it sets off.
        :swipe => {
          tab.finger_move(target, x + 10.0 * sign * rng.float(), y)
          tab.finger_move(target, x + 30.0 * sign * rng.float(), y + 120.0 * sign)
        }
        :interrupted_press => {}
        :interrupted_drag => tab.finger_move(target, x + 30.0 * sign, y)
      }

      expect saved_requests(tab) == before
      if gesture == :swipe { tab.finger_up() } else { tab.cancel_touch() }
      expect saved_requests(tab) == before
    }
  }
}

test "nor does the wheel, even over the field that has the focus" {
  tab = open_office(four_engineers())
  keep_berth(tab)
  tab.resize(1280, 600)
  before = saved_requests(tab)
  for field in ["Rank", "Joining date", "Contract", "In rank", "Move the joining date"] {
    target = if field == "Move the joining date" { css(".plot") } else { Text(field) }
    for y in [100.0, -100.0] {
      tab.focus(field)
      tab.scroll_by(target, 0.0, y)
      expect saved_requests(tab) == before
    }
  }
}
