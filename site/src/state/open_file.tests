import test_tabs { css, role, wait }
import ../office { open_office, store_crew, two_years }
import ../rules/examples { engineer, service }
import ../rules/seafarer { Seafarer }

with test_tabs

table Place     | group: Str {
  ready         | "#ready"
  after_renewal | "#after-renewal"
  away          | "#away"
  ruled_out     | "#ruled-out"
  other_rank    | ""
}

// Cy is in that place on the shortlist. Gil is always ruled out, so that group is always there.
fn crew_with_cy(place: Place) -> List<Seafarer> {
  cy = match place {
    :ready => engineer("Cy Lim", [two_years])
    :after_renewal => engineer("Cy Lim", [two_years], [(:medical, "2027-06-01")])
    :away => engineer("Cy Lim", [two_years, service("2027-02-01", "2027-04-30", id: 2)])
    :ruled_out => engineer("Cy Lim")
    :other_rank => Seafarer { ..engineer("Cy Lim", [two_years]), rank: :master }
  }

  [cy, engineer("Gil Yap", id: 1)]
}

test "wherever someone moves, closing their file puts the focus on their name or the heading" {
  set_time_limit(120s)
  tab = open_office(crew_with_cy(:ready))
  is_unfolded = each(true, false)
  if is_unfolded { tab.click(css("#ruled-out summary")) }
  showing = Place.all.filter(it => it != :other_rank and (is_unfolded or it != :ruled_out))
  for from in showing {
    for to in Place.all {
      store_crew(tab, crew_with_cy(from))
      tab.press_in("Cy Lim", "enter")
      store_crew(tab, crew_with_cy(to))
      if (Int(from) + Int(to)) % 2 == 0 { tab.press("escape") } else { tab.click("Close") }
      expected = if showing.has(to) {
        css("{to.group} button", text: "Cy Lim")
      } else {
        css(".results h1")
      }

      expect tab.is_focused(expected)
    }
  }
}

test "in the directory, the focus goes to the name, or to the heading if the search has lost it" {
  tab = open_office(crew_with_cy(:ready))
  tab.click(role(:tab, "Directory"))
  tab.type("Search", "second engineer")
  for (place, expected) in [(Place.away, Text("Cy Lim")), (Place.other_rank, css(".roster h1"))] {
    tab.press_in("Cy Lim", "enter")
    store_crew(tab, crew_with_cy(place))
    tab.press("escape")
    expect tab.is_focused(expected)
  }
}

test "if the joining date passes while a file is open, the focus goes to the shortlist's stand-in" {
  tab = open_office(crew_with_cy(:ready))
  tab.type("Joining date", "2027-03-01")
  tab.press_in("Cy Lim", "enter")
  wait(24h)
  tab.press("escape")
  expect tab.is_focused(css("h1", text: "The request isn't complete"))
}
