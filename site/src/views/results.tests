import test_tabs { css, open_tab, wait }
import ../office { open_office, small_crew }
import ../readings { after_renewal, away, key_dates, ready }
import ../rules/examples { day, today }
import ../rules/trade { Rank }
import ../sample/sample_crew { sample_crew }

with test_tabs

test "the page opens on a second engineer for a tanker that sails in three weeks" {
  tab = open_tab("/")
  expect tab.texts(css("h1")) == ["Second Engineer for MT Luzon Star"]
  expect key_dates(tab) == ["Mar 22, 2027", "Dec 22, 2027", "Mar 22, 2028"]
  expect tab.count(css("#ready li")) > 0 and tab.count(css("#after-renewal li")) > 0
}

test "everyone is in their group, with their earliest date" {
  tab = open_office()
  expect ready(tab) == ["Ana Cruz", "Ben Diaz"]
  expect after_renewal(tab) == ["Cy Lim", "Dan Ong"]
  expect away(tab) == ["Eli Sy", "Fe Tan"]
  expect tab.texts(css(".count")) == ["2", "2", "2", "1"]
  expect tab.texts(css(".earliest strong"))
    == ["Today", "Mar 22", "Mar 4", "Apr 15", "Mar 23", "May 15"]
  expect tab.texts(css(".earliest .badge")) == [
    "21 days to spare", "Just in time", "18 days to spare", "24 days late", "1 day late",
    "54 days late",
  ]
}

test "everyone of the vacancy's rank is on the page just once, even with no documents at all" {
  var crew = sample_crew(today)
  for edit seafarer in crew {
    if seafarer.id % 5 == 0 { _ = seafarer.papers.swap_remove(:passport) }
    if seafarer.id % 7 == 0 { seafarer.papers = Map() }
    if seafarer.id % 9 == 0 { seafarer.services = [] }
  }

  tab = open_office(crew)
  tab.click(css("#ruled-out summary"))
  for (sample, rank) in [
    ("Tanker", Rank.second_engineer),
    ("Bulker", Rank.master),
    ("Container", Rank.able_seafarer),
  ] {
    tab.click(sample)
    shown = tab.texts(css(".candidate h3, #ruled-out button"))
    expect shown.sorted() == crew.filter(it => it.rank == rank).map(it => it.name).sorted()
  }
}

test "sea time leaves out the days on two records, and those still to be served" {
  tab = open_office()

  // Ana has 10 + 731 + 5 days in rank, 31 + 731 + 5 on tankers, and 731 + 5 that are both.
  expect tab.texts(css("#ready li:first-child dd")) == ["24 mo 26 d", "25 mo 17 d", "24 mo 16 d"]

  // Fe has 731 days, and the first 10 of a contract.
  expect tab.texts(css("#away li:last-child dd")) == ["24 mo 21 d", "24 mo 21 d", "24 mo 21 d"]
}

test "each row says what's in the way" {
  tab = open_office()
  expect tab.texts(css("#after-renewal .story p")) == [
    "Medical certificate expires Mar 21, 2028, and can be renewed by Mar 4.",
    "US crew visa expired Feb 10, 2027, and can be renewed by Apr 15.",
  ]
  expect tab.texts(css("#away .story p")) == [
    "On leave through Mar 22.",
    "First to expire: Passport, on Jan 1, 2031.",
    "Aboard through Apr 30, then on leave through May 10.",
    "A later start needs papers through May 15, 2028.",
    "Passport expires Apr 1, 2028, and can be renewed by May 15.",
  ]

  tab.click(css("#ruled-out summary"))
  expect tab.texts(css("#ruled-out li"))
    == ["Gil Yap 5 mo 25 d short in rank · 11 mo 25 d short on type · US crew visa not held"]
}

test "for a joining that's far off, a row gives a day on which the new document would last" {
  tab = open_office(small_crew().filter(it => it.name == "Cy Lim"))
  tab.type("Joining date", "2029-06-01")

  // Papers are needed through June 1, 2030, and a medical lasts 730 days.
  expect tab.texts(css("#after-renewal .story p")) == [
    "Medical certificate expires Mar 21, 2028, and can be renewed from Jun 2, 2028. One issued before Jun 2, 2028 wouldn't last.",
  ]
  expect tab.attribute(css(".leg.phase-renewing"), "data-tip")
    == "Renewing from May 30, 2028 through Jun 1, 2028"
}

test "an empty directory gets a sentence in each group" {
  expect open_office([]).count(css(".nobody")) == 3
}

test "a page that's left open overnight moves on to the new day" {
  tab = open_office()
  wait(24h)
  expect tab.is_visible("Today is Mar 2, 2027")
  expect tab.texts(css("#after-renewal .earliest strong")) == ["Mar 5", "Apr 16"]
}

test "only someone who would miss the ship is marked in red" {
  expect open_office().texts(css(".badge.danger")) == ["24 days late", "1 day late", "54 days late"]
}

test "a document is good on its last day, and a date in another year says so" {
  var crew = small_crew()
  crew[2].papers[:medical] = day("2027-03-01")
  crew[5].services[1].signed_off = day("2028-01-31")
  tab = open_office(crew)
  expect tab.texts(css("#after-renewal p"))[1]
    .starts_with("Medical certificate expires Mar 1, 2027")
  expect tab.texts(css("#away .earliest strong")) == ["Mar 23", "Feb 15, 2028"]
}

test "someone with no leave to come is still said to be aboard, and why they need more" {
  var fe = small_crew()[5]
  fe.services[1].leave_days = 0
  fe.papers[:passport] = day("2028-03-22")  // That would just do for the ship's own dates.
  expect open_office([fe]).texts(css("#away .story p")) == [
    "Aboard through Apr 30.",
    "A later start needs papers through May 15, 2028.",
    "Passport expires Mar 22, 2028, and can be renewed by May 15.",
  ]
}

test "each minimum that's missed is named, with its own gap" {
  tab = open_office(small_crew()[..1])
  for minimum in ["In rank", "On type", "In rank on type"] { tab.type(minimum, "26") }
  tab.click(css("#ruled-out summary"))
  expect tab.texts(css("#ruled-out li span"))
    == ["1 mo 4 d short in rank · 13 d short on type · 1 mo 14 d short in rank on type"]
}

test "a request with no ship's name is headed by its rank" {
  tab = open_office()
  tab.type("Ship", " ")
  expect tab.texts(css("h1")) == ["Second Engineer"]
}

test "on a narrow phone, no row's badge covers the sea time beside it" {
  tab = open_tab("/")
  tab.resize(each(320, 360), 800)
  figures = tab.bounding_boxes(css(".tallies dd"))
  for badge in tab.bounding_boxes(css(".earliest > *")) {
    expect not figures.any(figure => figure.overlaps(badge))
  }

  expect not tab.overflows_horizontally(css("html"))
}
