import test_tabs { css, role }
import ../office { open_office }
import ../readings { key_dates, ready }
import ../rules/request { Problem }

with test_tabs

test "the joining date decides who is back from leave" {
  tab = open_office()
  tab.type("Joining date", "2027-03-21")
  expect ready(tab) == ["Ana Cruz", "Cy Lim"]
  tab.type("Joining date", "2027-03-23")
  expect ready(tab) == ["Ana Cruz", "Ben Diaz", "Eli Sy"]
}

test "a shorter contract or margin lets a document last" {
  tab = open_office()
  tab.type("Contract", "8 months")
  expect key_dates(tab) == ["Mar 22, 2027", "Nov 22, 2027", "Feb 22, 2028"]
  expect ready(tab) == ["Ana Cruz", "Cy Lim", "Ben Diaz"]
  tab.type("Margin after the contract", "4 months")
  expect ready(tab) == ["Ana Cruz", "Ben Diaz"]
}

test "the form has contracts of 1 to 12 months, and each one ends on its own day" {
  tab = open_office()
  ends = [
    "Apr 22, 2027", "May 22, 2027", "Jun 22, 2027", "Jul 22, 2027", "Aug 22, 2027", "Sep 22, 2027",
    "Oct 22, 2027", "Nov 22, 2027", "Dec 22, 2027", "Jan 22, 2028", "Feb 22, 2028", "Mar 22, 2028",
  ]
  for at, end in ends {
    tab.type("Contract", (at + 1).with_noun("month", "months"))
    expect key_dates(tab)[1] == end
  }
}

test "the form has margins of 0 to 6 months, and each one holds papers to its own day" {
  tab = open_office()
  for (margin, end) in [
    ("None", "Dec 22, 2027"),
    ("1 month", "Jan 22, 2028"),
    ("2 months", "Feb 22, 2028"),
    ("3 months", "Mar 22, 2028"),
    ("4 months", "Apr 22, 2028"),
    ("5 months", "May 22, 2028"),
    ("6 months", "Jun 22, 2028"),
  ] {
    tab.type("Margin after the contract", margin)
    expect key_dates(tab)[2] == end
  }
}

test "documents can be dropped from the request, and put back" {
  tab = open_office()
  tab.click("Remove: US visa")
  expect ready(tab) == ["Ana Cruz", "Dan Ong", "Ben Diaz"]
  tab.type("Required", "visa")
  tab.click(role(:option, "US visa"))
  expect ready(tab) == ["Ana Cruz", "Ben Diaz"]
}

test "the owner chooses what sea time counts, and how much is enough" {
  tab = open_office()
  tab.type("On type", "25")
  expect ready(tab) == ["Ana Cruz", "Ben Diaz"]  // Ben has exactly 750 days.
  tab.type("In rank on type", "25")
  expect ready(tab) == ["Ben Diaz"]
  tab.type("In rank", "26")
  expect ready(tab).is_empty()

  tab.click("Tanker")
  tab.click("Remove: Chemical tanker")
  tab.type("Count service from", "The last 5 years")
  expect tab.texts(css("#ready li:last-child dd")) == ["25 mo", "25 mo", "25 mo"]
  expect tab.texts(css("#ready li:first-child dd")) == ["24 mo 16 d", "24 mo 11 d", "24 mo 11 d"]
}

test "only people of the vacancy's rank are considered" {
  tab = open_office()
  tab.type("Rank", "Chief Engineer")
  tab.type("In rank", "0")
  tab.type("In rank on type", "0")
  expect ready(tab) == ["Hugo Uy"] and tab.count(css(".candidate")) == 1
  tab.type("Ship type", "Gas carrier")
  expect ready(tab).is_empty()
}

test "a half-filled request shows what's missing, and no shortlist" {
  (field, text, problem) = each(
    ("Joining date", "", Problem.no_joining),
    ("Joining date", "2100-01-01", Problem.no_joining),
    ("Joining date", "2027-02-28", Problem.joining_passed),
    ("In rank", "", Problem.no_minimum),
    ("On type", "-1", Problem.no_minimum),
    ("In rank on type", "1.5", Problem.no_minimum),
  )

  tab = open_office()
  tab.type(field, text)
  expect tab.is_visible(problem.message) and tab.count(css(".candidate")) == 0
  tab.click("Tanker")
  expect ready(tab) == ["Ana Cruz", "Ben Diaz"]
}
