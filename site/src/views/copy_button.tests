import test_tabs { css }
import ../office { enter_request, four_engineers, keep_berth, open_office, small_crew }

with test_tabs

test "the copy has those who are ready, and then those who need a renewal" {
  tab = open_office(small_crew().filter(it => it.id is 1 | 4 | 6 | 7))
  tab.click("Copy the shortlist")
  expect tab.copied() == """
    Second Engineer for MT Luzon Star, as of Mar 1, 2027
    Joins Mar 22, 2027 for 9 months. Papers must last through Mar 22, 2028.

    Ready to join
    1. Ana Cruz, from Mar 1, 2027 (21 days to spare)
       In rank: 24 mo 26 d. On type: 25 mo 17 d. In rank on type: 24 mo 16 d.
       First to expire: Passport, on Jan 1, 2031.

    Ready after a renewal
    1. Dan Ong, from Apr 15, 2027 (24 days late)
       In rank: 24 mo 11 d. On type: 24 mo 11 d. In rank on type: 24 mo 11 d.
       US crew visa expired Feb 10, 2027, and can be renewed by Apr 15.
    """
}

test "an empty shortlist can't be copied" {
  expect open_office([]).is_disabled("Copy the shortlist")
}

test "a shortlist with just one group is copied too, with its people numbered" {
  (ids, expected) = each(
    (
      [1, 2],
      [
        "Ready to join",
        "1. Ana Cruz, from Mar 1, 2027 (21 days to spare)",
        "2. Ben Diaz, from Mar 22, 2027 (just in time)",
      ],
    ),
    (
      [3, 4],
      [
        "Ready after a renewal",
        "1. Cy Lim, from Mar 4, 2027 (18 days to spare)",
        "2. Dan Ong, from Apr 15, 2027 (24 days late)",
      ],
    ),
  )

  tab = open_office(small_crew().filter(it => ids.has(it.id)))
  tab.click("Copy the shortlist")
  letter = tab.copied() else panic("nothing was copied")
  expect letter.lines()[3..].filter(line => not line.starts_with(" ")) == expected
}

test "the copy gives the dates of a booking for another berth, and only the page names its ship" {
  (name, group) = each(("Ana", "#ready"), ("Cy", "#after-renewal"))
  tab = open_office(four_engineers())
  keep_berth(tab, "MT Visayas", "2027-08-22")
  tab.click("Book {name}")
  enter_request(tab, "MT Luzon Star", "2027-03-22")
  tab.type("Contract", "3 months")
  dates = "Aug 22, 2027 to May 22, 2028, with leave through Jul 21, 2028."
  for is_kept in [false, true] {
    if is_kept { tab.click("Keep this berth") }
    expect tab.texts(css("{group} .story p"))[0] == "Booked for MT Visayas, {dates}"
    tab.click("Copy the shortlist")
    letter = tab.copied() else panic("nothing was copied")
    expect letter.lines().filter(line => line.contains("Booked"))
      == ["   Booked elsewhere, {dates}"]
    expect not letter.contains("Visayas")
  }
}
