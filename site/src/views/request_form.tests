import test_tabs { BrowserTab, css, role }
import ../office { open_office, two_years }
import ../readings { after_renewal }
import ../rules/examples { engineer, service }
import ../rules/seafarer { Seafarer }
import ../rules/trade { Rank }

with test_tabs

// Ana has 1 day on oil tankers, 2 on chemical tankers, 4 on gas carriers, and so on up to 32.
fn open_with_every_type() -> BrowserTab {
  tab = open_office([
    engineer("Ana", [
      service("2026-01-01", "2026-01-01", vessel_type: :oil_tanker, id: 1),
      service("2026-02-01", "2026-02-02", vessel_type: :chemical_tanker, id: 2),
      service("2026-03-01", "2026-03-04", vessel_type: :gas_carrier, id: 3),
      service("2026-04-01", "2026-04-08", vessel_type: :bulk_carrier, id: 4),
      service("2026-05-01", "2026-05-16", vessel_type: :container_ship, id: 5),
      service("2026-06-01", "2026-07-02", vessel_type: :car_carrier, id: 6),
    ]),
  ])

  for minimum in ["In rank", "On type", "In rank on type"] { tab.type(minimum, "0") }
  tab.click("Remove: Chemical tanker")
  tab
}

test "each rank can be asked for, and finds its own people" {
  ranks = [
    (Rank.master, "Master"),
    (Rank.chief_officer, "Chief Officer"),
    (Rank.second_officer, "Second Officer"),
    (Rank.third_officer, "Third Officer"),
    (Rank.chief_engineer, "Chief Engineer"),
    (Rank.second_engineer, "Second Engineer"),
    (Rank.third_engineer, "Third Engineer"),
    (Rank.fourth_engineer, "Fourth Engineer"),
    (Rank.bosun, "Bosun"),
    (Rank.able_seafarer, "Able Seafarer"),
  ]

  tab = open_office(ranks.map(((rank, label)) => Seafarer {
    ..engineer("The {label}", [service("2023-01-01", "2024-12-31", rank: rank)], id: Int(rank)),
    rank,
  }))

  for (_, label) in ranks {
    tab.type("Rank", label)
    expect tab.texts(css(".candidate h3")) == ["The {label}"]
  }
}

test "each document can be required, and then has to last" {
  papers = [
    (Paper.passport, "Passport"),
    (Paper.seamans_book, "Seaman's book"),
    (Paper.competency, "Competency"),
    (Paper.basic_training, "Basic training"),
    (Paper.medical, "Medical"),
    (Paper.oil_tanker, "Oil endorsement"),
    (Paper.chemical_tanker, "Chemical endorsement"),
    (Paper.gas_tanker, "Gas endorsement"),
    (Paper.us_visa, "US visa"),
  ]

  // Each person has one document that's a day too short, and is named after it.
  tab = open_office(
    papers.map(
      ((paper, label)) => engineer(
        "Short {label}",
        [two_years],
        [(paper, "2028-03-21")],
        id: Int(paper),
      )
    )
  )

  for (_, label) in papers {
    if tab.is_visible("Remove: {label}") { tab.click("Remove: {label}") }
  }

  var required = List<Text>()
  for (_, label) in papers {
    expect tab.count(css("#ready li")) == papers.size - required.size
    tab.type("Required", label)
    tab.click(role(:option, label))
    required.push("Short {label}")
    expect after_renewal(tab).sorted() == required.sorted()
  }
}

test "each ship type counts its own days" {
  tab = open_with_every_type()
  for (label, on_type) in [
    ("Oil tanker", "1 d"),
    ("Chemical tanker", "2 d"),
    ("Gas carrier", "4 d"),
    ("Bulk carrier", "8 d"),
    ("Container ship", "16 d"),
    ("Car carrier", "1 mo 2 d"),
  ] {
    tab.type("Ship type", label)
    expect tab.texts(css("#ready dd")) == ["2 mo 3 d", on_type, on_type]
  }
}

test "each type that the owner also accepts adds its days" {
  tab = open_with_every_type()
  for (label, on_type) in [
    ("Chemical tanker", "3 d"),
    ("Gas carrier", "7 d"),
    ("Bulk carrier", "15 d"),
    ("Container ship", "1 mo 1 d"),
    ("Car carrier", "2 mo 3 d"),
  ] {
    tab.type("Also counts as the ship's type", label)
    tab.click(css("[role=option]", text: label))
    expect tab.texts(css("#ready dd")) == ["2 mo 3 d", on_type, on_type]
  }
}

test "each look back reaches as far as its label says" {
  // Each record has 10 days, of which just one is inside the look back that cuts it.
  tab = open_office([
    engineer("Ana", [
      service("2017-02-21", "2017-03-02", id: 1),
      service("2022-02-21", "2022-03-02", id: 2),
      service("2024-02-22", "2024-03-02", id: 3),
    ]),
  ])

  for minimum in ["In rank", "On type", "In rank on type"] { tab.type(minimum, "0") }
  for (label, served) in [
    ("The whole career", "1 mo"),
    ("The last 10 years", "21 d"),
    ("The last 5 years", "11 d"),
    ("The last 3 years", "1 d"),
  ] {
    tab.type("Count service from", label)
    expect tab.texts(css("#ready dd")) == [served, served, served]
  }
}
