// A small directory for page tests, whose answers can be worked out by hand. Today is March 1,
// 2027, and the page opens on a tanker that's joined on March 22 and needs papers through March 22,
// 2028.
//
// Stet gives each run of a test 30 seconds. The tests that take 10 seconds or more on a busy
// machine begin with `set_time_limit(120s)`, so that they also pass on a slower one.
import json
import test_tabs { BrowserTab, css, open_blank_tab, open_tab, role, wait }
import ./readings { BerthsColumn, berth_cells }
import ./rules/examples { day, engineer, service, today }
import ./rules/saved { Saved }
import ./rules/seafarer { Seafarer }

// 731 days as a tanker's second engineer, which is enough for the request that the page opens on.
pub const two_years = service("2023-01-01", "2024-12-31", id: 1)

pub fn small_crew() -> List<Seafarer> {
  var gil = engineer("Gil Yap", [service("2025-01-01", "2025-12-31", id: 1)], id: 7)
  _ = gil.papers.swap_remove(:us_visa)

  [
    engineer(
      "Ana Cruz",
      services: [
        service("2021-01-01", "2021-01-31", rank: :third_engineer, vessel: "MT First", id: 1),
        service("2022-01-01", "2022-01-10", vessel_type: :bulk_carrier, vessel: "MV Second", id: 2),
        service("2023-01-01", "2024-12-31", vessel: "MT Third", id: 3),
        service(
          "2024-12-01",
          "2025-01-05",
          vessel_type: :chemical_tanker,
          vessel: "MT Fourth",
          id: 4,
        ),
      ],
      id: 1,
    ),
    engineer(
      "Ben Diaz",
      [two_years, service("2027-02-01", "2027-02-19", leave_days: 30, id: 2)],
      id: 2,
    ),
    engineer("Cy Lim", [two_years], [(:medical, "2028-03-21")], id: 3),
    engineer("Dan Ong", [two_years], [(:us_visa, "2027-02-10")], id: 4),
    engineer(
      "Eli Sy",
      [two_years, service("2027-02-01", "2027-02-20", leave_days: 30, id: 2)],
      id: 5,
    ),
    engineer(
      "Fe Tan",
      [two_years, service("2027-02-20", "2027-04-30", leave_days: 10, id: 2)],
      [(:passport, "2028-04-01")],
      id: 6,
    ),
    gil,
    Seafarer { ..engineer("Hugo Uy", [two_years], id: 8), rank: :chief_engineer },
  ]
}

// The four people of the cases for berths. Ana and Ben are ready for the tanker.
pub fn four_engineers() -> List<Seafarer> {
  [
    engineer("Ana", [two_years], id: 1),
    engineer("Ben", [two_years, service("2027-02-01", "2027-02-19", leave_days: 30, id: 2)], id: 2),
    engineer("Cy", [two_years], [(:medical, "2027-06-01")], id: 3),
    engineer("Dan", [two_years], [(:us_visa, "2027-02-10")], id: 4),
  ]
}

pub fn open_office(crew: List<Seafarer> = small_crew()) -> BrowserTab {
  tab = open_blank_tab()
  tab.visit("/")
  store_crew(tab, crew)
  tab
}

// Saves a directory with these people and no berths, as another tab would.
pub fn store_crew(tab: BrowserTab, crew: List<Seafarer>, is_heard: Bool = true) {
  store_text(tab, json.encode(Saved { crew }), is_heard: is_heard)
}

pub fn store_text(tab: BrowserTab, text: Str, is_heard: Bool = true) {
  tab.store(:local, "directory", text, is_heard: is_heard)
}

pub fn saved_crew(tab: BrowserTab) -> List<Seafarer> { saved_directory(tab).crew }

pub fn saved_directory(tab: BrowserTab) -> Saved { json.decode<Saved>(saved_text(tab)) }

pub fn saved_text(tab: BrowserTab) -> Text {
  tab.stored(:local, "directory") else panic("nothing is saved")
}

pub fn open_records(tab: BrowserTab, name: Str) {
  tab.click(name)
  tab.click(role(:tab, "Service records"))
}

pub fn open_documents(tab: BrowserTab, name: Str) {
  tab.click(name)
  tab.click(role(:tab, "Documents"))
}

pub fn enter_request(tab: BrowserTab, ship: Str, joining: Str) {
  tab.click(role(:tab, "Shortlist"))
  tab.type("Ship", ship)
  tab.type("Joining date", joining)
}

pub fn keep_berth(tab: BrowserTab, ship: Str = "MT Luzon Star", joining: Str = "2027-03-22") {
  enter_request(tab, ship, joining)
  tab.click("Keep this berth")
}

pub fn luzon_with(name: Str, crew: List<Seafarer> = four_engineers()) -> BrowserTab {
  tab = open_office(crew)
  keep_berth(tab)
  tab.click("Book {name}")
  tab
}

// What the buttons call the tanker's berth.
pub const luzon = "Second Engineer for MT Luzon Star, joining Mar 22, 2027"

pub const berths_tab = ".masthead [role=tab]:nth-child(2)"

// Goes to the list of berths, and reads one of its columns.
pub fn listed(tab: BrowserTab, column: BerthsColumn) -> List<Text> {
  tab.click(css(berths_tab))
  berth_cells(tab, column)
}

pub fn open_berth(tab: BrowserTab, ship: Str) {
  tab.click(css(berths_tab))
  tab.click(css("#berths .ship", text: ship))
}

// What its button is called, while Ana has the tanker's berth.
pub const move_luzon = "Move the date for Ana on MT Luzon Star"

pub fn move_date(tab: BrowserTab, joining: Str, button: Str = move_luzon) {
  tab.press_in(button, "enter")
  tab.type("New joining date", joining)
  tab.press_in("Move", "enter")
}

// Sets the slider, while the columns begin on March 1, 2027.
pub fn choose_column(tab: BrowserTab, date: Str) {
  tab.type("Move the joining date", "{day(date) - today}")
}

// Moves on by whole days with the page shut, since an open one wakes each minute.
pub fn days_later(tab: BrowserTab, count: Int) -> BrowserTab {
  tab.close()
  wait(24h * count)
  open_tab("/")
}
