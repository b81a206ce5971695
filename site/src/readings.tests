// What the page shows, for page tests to read back. Reading presses nothing.
import test_tabs { BrowserTab, css }

// The tables' columns, from left to right.
pub type BerthsColumn = ship | rank | contract | person | status
pub type RecordsColumn = ship | rank | signed_on | signed_off | leave | days_counted

pub type RosterColumn =
  | person
  | rank
  | mostly_on
  | status
  | free_from
  | in_rank
  | all_sea_time
  | first_expiry

pub fn berth_cells(tab: BrowserTab, column: BerthsColumn) -> List<Text> {
  tab.texts(css("#berths tbody tr:has(.ship) td:nth-child({Int(column) + 1})"))
}

pub fn record_cells(tab: BrowserTab, column: RecordsColumn) -> List<Text> {
  tab.texts(css("#records td:nth-child({Int(column) + 1})"))
}

pub fn roster_cells(tab: BrowserTab, column: RosterColumn) -> List<Text> {
  tab.texts(css(".roster tbody td:nth-child({Int(column) + 1})"))
}

// The names in each of the shortlist's groups.
pub fn ready(tab: BrowserTab) -> List<Text> { tab.texts(css("#ready h3")) }

pub fn after_renewal(tab: BrowserTab) -> List<Text> { tab.texts(css("#after-renewal h3")) }

pub fn away(tab: BrowserTab) -> List<Text> { tab.texts(css("#away h3")) }

// Those whose row has a "Book".
pub fn offered(tab: BrowserTab) -> List<Text> { tab.texts(css(".candidate:has(.pick button) h3")) }

pub fn marked_booked(tab: BrowserTab) -> List<Text> { tab.texts(css(".candidate:has(.booked) h3")) }

// The joining date, the contract's end and the margin's end.
pub fn key_dates(tab: BrowserTab) -> List<Text> { tab.texts(css(".key-dates dd")) }

pub fn joins(tab: BrowserTab) -> Text { key_dates(tab)[0] }

// The line above the columns.
pub fn columns_line(tab: BrowserTab) -> Text {
  [line] = tab.texts(css(".outlook p")) else panic("there isn't just one line")
  line
}

pub fn request_differs(tab: BrowserTab) -> Bool {
  tab.has_text(css(".berth-bar"), "This request differs")
}

// Each berth's status that's showing, with its reasons.
pub fn statuses(tab: BrowserTab) -> List<Text> { tab.texts(css(".status-note")) }

// The number on the Berths tab, which isn't drawn if it's 0.
pub fn troubled_count(tab: BrowserTab) -> List<Text> { tab.texts(css(".masthead .troubled")) }

// How the open file's person stands. It's empty if the file has no verdict.
pub fn verdict(tab: BrowserTab) -> List<Text> { tab.texts(css(".verdict > p")) }

// Just the words that begin the verdict, such as "Ready to join."
pub fn verdict_label(tab: BrowserTab) -> List<Text> { tab.texts(css(".verdict strong")) }

// The sea time in the verdict: in rank, on type, and in rank on type.
pub fn gauges(tab: BrowserTab) -> List<Text> { tab.texts(css(".gauge b")) }
