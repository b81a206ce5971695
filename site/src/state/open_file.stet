// Whose file is open over the page, and where the focus goes when it closes.
import ./directory
import ./heading

// In the list of berths, someone's name is there once for each berth that they have.
pub fn name_id(seafarer_id: Int, berth_id: Int? = none) -> HtmlName {
  if berth_id is some(row) { "name-{seafarer_id}-{row}" } else { "name-{seafarer_id}" }
}

var id: Int? = none
var from_berth_id: Int? = none

pub live seafarer = directory.crew.first_where(it => it.id == @id)

// The berth from whose row the file was opened.
pub live from_berth = directory.berths.with_id(@from_berth_id)

pub fn open(seafarer_id: Int, berth_id: Int?) { (@id, @from_berth_id) = (seafarer_id, berth_id) }

// The browser would give the focus back to the element that opened the file, but that's gone if the
// person has changed groups. A name inside a folded group is on the page, yet can't take the focus.
pub fn close() {
  name = name_id(@id.take() else return, berth_id: @from_berth_id)
  is_showing = not Window.find("#{name}:not(details:not([open]) *)", "id").is_empty()
  Window.focus(if is_showing { name } else { heading.id })
}
