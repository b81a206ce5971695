// Whose file is open over the page, and where the focus goes when it closes.
import ../rules/vacancy { Vacancy }
import ./directory
import ./heading
import ./tab_request

// In the list of berths, someone's name is there once for each berth that they have.
pub fn name_id(seafarer_id: Int, berth_id: Int? = none) -> HtmlName {
  if berth_id is some(row) { "name-{seafarer_id}-{row}" } else { "name-{seafarer_id}" }
}

var id: Int? = none

// The berth from whose row in the list the file was opened.
var from_berth_id: Int? = none

pub live seafarer = directory.crew.first_where(it => it.id == @id)

live from_berth = directory.berths.with_id(@from_berth_id)

// What the file is measured against. From a berth's row it's that berth, until its day has passed,
// and from anywhere else it's the tab's request.
pub live vacancy: Vacancy? = match @from_berth {
  some(berth) => if berth.vacancy.joining < directory.today { none } else { berth.vacancy }
  none => tab_request.vacancy
}

// The berth that the file's vacancy belongs to, if there is one.
pub live own_berth = if @from_berth is none {
  tab_request.relation.own_berth()
} else {
  @from_berth
}

pub fn open(seafarer_id: Int, berth_id: Int?) { (@id, @from_berth_id) = (seafarer_id, berth_id) }

// The browser would give the focus back to the element that opened the file, but that's gone if the
// person has changed groups. A name inside a folded group is on the page, yet can't take the focus.
pub fn close() {
  name = name_id(@id.take() else return, berth_id: @from_berth_id)
  is_showing = not Window.find("#{name}:not(details:not([open]) *)", "id").is_empty()
  Window.focus(if is_showing { name } else { heading.id })
}
