// Whose file is open over the page, and where the focus goes when it closes.
import ./directory

// The heading of the shortlist or the directory, whichever is on the screen.
pub const heading_id: HtmlName = "screen-heading"

pub fn name_id(seafarer_id: Int) -> HtmlName { "name-{seafarer_id}" }

var id: Int? = none

pub live seafarer = directory.crew.first_where(it => it.id == @id)

pub fn open(seafarer_id: Int) { @id = seafarer_id }

// The browser would give the focus back to the element that opened the file, but that's gone if the
// person has changed groups. A name inside a folded group is on the page, yet can't take the focus.
pub fn close() {
  name = name_id(@id.take() else return)
  is_showing = not Window.find("#{name}:not(details:not([open]) *)", "id").is_empty()
  Window.focus(if is_showing { name } else { heading_id })
}
