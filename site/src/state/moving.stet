// Which berth's date is being moved, and where the focus goes afterward.
import ../rules/berth { Berth }
import ./heading

// It's kept as it was when the move began, so that whatever another tab does meanwhile is noticed.
pub var berth: Berth? = none

pub fn button_id(berth_id: Int) -> HtmlName { "move-{berth_id}" }

pub fn begin(seen: Berth) { @berth = seen }

// The browser can't give the focus back to a button that has been drawn afresh, as an overdue
// berth's is. Or it may have gone altogether, such as to another page of the list.
pub action end() {
  restart if running

  seen = @berth.take() else return
  button = button_id(seen.id)
  await next_draw()
  Window.focus(if Window.find("#{button}", "id").is_empty() { heading.id } else { button })
}
