// What can be done to a berth, from its shortlist or from the list.
import widgets/toasts
import ../rules/berths { Berth, Refusal }
import ../state/directory
import ../state/opened
import ./wording

// Each button goes once it has done its job, so the focus then moves to the screen's heading.
pub view BerthButtons(berth: Berth) {
  live name = wording.berth(berth.vacancy)

  <button class="small" aria-label="Remove {@name}" on.click={remove(berth)}>"Remove"</button>
}

action remove(berth: Berth) {
  overlap if running

  directory.remove_berth(berth) catch refusal { return show_refusal(refusal) }
  Window.focus(opened.heading_id)
  if await toasts.show_with_button("The berth on {berth.vacancy.ship.trim()} was removed.", "Undo") {
    directory.put_back_berth(berth)
  }
}

pub fn show_refusal(refusal: Refusal) {
  reason: Text = match refusal {
    :no_ship => "A berth has to name its ship. Enter the ship's name in the request."
    :gone => "Another tab has removed that berth, or signed someone on for it."
    :changed => "Another tab has updated that berth. Look at it again first."
    :taken(id) => "Another tab has booked {directory.newest(id).name} for that berth."
    :not_booked => "Another tab has released that booking."
    :cannot_join(seafarer) => "{seafarer.name} can't be booked."
  }

  toasts.show(reason, kind: :error, duration: 15s)
}
