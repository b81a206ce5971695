// What can be done to a berth, from its shortlist or from the list.
import widgets/toasts
import ../rules/berths { Refusal }
import ../state/directory

pub fn show_refusal(refusal: Refusal) {
  reason: Text = match refusal {
    :no_ship => "A berth has to name its ship. Enter the ship's name in the request."
    :gone => "Another tab has removed that berth, or signed someone on for it."
    :changed => "Another tab has updated that berth. Look at it again first."
    :taken(id) => "Another tab has booked {directory.newest(id).name} for that berth."
    :not_booked => "Another tab has released that booking."
  }

  toasts.show(reason, kind: :error, duration: 15s)
}
