// Tells the officer why something couldn't be done to a berth.
import widgets/toasts
import ../rules/berths { Refusal }
import ../rules/vacancy { Vacancy }
import ../state/directory
import ../state/heading
import ./wording

// The tab has caught up with the others by now, so the button that was pressed may be gone.
pub fn show_refusal(refusal: Refusal, vacancy: Vacancy) {
  toasts.show(reason(refusal, vacancy), kind: :error, duration: 15s)
  if refusal is not :no_ship { heading.focus() }
}

pub fn reason(refusal: Refusal, vacancy: Vacancy) -> Text {
  ship = vacancy.ship.trim()
  match refusal {
    :no_ship => "A berth has to name its ship. Enter the ship's name in the request."
    :gone => "Another tab has removed the berth on {ship}, or signed someone on for it."
    :changed => "Another tab has updated the berth on {ship}. Look at it again first."
    :moved(joining) => "Another tab has moved the berth on {ship} to {wording.date(joining)}."
    :taken(id) => "Another tab has booked {directory.newest(id).name} for {ship}."
    :not_booked => "Another tab has released the booking for {ship}."
    :clashes(other) => "The contract or its leave would overlap another booking. {wording.booked_for(other, :officer)}"
    :not_begun => "Nobody can sign on before the joining date."
    :ends_past_2099 => "A service record can't end after 2099."
    :cannot_join(seafarer) => {
      obstacles = wording.obstacles(seafarer, vacancy, directory.today)
      "{seafarer.name} can't be booked for {ship}. {obstacles.join(" ")}"
    }
  }
}
