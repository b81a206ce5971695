// What can be done to a berth, from its shortlist or from the list. Most buttons go once they have
// done their job, so the focus then moves to the person's name or the screen's heading.
import widgets/toasts
import ../rules/berth { Berth }
import ../rules/seafarer { Seafarer }
import ../state/directory
import ../state/heading
import ../state/moving
import ../state/open_file
import ./refusals { show_refusal }
import ./wording

pub view BookButton(berth: Berth, seafarer: Seafarer) {
  fn book() {
    (id, name) = (seafarer.id, copy seafarer.name)
    directory.book(berth, id) catch refusal { return show_refusal(refusal, berth.vacancy) }
    toasts.show("{name} is booked.", kind: :success)
    Window.focus(open_file.name_id(id))
  }

  <button class="small primary" aria-label="Book {seafarer.name}" on.click={book()}>"Book"</button>
}

pub view BerthButtons(berth: Berth) {
  if berth.seafarer_id is some(id) {
    (name, ship) = (directory.newest(id).name, berth.vacancy.ship.trim())
    if berth.can_sign_on(directory.today) {
      <button
        class="small primary"
        aria-label="Sign on {name} for {ship}"
        on.click={sign_on(berth)}
      >
        "Sign on"
      </button>
    }
    <button
      id={moving.button_id(berth.id)}
      class="small"
      aria-label="Move the date for {name} on {ship}"
      aria-haspopup="dialog"
      on.click={moving.begin(berth)}
    >
      "Move the date"
    </button>
    <button class="small" aria-label="Release {name} from {ship}" on.click={release(berth)}>
      "Release"
    </button>
  } else {
    name = wording.berth_name(berth)
    <button class="small" aria-label="Remove {name}" on.click={remove(berth)}>"Remove"</button>
  }
}

fn sign_on(berth: Berth) {
  directory.sign_on(berth) catch refusal { return show_refusal(refusal, berth.vacancy) }
  toasts.show("Signed on. The contract is now a service record.", kind: :success)
  heading.focus()
}

fn release(berth: Berth) {
  directory.release(berth) catch refusal { return show_refusal(refusal, berth.vacancy) }
  toasts.show("The booking is released.", kind: :success)
  heading.focus()
}

action remove(berth: Berth) {
  overlap if running

  directory.remove_berth(berth) catch refusal { return show_refusal(refusal, berth.vacancy) }
  heading.focus()
  if await toasts.show_with_button("The berth was removed.", "Undo") {
    directory.put_back_berth(berth)
  }
}
