// Asks for a booked berth's new joining date.
import time
import widgets/dialog { AlertDialog }
import widgets/toasts
import ../rules/berth { Berth }
import ../rules/calendar { RecordedDay, date_of }
import ../rules/request { joining_day }
import ../state/directory
import ./refusals { reason, show_refusal }
import ./wording

// `seen` is the berth as it was when the move began.
pub view MoveForm(seen: Berth, on.move: RecordedDay, on.close) {
  var entered: time.Date? = date_of(seen.vacancy.joining)
  var complaint: Text? = none

  fn move() {
    joining = joining_day(@entered, directory.today) catch problem {
      @complaint = problem.message
      return
    }

    directory.move_berth(seen, joining) catch refusal {
      // Another date would mend a clash, but not what another tab has done.
      if refusal is :clashes(_) {
        @complaint = reason(refusal, seen.vacancy)
      } else {
        show_refusal(refusal, seen.vacancy)
        on.close()
      }

      return
    }

    toasts.show("The joining date is now {wording.date(joining)}.", kind: :success)
    on.move(joining)
    on.close()
  }

  <AlertDialog aria-label="Move the date" on.close={on.close()}>
    <form novalidate on.submit={move()}>
      <hgroup>
        <h2>"Move the date"</h2>
        <p>"{wording.berth_name(seen)}. The booking moves with it."</p>
      </hgroup>
      <label>
        "New joining date"
        <input
          type="date"
          min="{date_of(directory.today)}"
          max="2099-12-31"
          autofocus
          value={edit @entered}
        />
      </label>
      if @complaint is some(complaint) { <p class="danger" role="alert">{complaint}</p> }
      <footer>
        <button type="button" on.click={on.close()}>"Cancel"</button>
        <button class="primary">"Move"</button>
      </footer>
    </form>
  </AlertDialog>
}
