// Records a renewal, or corrects a document's date.
import time
import widgets/dialog { AlertDialog }
import ../rules/calendar { date_of, recorded_day }
import ../rules/renewals { new_expiry }
import ../rules/seafarer { Seafarer }
import ../rules/trade { Paper }
import ../state/directory
import ./filing
import ./wording

pub view DocumentForm(seafarer: Seafarer, paper: Paper, on.close) {
  var first_seen = seafarer
  var expires: time.Date? = seafarer.papers.get(paper).map(day => date_of(day))
  var is_refused = false

  fn save() {
    @is_refused = true
    date = @expires else return
    day = recorded_day(date) else return
    @is_refused = false

    if await filing.save(:paper(paper, day), @first_seen) { await on.close() }
  }

  fn remove() {
    directory.remove_paper(seafarer.id, paper)
    on.close()
  }

  // A stray click outside mustn't throw away the date.
  <AlertDialog aria-label={paper.label} on.close={on.close()}>
    <form novalidate on.submit={await save()}>
      <hgroup>
        <h2>{paper.label}</h2>
        <p>"For {seafarer.name}. Allow {wording.days(paper.renewal_days)} ashore for a renewal."</p>
      </hgroup>
      <label>"Valid through" <input type="date" autofocus value={edit @expires}/></label>
      <div class="row">
        <button
          type="button"
          class="small"
          on.click={@expires = date_of(new_expiry(paper, directory.today))}
        >
          "Issued today"
        </button>
      </div>
      if @is_refused {
        <p class="danger" role="alert">"Enter a date from 1900 to 2099."</p>
      }
      <footer>
        if seafarer.papers.has(paper) {
          <button type="button" class="ghost danger apart" on.click={remove()}>"Remove"</button>
        }
        <button type="button" on.click={on.close()}>"Cancel"</button>
        <button class="primary">"Save"</button>
      </footer>
    </form>
  </AlertDialog>
}
