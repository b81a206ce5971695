// Asks before an update replaces something that the officer may not mean to lose.
import widgets/dialog { AlertDialog }
import ../rules/berths { Update }
import ./wording

pub view UpdateQuestion(update: Update, on.accept, on.close) {
  <AlertDialog
    aria-labelledby="update-title"
    aria-describedby="update-details"
    on.close={on.close()}
  >
    <h2 id="update-title">"Update this berth?"</h2>
    <div id="update-details" class="stack">
      if update.last_own is none {
        <p>"Another tab may have changed this berth since you began this request."</p>
      } else if update.is_overtaken() {
        <p>
          "This berth has been changed, most likely in another tab, since you began this request."
        </p>
      }
      <ul>
        for change in wording.changes(update.seen.vacancy, update.vacancy) {
          <li>"{change.field}: from " <b>{change.saved}</b> " to " <b>{change.entered}</b></li>
        }
      </ul>
      if update.is_another_berth() {
        <p>
          "This would replace the berth with another. To have both, go back and choose “Keep this berth”."
        </p>
      }
    </div>
    <footer>
      <button type="button" autofocus on.click={on.close()}>"Go back"</button>
      <button type="button" class="danger" on.click={on.accept()}>"Update anyway"</button>
    </footer>
  </AlertDialog>
}
