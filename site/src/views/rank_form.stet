// Changes someone's present rank.
import widgets/dialog { AlertDialog }
import ../rules/seafarer { Seafarer }
import ./choices { RankSelect }
import ./filing

pub view RankForm(seafarer: Seafarer, on.close) {
  var first_seen = seafarer
  var rank = seafarer.rank

  fn save() {
    if await filing.save(:rank(@rank), @first_seen) { await on.close() }
  }

  <AlertDialog aria-label="Change rank" on.close={on.close()}>
    <form on.submit={await save()}>
      <hgroup>
        <h2>"Change rank"</h2>
        <p>"For {seafarer.name}. Their service records and documents stay as they are."</p>
      </hgroup>
      <label>"Present rank" <RankSelect rank={edit @rank}/></label>
      <footer>
        <button type="button" on.click={on.close()}>"Cancel"</button>
        <button class="primary">"Save"</button>
      </footer>
    </form>
  </AlertDialog>
}
