// Changes someone's present rank.
import widgets/dialog { AlertDialog }
import ../rules/seafarer { Seafarer }
import ../state/directory
import ./choices { RankSelect }
import ./replace_question { may_replace }

pub view RankForm(seafarer: Seafarer, on.close) {
  var opened_on = seafarer.rank
  var rank = seafarer.rank

  fn save() {
    var seen = @opened_on
    while directory.file_rank(seafarer.id, @rank, seen) is not none {
      seen = directory.newest(seafarer.id).rank
      if not await may_replace(Text(seen.label)) { return }
    }

    await on.close()
  }

  <AlertDialog aria-label="Change rank" on.close={on.close()}>
    <form on.submit={await save()}>
      <hgroup>
        <h2>"Change rank"</h2>
        <p>"For {seafarer.name}. Their service records and documents stay as they are."</p>
      </hgroup>
      <label>"Present rank" <RankSelect rank={edit @rank}/></label>
      <footer>
        <button type="button" on.click={on.close()}>"Cancel"</button>
        <button class="primary">"Save"</button>
      </footer>
    </form>
  </AlertDialog>
}
