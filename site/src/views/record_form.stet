// Adds a service record, or corrects one.
import widgets/dialog { AlertDialog }
import ../rules/seafarer { Seafarer }
import ../rules/service_draft { Mistake, ServiceDraft }
import ../state/directory
import ./choices { RankSelect, VesselTypeSelect }
import ./filing

// The record is a new one if the seafarer has none with this id.
pub view RecordForm(seafarer: Seafarer, id: Int, on.close) {
  live filed = seafarer.service(id)
  live title = if @filed is none { "New service record" } else { "Service record" }
  var first_seen = seafarer
  var draft = @filed.map(service => ServiceDraft.of(service))
    else ServiceDraft { rank: seafarer.rank }
  var mistake: Mistake? = none

  fn save() {
    service = @draft.service(id, directory.today) catch found {
      @mistake = found
      return
    }

    @mistake = none

    if await filing.save(:service(service), @first_seen) { await on.close() }
  }

  fn remove() {
    directory.remove_service(seafarer.id, @filed else return)
    on.close()
  }

  // A stray click outside mustn't throw away a half-filled form.
  <AlertDialog aria-label={@title} on.close={on.close()}>
    <form novalidate on.submit={await save()}>
      <hgroup>
        <h2>{@title}</h2>
        <p>"For {seafarer.name}. Days that another record has are counted only once."</p>
      </hgroup>
      <div class="fields">
        <label>"Ship's name" <input autofocus maxlength="60" value={edit @draft.vessel}/></label>
        <label>"Vessel type" <VesselTypeSelect vessel_type={edit @draft.vessel_type}/></label>
        <label>"Signed on" <input type="date" value={edit @draft.signed_on}/></label>
        <label>"Signed off, or due off" <input type="date" value={edit @draft.signed_off}/></label>
        <label>"Rank held" <RankSelect rank={edit @draft.rank}/></label>
        <label>
          "Days of leave promised"
          <input type="number" min="0" max="365" value={edit @draft.leave_days}/>
        </label>
      </div>
      if @mistake is some(found) { <p class="danger" role="alert">{found.message}</p> }
      <footer>
        if @filed is not none {
          <button type="button" class="ghost danger apart" on.click={remove()}>"Remove"</button>
        }
        <button type="button" on.click={on.close()}>"Cancel"</button>
        <button class="primary">"Save"</button>
      </footer>
    </form>
  </AlertDialog>
}
