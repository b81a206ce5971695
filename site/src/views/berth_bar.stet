// What the request has to do with a berth, under the shortlist's heading.
import icons { Icon }
import widgets/toasts
import ../rules/berths { Refusal, Unconfirmed, Update }
import ../rules/relation { Relation }
import ../rules/vacancy { Vacancy }
import ../state/directory
import ../state/heading
import ../state/tab_request
import ./berth_buttons { BerthButtons }
import ./refusals { show_refusal }
import ./status_note { StatusNote }
import ./update_question { UpdateQuestion }
import ./wording

// `vacancy` is none while the request isn't complete.
pub view BerthBar(vacancy: Vacancy?, relation: Relation) {
  // It's kept as it was asked, so that whatever another tab does meanwhile is noticed.
  var questioned: Update? = none

  fn keep(complete: Vacancy) {
    id = directory.keep_berth(complete) catch refusal { return show_refusal(refusal, complete) }
    toasts.show("The berth is kept.", kind: :success)
    tab_request.kept_as(id)
  }

  fn save(update: Update, is_confirmed: Bool) {
    directory.update_berth(update, is_confirmed) catch failure {
      match failure {
        Unconfirmed(_) => @questioned = update
        Refusal(refusal) => show_refusal(refusal, update.seen.vacancy)
      }

      return
    }

    toasts.show("The berth is updated.", kind: :success)
    heading.focus()
  }

  <section class="berth-bar" aria-label="Berth">
    <div class="about">
      match relation {
        :no_berth => <p>"Keep this request as a berth, to book someone for it."</p>
        :own(berth) => {
          <p>
            if berth.seafarer_id is some(id) {
              <b>{directory.newest(id).name}</b> " has this berth."
            } else {
              "This berth is kept, and nobody has it yet."
            }
          </p>
          <StatusNote berth={berth}/>
        }
        :left(berth) => <p>
          "This request differs from the berth that you opened: {wording.berth_name(berth)}."
          if berth.seafarer_id is not none { " That's booked, so it can't be updated." }
        </p>
      }
    </div>
    <div class="row">
      match relation {
        :no_berth => {}
        :own(berth) => <BerthButtons berth={berth}/>
        :left(seen) => {
          if seen.seafarer_id is none and vacancy is some(complete) {
            update = Update { seen, vacancy: complete, last_own: tab_request.last_own }
            <button class="small" on.click={save(update, is_confirmed: false)}>
              "Update the berth"
            </button>
          }
          <button class="small" on.click={tab_request.open_berth(seen)}>"Back to the berth"</button>
        }
      }
      if vacancy is some(complete) {
        // A double click mustn't keep two.
        <button class="small" on.click={if event.click_count < 2 { keep(complete) }}>
          <Icon name={icons.bookmark_plus}/>
          if relation is :own(_) { "Keep another like it" } else { "Keep this berth" }
        </button>
      }
    </div>
  </section>
  if @questioned is some(update) {
    <UpdateQuestion
      update={update}
      on.accept={
        @questioned = none
        save(update, is_confirmed: true)
      }
      on.close={
        @questioned = none

        // If another tab has been there meanwhile, the button that asked may be gone.
        if relation.opened_berth() != update.seen { heading.focus() }
      }
    />
  }
}
