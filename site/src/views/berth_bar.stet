// What the request has to do with a berth, under the shortlist's heading.
import icons { Icon }
import widgets/toasts
import ../rules/berth { Berth }
import ../rules/berths { Refusal, Unconfirmed, Update }
import ../rules/vacancy { Vacancy }
import ../state/directory
import ../state/heading
import ./berth_buttons { BerthButtons }
import ./refusals { show_refusal }
import ./status_note { StatusNote }
import ./update_question { UpdateQuestion }
import ./wording

// `vacancy` is none while the request isn't complete. `berth` is the one that was opened, and
// `is_own` is whether the request is still just that berth's. `last_own` is as in Update.
pub view BerthBar(
  vacancy: Vacancy?,
  berth: Berth?,
  is_own: Bool,
  last_own: Vacancy?,
  on.keep: Int,
  on.open: Berth,
) {
  // It's kept as it was asked, so that whatever another tab does meanwhile is noticed.
  var questioned: Update? = none

  fn keep(complete: Vacancy) {
    id = directory.keep_berth(complete) catch refusal { return show_refusal(refusal, complete) }
    toasts.show("The berth is kept.", kind: :success)
    on.keep(id)
  }

  fn save(update: Update, is_confirmed: Bool) {
    directory.update_berth(update, is_confirmed) catch failure {
      match failure {
        Unconfirmed(_) => @questioned = update
        Refusal(refusal) => show_refusal(refusal, update.seen.vacancy)
      }

      return
    }

    toasts.show("The berth is updated.", kind: :success)
    heading.focus()
  }

  <section class="berth-bar" aria-label="Berth">
    <div class="about">
      match berth {
        none => <p>"Keep this request as a berth, to book someone for it."</p>
        some(own) if is_own => {
          <p>
            if own.seafarer_id is some(id) {
              <b>{directory.newest(id).name}</b> " has this berth."
            } else {
              "This berth is kept, and nobody has it yet."
            }
          </p>
          <StatusNote berth={own}/>
        }
        some(left) => <p>
          "This request differs from the berth that you opened: {wording.berth_name(left)}."
          if left.seafarer_id is not none { " That's booked, so it can't be updated." }
        </p>
      }
    </div>
    <div class="row">
      if berth is some(seen) {
        if is_own {
          <BerthButtons berth={seen}/>
        } else {
          if seen.seafarer_id is none and vacancy is some(complete) {
            <button
              class="small"
              on.click={save(Update { seen, vacancy: complete, last_own }, is_confirmed: false)}
            >
              "Update the berth"
            </button>
          }
          <button class="small" on.click={on.open(seen)}>"Back to the berth"</button>
        }
      }
      if vacancy is some(complete) {
        // A double click mustn't keep two.
        <button class="small" on.click={if event.click_count < 2 { keep(complete) }}>
          <Icon name={icons.bookmark_plus}/>
          if is_own { "Keep another like it" } else { "Keep this berth" }
        </button>
      }
    </div>
  </section>
  if @questioned is some(update) {
    <UpdateQuestion
      update={update}
      on.accept={
        @questioned = none
        save(update, is_confirmed: true)
      }
      on.close={
        @questioned = none

        // If another tab has been there meanwhile, the button that asked may be gone.
        if berth != update.seen { heading.focus() }
      }
    />
  }
}
