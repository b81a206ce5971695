// What the request has to do with a berth, under the shortlist's heading.
import icons { Icon }
import widgets/toasts
import ../rules/vacancy { Vacancy }
import ../state/directory
import ./berth_buttons { show_refusal }

// `vacancy` is none while the request isn't complete.
pub view BerthBar(vacancy: Vacancy?, on.keep: Int) {
  fn keep(complete: Vacancy) {
    id = directory.keep_berth(complete) catch refusal { return show_refusal(refusal) }
    toasts.show("The berth is kept.", kind: :success)
    on.keep(id)
  }

  <section class="berth-bar" aria-label="Berth">
    <div class="about">
      <p>"Keep this request as a berth, to book someone for it."</p>
    </div>
    <div class="row">
      if vacancy is some(complete) {
        // A double click mustn't keep two.
        <button on.click={if event.click_count < 2 { keep(complete) }}>
          <Icon name={icons.bookmark_plus}/>"Keep this berth"
        </button>
      }
    </div>
  </section>
}
