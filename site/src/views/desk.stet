// The officer's desk: an owner's request, and the shortlist beside it.
import icons { Icon }
import ../state/heading
import ../state/tab_request
import ./berth_bar { BerthBar }
import ./results { Results }
import ./wording

pub view Desk() {
  // A phone has no room for both, so there the form is folded away.
  var is_unfolded = false

  <div class="desk">
    <aside class.folded={not @is_unfolded}>
      <button class="fold" aria-expanded={@is_unfolded} on.click={@is_unfolded = not @is_unfolded}>
        <Icon name={icons.sliders_horizontal}/>
        if @is_unfolded { "Hide the request" } else { "Change the request" }
      </button>
      <div class="fields">
        <tab_request.Form/>
      </div>
    </aside>
    match tab_request.reading {
      :complete(vacancy) => <Results
        vacancy={vacancy}
        relation={tab_request.relation}
        on.move={tab_request.set_joining(value)}
      >
        <BerthBar vacancy={tab_request.vacancy} relation={tab_request.relation}/>
      </Results>
      :incomplete(problem) => <div>
        <div class="empty" role="status">
          <Icon name={icons.clipboard_pen}/>
          // A berth's own request was complete when it was kept, so its date must have passed.
          if tab_request.relation is :own(overdue) {
            <h1 id={heading.id} tabindex="-1">{wording.berth_name(overdue)}</h1>
            <p>"The joining date has passed, so there's no shortlist."</p>
          } else {
            <h1 id={heading.id} tabindex="-1">"The request isn't complete"</h1>
            <p>{problem.message}</p>
          }
        </div>
        if tab_request.relation is not :no_berth {
          <BerthBar vacancy={tab_request.vacancy} relation={tab_request.relation}/>
        }
      </div>
    }
  </div>
}
