// The officer's desk: an owner's request, and the shortlist beside it.
import icons { Icon }
import json { Json }
import storage
import ../rules/calendar { date_of }
import ../rules/request { Problem, Request }
import ../rules/vacancy { Vacancy }
import ../sample/requests { sample_requests }
import ../state/directory
import ./request_form { RequestForm }
import ./results { Results }

data SavedRequest { request: Request }
SavedRequest is Json

type Reading = complete(Vacancy) | incomplete(Problem)

live saved =
  storage.slot("request", SavedRequest { request: Request.of(sample_requests(directory.today)[0]) })

// Each tab works on a request of its own, and starts from the one that was last changed.
var request = @saved.value.request

live reading = Reading.complete(@request.vacancy(directory.today)) catch problem {
  Reading.incomplete(problem)
}

pub live vacancy: Vacancy? = if @reading is :complete(complete) { complete } else { none }

task remember_request {
  restart on @request

  if @request != @saved.value.request { @saved.set(SavedRequest { request: @request }) }
}

pub view Desk() {
  // A phone has no room for both, so there the form is folded away.
  var is_unfolded = false

  <div class="desk">
    <aside class.folded={not @is_unfolded}>
      <button class="fold" aria-expanded={@is_unfolded} on.click={@is_unfolded = not @is_unfolded}>
        <Icon name={icons.sliders_horizontal}/>
        if @is_unfolded { "Hide the request" } else { "Change the request" }
      </button>
      <div class="fields"><RequestForm request={edit @request}/></div>
    </aside>
    match @reading {
      :complete(vacancy) => <Results vacancy={vacancy} on.move={@request.joining = date_of(value)}/>
      :incomplete(problem) => <div class="empty" role="status">
        <Icon name={icons.clipboard_pen}/>
        <h1>"The request isn't complete"</h1>
        <p>{problem.message}</p>
      </div>
    }
  </div>
}
