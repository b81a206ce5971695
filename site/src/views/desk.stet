// The officer's desk: an owner's request, and the shortlist beside it.
import icons { Icon }
import json { Json }
import storage
import widgets/toasts
import ../rules/berth { Berth }
import ../rules/calendar { RecordedDay, date_of }
import ../rules/request { Problem, Request }
import ../rules/vacancy { Vacancy }
import ../sample/requests { sample_requests }
import ../state/directory
import ../state/heading
import ./berth_bar { BerthBar }
import ./request_form { RequestForm }
import ./results { Results }
import ./wording

// `berth_id` is the berth that was last opened or kept, which the request may since have left.
// `last_own` is what that berth asked for when the request was last its own.
data SavedRequest { request: Request, berth_id: Int? = none, last_own: Vacancy? = none }
SavedRequest is Json

type Reading = complete(Vacancy) | incomplete(Problem)

live latest =
  storage.slot("request", SavedRequest { request: Request.of(sample_requests(directory.today)[0]) })

// Each tab works on a request of its own, and a new one starts from the one that was last changed.
live own = storage.slot("own-request", @latest.value, area: :session, shows_notice: false)
var request = @own.value.request
var berth_id = @own.value.berth_id
var last_own = @own.value.last_own

live reading = Reading.complete(@request.vacancy(directory.today)) catch problem {
  Reading.incomplete(problem)
}

pub live vacancy: Vacancy? = if @reading is :complete(complete) { complete } else { none }

pub live opened_berth = directory.berths.with_id(@berth_id)

// The berth whose shortlist this is. A request that differs from it isn't that berth's.
pub live own_berth: Berth? = if @opened_berth is some(berth) and @request.asks_for(berth.vacancy) {
  berth
} else {
  none
}

live current = SavedRequest { request: @request, berth_id: @berth_id, last_own: @last_own }

task note_own_berth {
  restart on @current, @own_berth

  if @own_berth is some(berth) { @last_own = berth.vacancy }
}

task remember_request {
  restart on @current

  // A change to `last_own` alone doesn't make this the request that was last changed.
  was = copy @own.value
  is_changed = (@request, @berth_id) != (was.request, was.berth_id)
  if is_changed or (@current != was and @latest.value == was) { @latest.set(@current) }
  @own.set(@current)
}

// Whatever the officer had entered can be brought back, even if it's an Undo that replaces it.
action replace_request(take next: SavedRequest) {
  overlap if running

  (before, is_kept) = (copy @current, @own_berth is not none)
  (@request, @berth_id, @last_own) = (next.request, next.berth_id, next.last_own)
  if is_kept or before.request == @request { return }
  if sample_requests(directory.today).any(sample => Request.of(sample) == before.request) { return }
  if await toasts.show_with_button("Your request was replaced.", "Undo") { replace_request(before) }
}

pub fn open_berth(berth: Berth) {
  replace_request(SavedRequest {
    request: Request.of(berth.vacancy),
    berth_id: berth.id,
    last_own: berth.vacancy,
  })

  heading.focus()
}

// A berth's own shortlist stays its own when the berth moves. Any other request is left alone, but
// mustn't take this tab's move for another tab's change.
pub fn follow_move(was: Berth, joining: RecordedDay) {
  if @berth_id != was.id { return }
  if @request.asks_for(was.vacancy) { @request.joining = date_of(joining) }
  if edit @last_own is some(left) and left.is_same_as(was.vacancy) { left.joining = joining }
}

pub view Desk() {
  // A phone has no room for both, so there the form is folded away.
  var is_unfolded = false

  <div class="desk">
    <aside class.folded={not @is_unfolded}>
      <button class="fold" aria-expanded={@is_unfolded} on.click={@is_unfolded = not @is_unfolded}>
        <Icon name={icons.sliders_horizontal}/>
        if @is_unfolded { "Hide the request" } else { "Change the request" }
      </button>
      <div class="fields">
        <RequestForm
          request={edit @request}
          on.sample={replace_request(SavedRequest { ..@current, request: value })}
        />
      </div>
    </aside>
    match @reading {
      :complete(vacancy) => <Results
        vacancy={vacancy}
        berth={@opened_berth}
        on.move={@request.joining = date_of(value)}
      >
        <OpenedBerth/>
      </Results>
      :incomplete(problem) => <div>
        <div class="empty" role="status">
          <Icon name={icons.clipboard_pen}/>
          // A berth's own request was complete when it was kept, so its date must have passed.
          if @own_berth is some(overdue) {
            <h1 id={heading.id} tabindex="-1">{wording.berth_name(overdue)}</h1>
            <p>"The joining date has passed, so there's no shortlist."</p>
          } else {
            <h1 id={heading.id} tabindex="-1">"The request isn't complete"</h1>
            <p>{problem.message}</p>
          }
        </div>
        if @opened_berth is not none { <OpenedBerth/> }
      </div>
    }
  </div>
}

view OpenedBerth() {
  <BerthBar
    vacancy={@vacancy}
    berth={@opened_berth}
    is_own={@own_berth is not none}
    last_own={@last_own}
    on.keep={@berth_id = value}
    on.open={open_berth(value)}
  />
}
