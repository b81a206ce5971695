// The request that this tab is working on, and the berth that was last kept or opened here.
import json { Json }
import storage
import widgets/toasts
import ../rules/berth { Berth }
import ../rules/calendar { RecordedDay, date_of }
import ../rules/relation { Relation }
import ../rules/request { Problem, Request }
import ../rules/vacancy { Vacancy }
import ../sample/requests { sample_requests }
import ../views/request_form { RequestForm }
import ./directory
import ./heading

data SavedRequest {
  request: Request,
  // The opened berth, which the request may since have left.
  berth_id: Int? = none,
  // What that berth asked for when the request was last its own.
  last_own: Vacancy? = none,
}

SavedRequest is Json

pub type Reading = complete(Vacancy) | incomplete(Problem)

// A new tab starts from the request that was last changed in any tab, and then keeps it separately.
live for_new_tabs =
  storage.slot("request", SavedRequest { request: Request.of(sample_requests(directory.today)[0]) })

live for_this_tab =
  storage.slot("own-request", @for_new_tabs.value, area: :session, shows_notice: false)

var current = @for_this_tab.value

pub live reading = Reading.complete(@current.request.vacancy(directory.today)) catch problem {
  Reading.incomplete(problem)
}

pub live vacancy: Vacancy? = if @reading is :complete(complete) { complete } else { none }

pub live relation =
  Relation.of(@current.request.asked(), directory.berths.with_id(@current.berth_id))

pub live last_own = @current.last_own

task note_own_berth {
  restart on @current, @relation

  if @relation is :own(berth) { @current.last_own = berth.vacancy }
}

task remember_request {
  restart on @current

  before = copy @for_this_tab.value
  if @current.request != before.request or @current.berth_id != before.berth_id {
    // The officer has changed it, so it's now the one that new tabs start from.
    @for_new_tabs.set(@current)
  } else if @current.last_own != before.last_own and @for_new_tabs.value == before {
    // Only the note has changed, which another tab's update can cause. That mustn't push aside a
    // newer request. But new tabs start from this one already, so they need its note too.
    @for_new_tabs.set(@current)
  }

  @for_this_tab.set(@current)
}

// Only a var's own file can tie it to a form's fields, so this one view has to be here.
pub view Form() {
  <RequestForm
    request={edit @current.request}
    on.sample={replace_request(SavedRequest { ..@current, request: value })}
  />
}

pub fn set_joining(day: RecordedDay) { @current.request.joining = date_of(day) }

// The request has just been kept as this berth.
pub fn kept_as(berth_id: Int) { @current.berth_id = berth_id }

pub fn open_berth(berth: Berth) {
  replace_request(SavedRequest {
    request: Request.of(berth.vacancy),
    berth_id: berth.id,
    last_own: berth.vacancy,
  })

  heading.focus()
}

// Whatever the officer had entered can be brought back, even if it's an Undo that replaces it.
action replace_request(take next: SavedRequest) {
  overlap if running

  is_kept = @relation is :own(_)
  before = replace(edit @current, next)
  if is_kept or before.request == @current.request { return }
  if sample_requests(directory.today).any(sample => Request.of(sample) == before.request) { return }
  if await toasts.show_with_button("Your request was replaced.", "Undo") { replace_request(before) }
}

// A berth's own shortlist stays its own when the berth moves. Any other request is left alone, but
// mustn't take this tab's move for another tab's change.
pub fn follow_move(was: Berth, joining: RecordedDay) {
  if @current.berth_id != was.id { return }
  if Relation.of(@current.request.asked(), was) is :own(_) { set_joining(joining) }
  if edit @current.last_own is some(left) and left.is_same_as(was.vacancy) {
    left.joining = joining
  }
}
