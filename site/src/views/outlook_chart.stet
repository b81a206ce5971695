// A column for each possible joining date, under a slider that moves the date. On a booked berth's
// own shortlist, it moves only the mark, to show what moving the berth would give.
import ../rules/berth { Berth }
import ../rules/berth_status { status }
import ../rules/calendar { RecordedDay, date_of }
import ../rules/outlook { Prospect, outlook }
import ../rules/relation { Relation }
import ../rules/vacancy { Vacancy }
import ../state/directory
import ./wording

const slider_id: HtmlName = "outlook-slider"

// A finger that has gone this many pixels sideways is dragging.
const least_drag = 8.0

// What the pointer is doing to the columns. A mouse chooses as it goes. A finger may turn out to be
// scrolling, or be interrupted, so it chooses nothing until it's lifted.
type Gesture =
  | idle
  // A drag that's moving the request goes on doing so, even as it passes its berth's own date.
  | mouse_down(moves_request: Bool)
  | finger_down(x: F64)
  | finger_dragged(to: RecordedDay)
  // Only the browser's click tells a tap from a touch that stops the page's scrolling.
  | finger_lifted(at: RecordedDay)

pub view OutlookChart(vacancy: Vacancy, relation: Relation, on.move: RecordedDay) {
  var gesture = Gesture.idle
  var tried: RecordedDay? = none

  live booked = relation.movable_berth()
  live booked_id = @booked?.id
  live prospects = outlook(directory.crew, vacancy, relation.opened_berth(), directory.today)
  live first = @prospects[0].day
  live wanted = if @gesture is :finger_dragged(day) { day } else { @tried else vacancy.joining }

  // Midnight can take a day off the chart.
  live chosen =
    @prospects.first_where(it => it.day == @wanted) else @prospects[vacancy.joining - @first]
  live tallest = max(4, @prospects.map(it => it.ready + it.after_renewal).max() else 0)

  task return_the_mark {
    restart on vacancy.joining, @booked_id

    @tried = none
  }

  fn choose(day: RecordedDay) {
    if @booked is none { on.move(day) } else { @tried = day }
  }

  fn day_under(pointer: PointerEvent) -> RecordedDay {
    place = pointer.x / pointer.width * F64(@prospects.size)
    @prospects[place.floor().to_int_clamped(0, @prospects.size - 1)].day
  }

  fn press(pointer: PointerEvent) {
    if pointer.button != 0 or @gesture is :finger_down(_) | :finger_dragged(_) {
      @gesture = :idle  // A second finger interrupts the first.
    } else if pointer.touch or pointer.pen {
      @gesture = :finger_down(pointer.x)
    } else {
      @gesture = :mouse_down(@booked is none)
      choose(day_under(pointer))
      Window.focus(slider_id)
    }
  }

  fn drag(pointer: PointerEvent) {
    match @gesture {
      :mouse_down(true) => on.move(day_under(pointer))
      :mouse_down(false) => choose(day_under(pointer))
      :finger_down(x) if (pointer.x - x).abs() < least_drag => {}
      :finger_down(_) | :finger_dragged(_) => @gesture = :finger_dragged(day_under(pointer))
      :idle | :finger_lifted(_) => {}
    }
  }

  fn lift(pointer: PointerEvent) {
    if @gesture is :finger_dragged(_) { choose(day_under(pointer)) }
    @gesture = if @gesture is :finger_down(_) { :finger_lifted(day_under(pointer)) } else { :idle }
  }

  fn tap() {
    if replace(edit @gesture, :idle) is :finger_lifted(day) { choose(day) }
  }

  <section class="outlook">
    <header>
      <h2>"If the joining date moves"</h2>
      <p id="outlook-summary">
        "{wording.date(@chosen.day)}: "
        <b class="now">"{@chosen.ready} ready"</b>
        if @chosen.after_renewal > 0 {
          ", and " <b class="soon">"{@chosen.after_renewal} more"</b> " could renew in time"
        }
        if @booked is some(own) and own.seafarer_id is some(id) {
          ". "
          <span class="person">
            "{directory.newest(id).name} {fate(own.moved_to(@chosen.day))}."
          </span>
        }
      </p>
    </header>
    <div
      class="plot"
      on.pointerdown={press(event)}
      on.pointermove={drag(event)}
      on.pointerup={lift(event)}
      on.pointercancel={@gesture = :idle}
      on.click={tap()}
      on.mousedown.prevent={}
    >
      for prospect in @prospects {
        <Column prospect={prospect} tallest={@tallest} is_chosen={prospect.day == @chosen.day}/>
      }
      <input
        id={slider_id}
        type="range"
        aria-label="Move the joining date"
        aria-valuetext={wording.date(@chosen.day)}
        aria-describedby="outlook-summary"
        min="0"
        max={@prospects.size - 1}
        value={@chosen.day - @first}
        on.input={choose(@prospects[value].day)}
      />
    </div>
  </section>
}

fn fate(moved: Berth) -> Str {
  match status(moved, directory.crew, directory.today) {
    :booked => "would be ready"
    :renewal_due => "could renew in time"
    :at_risk | :overdue | :open => "couldn't join then"
  }
}

view Column(prospect: Prospect, tallest: Int, is_chosen: Bool) {
  <div class="day" class.chosen={is_chosen} aria-hidden="true">
    <i class="after-renewal" style.height="{100 * prospect.after_renewal / tallest}%"></i>
    <i class="ready" style.height="{100 * prospect.ready / tallest}%"></i>
    if date_of(prospect.day).day is 1 | 15 { <small>{wording.month_and_day(prospect.day)}</small> }
  </div>
}
