// A column for each possible joining date, under a slider that moves the date. On a booked berth's
// own shortlist, it moves only the mark, to show what moving the berth would give.
import ../rules/berth { Berth }
import ../rules/berth_status { status }
import ../rules/calendar { RecordedDay, date_of }
import ../rules/outlook { Prospect, outlook }
import ../rules/relation { Relation }
import ../rules/vacancy { Vacancy }
import ../state/directory
import ./day_pointer { day_pointer }
import ./wording

const slider_id: HtmlName = "outlook-slider"

pub view OutlookChart(vacancy: Vacancy, relation: Relation, on.move: RecordedDay) {
  // Where the mark has been moved to, on a booked berth. Otherwise it's on the joining date.
  var mark: RecordedDay? = none

  // A drag that began by moving the request goes on doing so, even past its berth's own date.
  var is_dragging_request = false

  live movable_berth = relation.movable_berth()
  live movable_id = @movable_berth?.id
  live prospects = outlook(directory.crew, vacancy, relation.opened_berth(), directory.today)
  live pointer = day_pointer(
    @prospects[0].day,
    @prospects.size,
    on.mouse_press: begin_drag(value),
    on.mouse_drag: if @is_dragging_request { on.move(value) } else { choose(value) },
    on.finger_choice: choose(value),
  )

  // Midnight can take the mark's day off the chart.
  live marked = column_on(@pointer.finger_day else @mark)
    else (column_on(vacancy.joining) else panic("the columns include the joining date"))

  task return_the_mark {
    restart on vacancy.joining, @movable_id

    @mark = none
  }

  fn column_on(day: RecordedDay?) -> Prospect? { @prospects.first_where(it => it.day == day) }

  fn choose(day: RecordedDay) {
    if @movable_berth is none { on.move(day) } else { @mark = day }
  }

  fn begin_drag(day: RecordedDay) {
    @is_dragging_request = @movable_berth is none
    choose(day)
    Window.focus(slider_id)
  }

  <section class="outlook">
    <header>
      <h2>"If the joining date moves"</h2>
      <Line marked={@marked} movable_berth={@movable_berth}/>
    </header>
    <Plot
      prospects={@prospects}
      marked_day={@marked.day}
      pointer={@pointer}
      on.slide={choose(value)}
    />
  </section>
}

view Line(marked: Prospect, movable_berth: Berth?) {
  <p id="outlook-summary">
    "{wording.date(marked.day)}: "
    <b class="now">"{marked.ready} ready"</b>
    if marked.after_renewal > 0 {
      ", and " <b class="soon">"{marked.after_renewal} more"</b> " could renew in time"
    }
    if movable_berth is some(berth) and berth.seafarer_id is some(id) {
      ". "
      <span class="person">"{directory.newest(id).name} {fate(berth.moved_to(marked.day))}."</span>
    }
  </p>
}

fn fate(moved: Berth) -> Str {
  match status(moved, directory.crew, directory.today) {
    :booked => "would be ready"
    :renewal_due => "could renew in time"
    :at_risk | :overdue | :open => "couldn't join then"
  }
}

view Plot(
  prospects: [Prospect],
  marked_day: RecordedDay,
  pointer: day_pointer,
  on.slide: RecordedDay,
) {
  live tallest = max(4, prospects.map(it => it.ready + it.after_renewal).max() else 0)

  <div
    class="plot"
    on.pointerdown={pointer.press(event)}
    on.pointermove={pointer.drag(event)}
    on.pointerup={pointer.lift(event)}
    on.pointercancel={pointer.cancel()}
    on.click={pointer.click()}
    on.mousedown.prevent={}
  >
    for prospect in prospects {
      <Column prospect={prospect} tallest={@tallest} is_marked={prospect.day == marked_day}/>
    }
    <input
      id={slider_id}
      type="range"
      aria-label="Move the joining date"
      aria-valuetext={wording.date(marked_day)}
      aria-describedby="outlook-summary"
      min="0"
      max={prospects.size - 1}
      value={marked_day - prospects[0].day}
      on.input={on.slide(prospects[value].day)}
    />
  </div>
}

view Column(prospect: Prospect, tallest: Int, is_marked: Bool) {
  <div class="day" class.chosen={is_marked} aria-hidden="true">
    <i class="after-renewal" style.height="{100 * prospect.after_renewal / tallest}%"></i>
    <i class="ready" style.height="{100 * prospect.ready / tallest}%"></i>
    if date_of(prospect.day).day is 1 | 15 { <small>{wording.month_and_day(prospect.day)}</small> }
  </div>
}
