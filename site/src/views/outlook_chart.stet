// A column for each possible joining date, under a slider that moves the date.
import ../rules/berths { Berth }
import ../rules/calendar { RecordedDay, date_of }
import ../rules/outlook { Prospect, outlook }
import ../rules/vacancy { Vacancy }
import ../state/directory
import ./wording

pub view OutlookChart(vacancy: Vacancy, berth: Berth?, on.move: RecordedDay) {
  live prospects = outlook(directory.crew, vacancy, berth, directory.today)
  live first = @prospects[0].day
  live chosen = @prospects[vacancy.joining - @first]
  live tallest = max(4, @prospects.map(it => it.ready + it.after_renewal).max() else 0)

  <section class="outlook">
    <header>
      <h2>"If the joining date moves"</h2>
      <p id="outlook-summary">
        "{wording.date(@chosen.day)}: "
        <b class="now">"{@chosen.ready} ready"</b>
        if @chosen.after_renewal > 0 {
          ", and " <b class="soon">"{@chosen.after_renewal} more"</b> " could renew in time"
        }
      </p>
    </header>
    <div class="plot">
      for prospect in @prospects {
        <Column prospect={prospect} tallest={@tallest} is_chosen={prospect.day == vacancy.joining}/>
      }
      <input
        type="range"
        aria-label="Move the joining date"
        aria-valuetext={wording.date(@chosen.day)}
        aria-describedby="outlook-summary"
        min="0"
        max={@prospects.size - 1}
        value={vacancy.joining - @first}
        on.input={on.move(@prospects[value].day)}
      />
    </div>
  </section>
}

view Column(prospect: Prospect, tallest: Int, is_chosen: Bool) {
  <div class="day" class.chosen={is_chosen} aria-hidden="true">
    <i class="after-renewal" style.height="{100 * prospect.after_renewal / tallest}%"></i>
    <i class="ready" style.height="{100 * prospect.ready / tallest}%"></i>
    if date_of(prospect.day).day is 1 | 15 { <small>{wording.month_and_day(prospect.day)}</small> }
  </div>
}
