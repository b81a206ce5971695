// How one seafarer measures up to a vacancy in their rank.
import ../rules/experience { Tally, tallies }
import ../rules/readiness { standing }
import ../rules/renewals { earliest_day }
import ../rules/seafarer { Seafarer }
import ../rules/vacancy { Vacancy }
import ../state/directory
import ./wording

pub view Verdict(seafarer: Seafarer, vacancy: Vacancy) {
  live found = standing(seafarer, vacancy, directory.today)

  <section class="verdict standing-{@found.name}">
    <h3>{wording.title(vacancy)}</h3>
    <p role="status">
      <strong>"{@found.label}. "</strong>
      if @found == :unqualified {
        "{wording.shortfalls(seafarer, vacancy, directory.today).join(" · ")}."
      } else {
        earliest = earliest_day(seafarer, vacancy, directory.today)
        "Earliest date: {wording.date(earliest)}. {wording.slack(earliest, vacancy.joining)}."
      }
    </p>
    <div class="gauges">
      for tally in tallies(seafarer, vacancy, directory.today) { <Gauge tally={tally}/> }
    </div>
    <small>"This counts service from {vacancy.look_back.label.lower_ascii()}."</small>
  </section>
}

view Gauge(tally: Tally) {
  live percent = if tally.is_met() { 100 } else { 100 * tally.served / tally.wanted }

  <div class="gauge" class.short={not tally.is_met()}>
    <small>{tally.measure.label}</small>
    <p>
      <b>{wording.sea_time(tally.served)}</b>
      if tally.wanted > 0 { " of {wording.sea_time(tally.wanted)}" }
    </p>
    <div class="track"><i style.width="{@percent}%"></i></div>
  </div>
}
