// A berth's status, and what lies behind it.
import ../rules/berth { Berth }
import ../rules/berth_status { Status, holder, ready_count, status }
import ../rules/calendar { RecordedDay }
import ../rules/seafarer { Seafarer }
import ../state/directory
import ./wording

pub view StatusNote(berth: Berth) {
  live found = status(berth, directory.crew, directory.today)

  <div class="status-note">
    <span class="badge {tone(@found)}">{@found.label}</span>
    <div>
      for at, reason in reasons(@found, berth, directory.crew, directory.today) key at {
        <p>{reason}</p>
      }
    </div>
  </div>
}

fn reasons(found: Status, berth: Berth, crew: [Seafarer], today: RecordedDay) -> List<Text> {
  match (found, holder(berth, crew)) {
    (:overdue, _) => ["The joining date was {wording.days(today - berth.vacancy.joining)} ago."]
    (_, none) => ["{ready_count(berth, crew, today)} ready"]
    (:renewal_due, some(person)) => wording.deadlines(person, berth.vacancy, today)
    (:at_risk, some(person)) => wording.obstacles(person, berth.vacancy, today)
    (:open | :booked, some(_)) => []
  }
}

table tone(found: Status) -> Literal {
  :open                => "primary"
  :booked              => "success"
  :renewal_due         => "warning"
  :overdue or :at_risk => "danger"
}
