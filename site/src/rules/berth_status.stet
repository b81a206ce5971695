// How a berth stands today. Nothing here is saved, so it follows the files and the calendar.
import ./berth { Berth }
import ./calendar { Day, RecordedDay }
import ./judging { as_judged }
import ./readiness { is_free_to_join, meets_request, papers_last, standing }
import ./renewals { could_join }
import ./seafarer { Seafarer, is_free }
import ./trade { Paper }
import ./vacancy { Vacancy }

pub table Status | label: Str    | needs_attention: Bool {
  overdue        | "Overdue"     | true
  open           | "Open"        | false
  booked         | "Booked"      | false
  renewal_due    | "Renewal due" | true
  at_risk        | "At risk"     | true
}

// Whoever is booked for the berth, with just their other bookings.
pub fn holder(berth: Berth, crew: [Seafarer]) -> Seafarer? {
  claim (result is none) == (berth.seafarer_id is none)
  claim if result is some(person) {
    crew.any(it => it.id == berth.seafarer_id and person == as_judged(it, berth))
  }

  id = try berth.seafarer_id
  as_judged(crew.first_where(it => it.id == id) else panic("nobody has this id"), berth)
}

pub fn status(berth: Berth, crew: [Seafarer], today: RecordedDay) -> Status {
  claim (result == :overdue) == (berth.vacancy.joining < today)
  claim (result == :open) == (berth.vacancy.joining >= today and berth.seafarer_id is none)
  claim if result != :overdue and holder(berth, crew) is some(person) {
    (result == :booked) == (standing(person, berth.vacancy, today) == :ready)
      and (result == :renewal_due)
        == (standing(person, berth.vacancy, today) == :after_renewal
          and could_join(person, berth.vacancy, today, berth.vacancy.joining))
  }

  // The officer is never left to think that a berth is filled when its person couldn't go.
  claim result.needs_attention
    or berth.seafarer_id is none
    or (holder(berth, crew) is some(person)
      and today <= berth.vacancy.joining
      and meets_request(person, berth.vacancy, today)
      and is_free_to_join(person, berth.vacancy)
      and papers_last(person, berth.vacancy))

  vacancy = berth.vacancy
  if vacancy.joining < today { return :overdue }
  person = holder(berth, crew) else return :open
  match standing(person, vacancy, today) {
    :ready => :booked
    :after_renewal if could_join(person, vacancy, today, vacancy.joining) => :renewal_due
    :after_renewal | :away | :unqualified => :at_risk
  }
}

// A "Booked" that was true of the old date is never carried over to the new one.
pub proof fn a_move_is_judged_afresh(
  seen: Berth,
  joining: RecordedDay,
  crew: [Seafarer],
  today: RecordedDay,
) {
  spec asked = Vacancy { ..seen.vacancy, joining }
  claim status(seen.moved_to(joining), crew, today) != :booked or any person in crew {
    person.id == seen.seafarer_id
      and today <= joining
      and meets_request(person, asked, today)
      and is_free(person, joining)
      and papers_last(person, asked)
      and every other in person.bookings {
        other.berth_id == seen.id or not other.clashes_with(asked, joining)
      }
  }
}

// How many are ready for a berth that nobody has.
pub fn ready_count(berth: Berth, crew: [Seafarer], today: RecordedDay) -> Int {
  crew.count(it => standing(it, berth.vacancy, today) == :ready)
}

// The last day on which a renewal can begin, to be in hand on the day of joining.
pub fn last_start(paper: Paper, joining: RecordedDay) -> Day {
  claim every begun: Day { (begun <= result) == (begun + paper.renewal_days <= joining) }

  joining - paper.renewal_days
}
