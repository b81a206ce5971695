// How each of a seafarer's documents stands, for their file.
import ./calendar { Day, RecordedDay }
import ./readiness { is_qualified, meets_request }
import ./renewals { earliest_day }
import ./seafarer { Seafarer }
import ./trade { Paper }
import ./vacancy { Vacancy }

// The first three are for a document that the owner requires.
pub table Check | label: Str {
  missing       | "Required, not held"
  renew         | "Needs renewal"
  lasts         | "Lasts the voyage"
  expired       | "Expired"
  valid         | "Valid"
  not_held      | "Not held"
}

// Someone who would join late needs their documents for longer.
pub fn needed_through(seafarer: Seafarer, vacancy: Vacancy, today: RecordedDay) -> Day {
  claim result
    == if meets_request(seafarer, vacancy, today) {
      vacancy.margin_end(earliest_day(seafarer, vacancy, today))
    } else {
      vacancy.margin_end(vacancy.joining)
    }

  // A file never asks less of a document than the owner does.
  claim result >= vacancy.margin_end(vacancy.joining)

  if not is_qualified(seafarer, vacancy, today) { return vacancy.margin_end(vacancy.joining) }
  vacancy.margin_end(earliest_day(seafarer, vacancy, today))
}

// `needed` is the day that the document has to reach, or none if it isn't required.
pub fn check(seafarer: Seafarer, paper: Paper, needed: Day?, today: Day) -> Check {
  claim match (seafarer.papers.get(paper), needed) {
    (none, some(_)) => result == :missing
    (none, none) => result == :not_held
    (some(expires), some(day)) => result == if expires < day { :renew } else { :lasts }
    (some(expires), none) => result == if expires < today { :expired } else { :valid }
  }

  match (
    needed is not none,
    seafarer.papers.has(paper),
    seafarer.is_valid_through(paper, needed else today),
  ) {
    (true, false, _) => :missing
    (true, true, false) => :renew
    (true, true, true) => :lasts
    (false, false, _) => :not_held
    (false, true, false) => :expired
    (false, true, true) => :valid
  }
}
