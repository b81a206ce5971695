// Whether a request is its berth's. This is the only place where that's decided.
import ./berth { Berth }
import ./vacancy { Vacancy }

// How a request stands to the opened berth, which is the last to be kept or opened in its tab.
pub type Relation =
  | no_berth
  // The request asks for just what the berth does, so its shortlist is the berth's own.
  | own(Berth)
  // The request has come to differ from the berth, or isn't complete.
  | left(Berth)

// `vacancy` is what the request asks for, and is none if it isn't complete.
pub fn Relation.of(vacancy: read Vacancy?, opened_berth: read Berth?) -> Relation {
  claim result.opened_berth() == opened_berth
  claim result.own_berth()
    == if opened_berth is some(berth)
        and vacancy is some(asked)
        and berth.vacancy.is_same_as(asked) {
          opened_berth
        } else {
          none
        }

  berth = opened_berth else return :no_berth
  if vacancy is some(asked) and berth.vacancy.is_same_as(asked) {
    :own(berth)
  } else {
    :left(berth)
  }
}

pub fn Relation.opened_berth(self) -> Berth? {
  match self {
    :no_berth => none
    :own(berth) | :left(berth) => berth
  }
}

pub fn Relation.own_berth(self) -> Berth? {
  if self is :own(berth) { berth } else { none }
}

// The request's own berth if it's booked, which is when its date can be moved.
pub fn Relation.movable_berth(self) -> Berth? {
  if self is :own(berth) and berth.seafarer_id is not none { berth } else { none }
}
