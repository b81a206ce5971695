// The berths that the officer has kept, and who's booked to each.
import json { Json }
import ./vacancy { Vacancy }

// Ids go up in the order that berths are kept.
pub data Berth { key id: Int, vacancy: Vacancy, seafarer_id: Int? = none }

pub type Berths { pub readonly all: List<Berth> = [] }
  // allow(slow-guard): an officer fills dozens of berths, and signing on removes each.
  claim every later in 0..@all.size {
    every earlier in 0..later { @all[earlier].id != @all[later].id }
  }

pub Berths is Json

// Why nothing was done. A method's `seen` is the berth as the officer last saw it, so most of these
// mean that another tab has been there first.
pub type Refusal = no_ship | gone | changed | taken(seafarer_id: Int) | not_booked

pub fn Berths.new() -> Berths { Berths {} }

pub fn Berths.with_id(self, id: Int?) -> Berth? { @all.first_where(it => it.id == id) }

pub fn Berths.by_joining_date(self) -> List<Berth> {
  claim is_permutation(result, @all)
  claim every at in 1..result.size {
    (result[at - 1].vacancy.joining, result[at - 1].id)
      <= (result[at].vacancy.joining, result[at].id)
  }

  @all.sorted_by(it => (it.vacancy.joining, it.id))
}

// Returns the new berth's id, which is `least_id` unless that wouldn't put it last.
pub fn Berths.keep(edit self, vacancy: Vacancy, least_id: Int) -> Int fails Refusal {
  claim succeeds == not vacancy.ship.is_blank()
  claim if succeeds {
    @all == old @all + [Berth { id: result, vacancy }] and every it in old @all { it.id < result }
  } else {
    identical(self, old self)
  }

  if vacancy.ship.is_blank() { fail Refusal.no_ship }
  id = max(least_id, @all.map(it => it.id + 1).max() else least_id)
  @all.push(Berth { id, vacancy })
  id
}

pub fn Berths.update(edit self, seen: Berth, vacancy: Vacancy) fails Refusal {
  claim succeeds
    == (old @all.has(seen) and seen.seafarer_id is none and not vacancy.ship.is_blank())
  claim if succeeds {
    replaces(@all, old @all, Berth { ..seen, vacancy })
  } else {
    identical(self, old self)
  }

  at = @find_unbooked(seen)
  if vacancy.ship.is_blank() { fail Refusal.no_ship }
  @all[at].vacancy = vacancy
}

pub fn Berths.remove(edit self, seen: Berth) fails Refusal {
  claim succeeds == (old @all.has(seen) and seen.seafarer_id is none)
  claim if succeeds { removes(@all, old @all, seen) } else { identical(self, old self) }

  _ = @all.remove(@find_unbooked(seen))
}

// Undoes a removal. If the berth is there already, it stays as it is.
pub fn Berths.put_back(edit self, id: Int, vacancy: Vacancy) {
  claim @all
    == if (old @all).any(it => it.id == id) { old @all } else { old @all + [Berth { id, vacancy }] }

  if not @all.any(it => it.id == id) { @all.push(Berth { id, vacancy }) }
}

// `berth` has taken the place of the one with its id, and no other has changed.
pub spec fn replaces(after: [Berth], before: [Berth], berth: Berth) -> Bool {
  after.size == before.size and every at, was in before {
    after[at] == if was.id == berth.id { berth } else { was }
  }
}

pub spec fn removes(after: [Berth], before: [Berth], berth: Berth) -> Bool {
  any at, was in before { was == berth and after == before[..at] + before[at + 1..] }
}

// Where the berth is, so long as it's still just what the officer saw.
fn Berths.find(self, seen: Berth) -> Int fails Refusal {
  at = @all.find_where(it => it.id == seen.id) else fail Refusal.gone
  if @all[at].seafarer_id != seen.seafarer_id {
    fail Refusal.taken(@all[at].seafarer_id else fail Refusal.not_booked)
  }

  if @all[at].vacancy != seen.vacancy { fail Refusal.changed }
  at
}

fn Berths.find_unbooked(self, seen: Berth) -> Int fails Refusal {
  at = @find(seen)
  if seen.seafarer_id is some(id) { fail Refusal.taken(id) }
  at
}
