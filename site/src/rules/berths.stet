// The berths that the officer has kept, and who's booked to each.
import json { Json }
import ./berth { Berth, can_both_stand }
import ./booking { Booking, booked_leave }
import ./calendar { RecordedDay, last_recorded_day }
import ./experience { Measure, sea_days }
import ./judging { as_judged, can_book }
import ./logbook { Service }
import ./readiness { standing }
import ./relation { Relation }
import ./renewals { could_join, earliest_day }
import ./seafarer { Seafarer }
import ./vacancy { Vacancy }

part proofs/berths

pub type Berths { pub readonly all: List<Berth> = [] }
  // No berth is there twice, so none has two people, and nobody's bookings share a day.
  // allow(slow-guard): an officer fills dozens of berths, and signing on removes each.
  claim every later in 0..@all.size {
    every earlier in 0..later {
      @all[earlier].id != @all[later].id and can_both_stand(@all[earlier], @all[later])
    }
  }

pub Berths is Json

// Why nothing was done. A method's `seen` is the berth as the officer last saw it, so most of these
// mean that another tab has been there first.
pub type Refusal =
  | no_ship
  | gone
  | changed
  | moved(joining: RecordedDay)
  | taken(seafarer_id: Int)
  | not_booked
  | cannot_join(Seafarer)
  | clashes(Booking)
  | not_begun
  | ends_past_2099

pub fn Berths.new() -> Berths { Berths {} }

pub fn Berths.with_id(self, id: Int?) -> Berth? { @all.first_where(it => it.id == id) }

pub fn Berths.by_joining_date(self) -> List<Berth> {
  claim is_permutation(result, @all)
  claim every at in 1..result.size {
    (result[at - 1].vacancy.joining, result[at - 1].id)
      <= (result[at].vacancy.joining, result[at].id)
  }

  @all.sorted_by(it => (it.vacancy.joining, it.id))
}

// Someone's file, with a booking for each berth that they have.
pub fn Berths.with_bookings(self, seafarer: Seafarer) -> Seafarer {
  claim identical(result, Seafarer { ..seafarer, bookings: result.bookings })
  claim every booking: Booking {
    result.bookings.has(booking)
      == @all.any(it => it.seafarer_id == seafarer.id and it.booking() == booking)
  }

  bookings = @all.filter(it => it.seafarer_id == seafarer.id).map(it => it.booking())
  Seafarer { ..seafarer, bookings }
}

// Returns the new berth's id, which is `least_id` unless that wouldn't put it last.
pub fn Berths.keep(edit self, vacancy: Vacancy, least_id: Int) -> Int fails Refusal {
  claim succeeds == not vacancy.ship.is_blank()
  claim if succeeds {
    @all == old @all + [Berth { id: result, vacancy }] and every it in old @all { it.id < result }
  } else {
    identical(self, old self)
  }

  if vacancy.ship.is_blank() { fail Refusal.no_ship }
  id = max(least_id, @all.map(it => it.id + 1).max() else least_id)
  @all.push(Berth { id, vacancy })
  id
}

// A request that's to take a berth's place. `last_own` is what the berth asked for when the request
// was last its own, and is none if that isn't known.
pub data Update { seen: Berth, vacancy: Vacancy, last_own: Vacancy? }

// The berth has changed since the request left it, or may have.
pub fn Update.is_overtaken(self) -> Bool {
  not (@last_own is some(left) and left.is_same_as(@seen.vacancy))
}

// The request is for another ship or rank, so it may be meant as a berth of its own.
pub fn Update.is_another_berth(self) -> Bool {
  @vacancy.ship.trim() != @seen.vacancy.ship.trim() or @vacancy.rank != @seen.vacancy.rank
}

// The update is allowed, but the officer has to be asked first.
pub data Unconfirmed {}

pub fn Berths.update(edit self, update: Update, is_confirmed: Bool) fails Refusal | Unconfirmed {
  spec is_allowed = old @all.has(update.seen)
    and update.seen.seafarer_id is none
    and not update.vacancy.ship.is_blank()
  claim succeeds
    == (is_allowed
      and (is_confirmed
        or (update.last_own is some(left)
          and left.is_same_as(update.seen.vacancy)
          and update.vacancy.ship.trim() == update.seen.vacancy.ship.trim()
          and update.vacancy.rank == update.seen.vacancy.rank)))
  claim (fails Unconfirmed {}) == (is_allowed and fails)
  claim if succeeds {
    replaces(@all, old @all, Berth { ..update.seen, vacancy: update.vacancy })
  } else {
    identical(self, old self)
  }

  // Unless the officer agrees, no saved berth loses anything that the request didn't start from.
  claim is_confirmed or every at, was in old @all {
    @all[at] == was or (update.last_own is some(left) and left.is_same_as(was.vacancy))
  }

  // Nor does any become a berth on another ship, or for another rank.
  claim is_confirmed or every at, was in old @all {
    @all[at].vacancy.ship.trim() == was.vacancy.ship.trim()
      and @all[at].vacancy.rank == was.vacancy.rank
  }

  at = @find_unbooked(update.seen)
  if update.vacancy.ship.is_blank() { fail Refusal.no_ship }
  if not is_confirmed and (update.is_overtaken() or update.is_another_berth()) {
    fail Unconfirmed {}
  }

  @all[at].vacancy = update.vacancy
}

pub fn Berths.remove(edit self, seen: Berth) fails Refusal {
  claim succeeds == (old @all.has(seen) and seen.seafarer_id is none)
  claim if succeeds { removes(@all, old @all, seen) } else { identical(self, old self) }

  _ = @all.remove(@find_unbooked(seen))
}

// Undoes a removal. If the berth is there already, it stays as it is.
pub fn Berths.put_back(edit self, id: Int, vacancy: Vacancy) {
  claim @all
    == if (old @all).any(it => it.id == id) { old @all } else { old @all + [Berth { id, vacancy }] }

  if not @all.any(it => it.id == id) { @all.push(Berth { id, vacancy }) }
}

pub fn Berths.book(edit self, seen: Berth, seafarer: Seafarer, today: RecordedDay) fails Refusal {
  claim succeeds
    == (old @all.has(seen)
      and seen.seafarer_id is none
      and can_book(old @with_bookings(seafarer), seen.vacancy, today))
  claim if succeeds {
    replaces(@all, old @all, Berth { ..seen, seafarer_id: seafarer.id })
  } else {
    identical(self, old self)
  }

  at = @find_unbooked(seen)
  person = @with_bookings(seafarer)
  if not can_book(person, seen.vacancy, today) { fail Refusal.cannot_join(person) }
  @all[at].seafarer_id = seafarer.id
}

pub fn Berths.release(edit self, seen: Berth) fails Refusal {
  claim succeeds == (old @all.has(seen) and seen.seafarer_id is not none)
  claim if succeeds {
    replaces(@all, old @all, Berth { ..seen, seafarer_id: none })
  } else {
    identical(self, old self)
  }

  at = @find(seen)
  if seen.seafarer_id is none { fail Refusal.not_booked }
  @all[at].seafarer_id = none
}

// The ship comes when it comes, so its person's file has no say, and the status shows any trouble.
// But nobody can be promised to two ships for one day.
pub fn Berths.move(edit self, seen: Berth, joining: RecordedDay) fails Refusal {
  claim succeeds
    == (old @all.has(seen) and seen.seafarer_id is not none and every other in old @all {
      other.id == seen.id or can_both_stand(other, seen.moved_to(joining))
    })

  claim if succeeds {
    replaces(@all, old @all, seen.moved_to(joining))
  } else {
    identical(self, old self)
  }

  (at, moved) = (@find(seen), seen.moved_to(joining))
  if seen.seafarer_id is none { fail Refusal.not_booked }
  if @all.first_where(it => it.id != seen.id and not can_both_stand(it, moved)) is some(other) {
    fail Refusal.clashes(other.booking())
  }

  @all[at] = moved
}

// Removes the berth, and returns the record to file in its place.
pub fn Berths.sign_on(edit self, seen: Berth, record_id: Int, today: RecordedDay) -> Service
    fails Refusal {
  claim succeeds
    == (old @all.has(seen)
      and seen.seafarer_id is not none
      and seen.vacancy.joining <= today
      and seen.vacancy.contract_end(seen.vacancy.joining) <= last_recorded_day)
  claim if succeeds {
    removes(@all, old @all, seen) and is_record_of(result, seen.vacancy)
  } else {
    identical(self, old self)
  }

  (at, vacancy) = (@find(seen), seen.vacancy)
  if seen.seafarer_id is none { fail Refusal.not_booked }
  if not seen.can_sign_on(today) { fail Refusal.not_begun }
  signed_off =
    RecordedDay.of(vacancy.contract_end(vacancy.joining)) else fail Refusal.ends_past_2099
  _ = @all.remove(at)

  Service {
    id: record_id,
    vessel: vacancy.ship.trim(),
    vessel_type: vacancy.vessel_type,
    rank: vacancy.rank,
    signed_on: vacancy.joining,
    signed_off,
    leave_days: booked_leave,
  }
}

pub spec fn is_record_of(service: Service, vacancy: Vacancy) -> Bool {
  service.vessel == vacancy.ship.trim()
    and (service.vessel_type, service.rank) == (vacancy.vessel_type, vacancy.rank)
    and service.signed_on == vacancy.joining
    and service.signed_off == vacancy.contract_end(vacancy.joining)
    and service.leave_days == 60
}

// `berth` has taken the place of the one with its id, and no other has changed.
pub spec fn replaces(after: [Berth], before: [Berth], berth: Berth) -> Bool {
  after.size == before.size and every at, was in before {
    after[at] == if was.id == berth.id { berth } else { was }
  }
}

pub spec fn removes(after: [Berth], before: [Berth], berth: Berth) -> Bool {
  any at, was in before { was == berth and after == before[..at] + before[at + 1..] }
}

// Where the berth is, so long as it's still just what the officer saw.
fn Berths.find(self, seen: Berth) -> Int fails Refusal {
  at = @all.find_where(it => it.id == seen.id) else fail Refusal.gone
  if @all[at] != seen { fail what_happened(seen, @all[at]) }
  at
}

// What another tab has done to a berth that's no longer as it was seen.
fn what_happened(seen: Berth, now: Berth) -> Refusal {
  if now.seafarer_id != seen.seafarer_id {
    return if now.seafarer_id is some(id) { :taken(id) } else { :not_booked }
  }

  // A booked berth can't be updated, so a new date is a move, and the officer is told where to.
  is_moved = now.seafarer_id is not none and now.vacancy.joining != seen.vacancy.joining
  if is_moved { :moved(now.vacancy.joining) } else { :changed }
}

fn Berths.find_unbooked(self, seen: Berth) -> Int fails Refusal {
  at = @find(seen)
  if seen.seafarer_id is some(id) { fail Refusal.taken(id) }
  at
}
