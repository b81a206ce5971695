// All that the directory saves, and the changes to it that are proved to leave the rest alone.
import json { Json }
import ./berth { Berth }
import ./berths { Berths, Refusal, is_record_of, removes, replaces }
import ./calendar { RecordedDay, last_recorded_day }
import ./seafarer { Objection, Seafarer }
import ./trade { Rank }

// The berths are saved with the people, so that one change can check both, or alter both.
pub data Saved { crew: List<Seafarer>, berths: Berths = Berths() }
Saved is Json

// Nobody ever leaves the directory, so a booking for a stranger means that the text is damaged.
pub fn read_saved(text: Str) -> Saved? {
  found = try json.try_decode<Saved>(text)
  booked = found.berths.all.filter_map(berth => berth.seafarer_id)
  if booked.all(id => found.crew.any(it => it.id == id)) { found } else { none }
}

pub fn Saved.seafarer(self, id: Int) -> edit Seafarer {
  @crew[@crew.find_where(it => it.id == id) else panic("nobody has this id")]
}

pub fn Saved.file_rank(edit self, id: Int, rank: Rank, seen: Rank) fails Objection {
  claim succeeds == (old @seafarer(id).rank == seen)
  claim fails or @crew.any(it => it.id == id and it.rank == rank)

  // Nobody comes or goes, and nothing changes except that person's rank.
  claim @crew.size == old @crew.size
  claim every at, was in old @crew {
    identical(@crew[at], was) or (was.id == id and identical(@crew[at], Seafarer { ..was, rank }))
  }

  @seafarer(id).file_rank(rank, seen)
}

pub fn Saved.move_berth(edit self, seen: Berth, joining: RecordedDay) fails Refusal {
  // Nothing that's saved changes, except that berth's joining date.
  claim identical(self, Saved { ..old self, berths: @berths })
  claim if succeeds {
    old @berths.all.has(seen) and replaces(@berths.all, old @berths.all, seen.moved_to(joining))
  } else {
    identical(self, old self)
  }

  @berths.move(seen, joining)
}

pub fn Saved.sign_on(edit self, seen: Berth, record_id: Int, day: RecordedDay) fails Refusal {
  claim succeeds
    == (old @berths.all.has(seen)
      and seen.seafarer_id is not none
      and seen.vacancy.joining <= day
      and seen.vacancy.contract_end(seen.vacancy.joining) <= last_recorded_day)
  claim if fails { identical(self, old self) } else { removes(@berths.all, old @berths.all, seen) }

  // The person who was booked gains the berth's record, and nothing else changes about anyone.
  claim @crew.size == old @crew.size
  claim every at, was in old @crew {
    identical(@crew[at], was) or (was.id == seen.seafarer_id and gains_record(@crew[at], was, seen))
  }

  claim fails or any at, was in old @crew {
    was.id == seen.seafarer_id and gains_record(@crew[at], was, seen)
  }

  id = seen.seafarer_id else fail Refusal.not_booked
  record = @berths.sign_on(seen, record_id, day)
  @seafarer(id).file_service(record, none, is_confirmed: false) catch _ {
    panic("the record's id is new, and no contract is over 12 months")
  }
}

spec fn gains_record(now: Seafarer, was: Seafarer, berth: Berth) -> Bool {
  identical(now, Seafarer { ..was, services: now.services }) and any record in now.services {
    is_record_of(record, berth.vacancy) and is_permutation(now.services, was.services + [record])
  }
}
