// How many people there would be to choose from, if the joining date moved.
import ./berth { Berth }
import ./calendar { RecordedDay, last_recorded_day }
import ./judging { as_judged }
import ./readiness { availability, is_qualified, standing }
import ./relation { Relation }
import ./renewals { could_join }
import ./seafarer { Seafarer }
import ./vacancy { Vacancy }

part proofs/outlook

const days_shown = 84

// `after_renewal` has only those whose renewals would be done in time.
pub data Prospect { key day: RecordedDay, ready: Int, after_renewal: Int }

// Twelve weeks that include the joining date. They're counted in whole blocks from today, so that
// they stay put while the date is dragged across them. On a booked berth's own shortlist, each day
// counts as if that berth had moved there. Elsewhere it counts as a request for that day would.
pub fn outlook(
  crew: [Seafarer],
  vacancy: Vacancy,
  opened_berth: Berth?,
  today: RecordedDay,
) -> List<Prospect> {
  claim every it in result { is_right(it, crew, vacancy, opened_berth, today) }

  // The slider finds a day by its place, so they have no gaps and include the joining date.
  claim not result.is_empty() and every at, it in result { it.day == result[0].day + at }
  claim result[0].day <= vacancy.joining < result[0].day + result.size

  qualified = crew.filter(seafarer => is_qualified(seafarer, vacancy, today))
  first = vacancy.joining - (vacancy.joining - today).floor_mod(days_shown)
  relation = Relation.of(vacancy, opened_berth)
  var prospects = List<Prospect>(), asked = copy vacancy
  for day in first..min(first + days_shown, last_recorded_day + 1) {
    invariant asked == Vacancy { ..vacancy, joining: asked.joining }
    invariant prospects.size == day - first and every at, it in prospects {
      it.day == first + at and is_right(it, crew, vacancy, opened_berth, today)
    }

    asked.joining = day
    proof next_is_right(crew, vacancy, opened_berth, asked, today)
    prospects.push(prospect(qualified, asked, own_berth_for(asked, relation), today))
  }

  prospects
}

// A booked berth moves along with its own shortlist. Any other stays where it is, so it's the own
// berth of one column at most.
fn own_berth_for(asked: Vacancy, relation: Relation) -> Berth? {
  if relation.movable_berth() is some(berth) { return berth.moved_to(asked.joining) }
  Relation.of(asked, relation.opened_berth()).own_berth()
}

fn prospect(
  qualified: [Seafarer],
  asked: Vacancy,
  own_berth: Berth?,
  today: RecordedDay,
) -> Prospect {
  Prospect {
    day: asked.joining,
    ready: qualified.count(it => availability(as_judged(it, own_berth), asked) == :ready),
    after_renewal: qualified.count(
      it => availability(as_judged(it, own_berth), asked) == :after_renewal
        and could_join(as_judged(it, own_berth), asked, today, asked.joining)
    ),
  }
}

// The counts are those that the shortlist would have for that day.
spec fn is_right(
  prospect: Prospect,
  crew: [Seafarer],
  vacancy: Vacancy,
  opened_berth: Berth?,
  today: RecordedDay,
) -> Bool {
  asked = Vacancy { ..vacancy, joining: prospect.day }
  own_berth = Relation.of(asked, once_moved(opened_berth, vacancy, prospect.day)).own_berth()
  counts_right(prospect, crew, asked, own_berth, today)
}

// The opened berth as a column takes it to be, which is moved if it's booked and the request's own.
spec fn once_moved(opened_berth: Berth?, vacancy: Vacancy, day: RecordedDay) -> Berth? {
  berth = try opened_berth
  if berth.seafarer_id is not none and berth.vacancy.is_same_as(vacancy) {
    berth.moved_to(day)
  } else {
    berth
  }
}

spec fn counts_right(
  prospect: Prospect,
  crew: [Seafarer],
  asked: Vacancy,
  own_berth: Berth?,
  today: RecordedDay,
) -> Bool {
  prospect.ready == crew.count(it => standing(as_judged(it, own_berth), asked, today) == :ready)
    and prospect.after_renewal == crew.count(
      it => standing(as_judged(it, own_berth), asked, today) == :after_renewal
        and could_join(as_judged(it, own_berth), asked, today, asked.joining)
    )
}
