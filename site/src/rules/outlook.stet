// How many people there would be to choose from, if the joining date moved.
import ./berth { Berth }
import ./calendar { RecordedDay, last_recorded_day }
import ./judging { as_judged }
import ./readiness { availability, is_qualified, standing }
import ./relation { Relation }
import ./renewals { could_join }
import ./seafarer { Seafarer }
import ./vacancy { Vacancy }

const days_shown = 84

// `after_renewal` has only those whose renewals would be done in time.
pub data Prospect { key day: RecordedDay, ready: Int, after_renewal: Int }

// Twelve weeks that include the joining date. They're counted in whole blocks from today, so that
// they stay put while the date is dragged across them. On a booked berth's own shortlist, each day
// counts as if that berth had moved there. Elsewhere it counts as a request for that day would.
pub fn outlook(
  crew: [Seafarer],
  vacancy: Vacancy,
  opened_berth: Berth?,
  today: RecordedDay,
) -> List<Prospect> {
  claim every it in result {
    counts_right(
      it,
      crew,
      Vacancy { ..vacancy, joining: it.day },
      if opened_berth is some(berth)
          and berth.seafarer_id is not none
          and berth.vacancy.is_same_as(vacancy) {
        berth.moved_to(it.day)
      } else {
        opened_berth
      },
      today,
    )
  }

  // The slider finds a day by its place, so they have no gaps and include the joining date.
  claim not result.is_empty() and every at, it in result { it.day == result[0].day + at }
  claim result[0].day <= vacancy.joining < result[0].day + result.size

  qualified = crew.filter(seafarer => is_qualified(seafarer, vacancy, today))
  first = vacancy.joining - (vacancy.joining - today).floor_mod(days_shown)
  movable = Relation.of(vacancy, opened_berth).movable_berth()
  var prospects = List<Prospect>(), moved = copy vacancy
  for day in first..min(first + days_shown, last_recorded_day + 1) {
    invariant moved == Vacancy { ..vacancy, joining: moved.joining }
    invariant every it in prospects {
      counts_right(
        it,
        crew,
        Vacancy { ..vacancy, joining: it.day },
        if movable is some(berth) { berth.moved_to(it.day) } else { opened_berth },
        today,
      )
    }

    invariant prospects.size == day - first and every at, it in prospects { it.day == first + at }

    moved.joining = day
    on_the_day = if movable is some(berth) { some(berth.moved_to(day)) } else { opened_berth }

    // The joining date has no bearing on who qualifies.
    prove every it in crew {
      is_qualified(it, moved, today) == is_qualified(it, vacancy, today)
    }

    prove qualified == crew.filter(it => is_qualified(it, moved, today))
    proof counts_only_the_qualified(crew, moved, on_the_day, today)
    prove counts_right(
      prospect(qualified, moved, on_the_day, today),
      crew,
      moved,
      on_the_day,
      today,
    )
    prospects.push(prospect(qualified, moved, on_the_day, today))
  }

  prospects
}

// The counts are those that the shortlist for `vacancy` would have.
pub spec fn counts_right(
  prospect: Prospect,
  crew: [Seafarer],
  vacancy: Vacancy,
  opened_berth: Berth?,
  today: RecordedDay,
) -> Bool {
  own_berth = Relation.of(vacancy, opened_berth).own_berth()
  prospect.ready == crew.count(it => standing(as_judged(it, own_berth), vacancy, today) == :ready)
    and prospect.after_renewal == crew.count(
      it => standing(as_judged(it, own_berth), vacancy, today) == :after_renewal
        and could_join(as_judged(it, own_berth), vacancy, today, vacancy.joining)
    )
}

fn prospect(
  qualified: [Seafarer],
  vacancy: Vacancy,
  opened_berth: Berth?,
  today: RecordedDay,
) -> Prospect {
  own_berth = Relation.of(vacancy, opened_berth).own_berth()
  Prospect {
    day: vacancy.joining,
    ready: qualified.count(it => availability(as_judged(it, own_berth), vacancy) == :ready),
    after_renewal: qualified.count(
      it => availability(as_judged(it, own_berth), vacancy) == :after_renewal
        and could_join(as_judged(it, own_berth), vacancy, today, vacancy.joining)
    ),
  }
}

// A booking has no bearing on who qualifies, so those who don't can be left out beforehand.
proof fn counts_only_the_qualified(
  crew: [Seafarer],
  vacancy: Vacancy,
  opened_berth: Berth?,
  today: RecordedDay,
) {
  spec qualified = crew.filter(it => is_qualified(it, vacancy, today))
  claim counts_right(
    prospect(qualified, vacancy, opened_berth, today),
    crew,
    vacancy,
    opened_berth,
    today,
  )
}
