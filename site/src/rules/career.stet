// A whole career's sea time so far, record by record and by rank and vessel type.
import ./calendar { Period, RecordedDay, first_recorded_day }
import ./experience { window }
import ./logbook { Logbook, Service, days_aboard, days_served }
import ./seafarer { Seafarer }
import ./trade { Rank, VesselType }

// `served` is the record's days up to today, and `counted` leaves out any that another has.
pub data Line { service: Service, served: Int, counted: Int }

pub data Total { rank: Rank, vessel_type: VesselType, days: Int }

pub data Career { lines: List<Line>, totals: List<Total>, days: Int }

pub fn career(seafarer: Seafarer, today: RecordedDay) -> Career {
  claim result.days == days_aboard(seafarer.services, first_recorded_day, today + 1)
  claim are_totals(result.totals, seafarer.services, first_recorded_day, today + 1)
  claim result.lines.size == seafarer.services.size and every at, line in result.lines {
    line.service == seafarer.services[at]
      and line.counted == days_served(
        seafarer.services,
        first_recorded_day,
        today + 1,
        it => it.id == line.service.id,
      )
  }

  book = Logbook.of(seafarer.services, window(:career, today))
  lines = seafarer.services.map(service => Line {
    service,
    served: max(0, min(service.signed_off, today) - service.signed_on + 1),
    counted: book.days_where(it => it.id == service.id),
  })

  Career { lines, totals: totals(book), days: book.days() }
}

pub spec fn days_as(
  services: [Service],
  from: Int,
  until: Int,
  rank: Rank,
  vessel_type: VesselType,
) -> Int {
  days_served(services, from, until, it => it.rank == rank and it.vessel_type == vessel_type)
}

// Each total is right, and each rank and vessel type that has any days is there just once.
pub spec fn are_totals(totals: [Total], services: [Service], from: Int, until: Int) -> Bool {
  (every it in totals {
    it.days == days_as(services, from, until, it.rank, it.vessel_type)
  })
    and every rank: Rank {
      every kind: VesselType {
        totals.count(it => it.rank == rank and it.vessel_type == kind)
          == Int(days_as(services, from, until, rank, kind) > 0)
      }
    }
}

fn totals(book: Logbook) -> List<Total> {
  claim are_totals(result, book.services, book.window.first, book.window.last + 1)

  var found = List<Total>()
  for at, rank in Rank.all {
    for place, vessel_type in VesselType.all {
      invariant are_totals_so_far(found, book, at, place)

      days = book.days_where(it => it.rank == rank and it.vessel_type == vessel_type)
      if days > 0 { found.push(Total { rank, vessel_type, days }) }
    }
  }

  found
}

// The same as `are_totals`, for the ranks before `at` and that rank's types before `place`.
spec fn are_totals_so_far(found: [Total], book: Logbook, at: Int, place: Int) -> Bool {
  (from, until) = (book.window.first, book.window.last + 1)
  (every it in found {
    it.days == days_as(book.services, from, until, it.rank, it.vessel_type)
  })
    and every rank: Rank {
      every kind: VesselType {
        is_done = Int(rank) < at or (Int(rank) == at and Int(kind) < place)
        found.count(it => it.rank == rank and it.vessel_type == kind)
          == Int(is_done and days_as(book.services, from, until, rank, kind) > 0)
      }
    }
}

pub fn Career.repeated_days(self) -> Int { @lines.sum(line => line.served - line.counted) }

// The days that another record has. They're always its first ones, since the other began sooner.
pub fn Line.repeated(self) -> Period? {
  if @counted >= @served { return none }
  Period { first: @service.signed_on, last: @service.signed_on + @served - @counted - 1 }
}
