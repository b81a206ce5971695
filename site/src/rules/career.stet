// A whole career's sea time so far, record by record and by rank and vessel type.
import ./calendar { Period, RecordedDay }
import ./experience { window }
import ./logbook { Logbook, Service }
import ./seafarer { Seafarer }
import ./trade { Rank, VesselType }

// `served` is the record's days up to today, and `counted` leaves out any that another has.
pub data Line { service: Service, served: Int, counted: Int }

pub data Total { rank: Rank, vessel_type: VesselType, days: Int }

pub data Career { lines: List<Line>, totals: List<Total>, days: Int }

pub fn career(seafarer: Seafarer, today: RecordedDay) -> Career {
  book = Logbook.of(seafarer.services, window(:career, today))
  lines = seafarer.services.map(service => Line {
    service,
    served: max(0, min(service.signed_off, today) - service.signed_on + 1),
    counted: book.days_where(it => it.id == service.id),
  })

  Career { lines, totals: totals(book), days: book.days() }
}

fn totals(book: Logbook) -> List<Total> {
  var found = List<Total>()
  for rank in Rank.all {
    for vessel_type in VesselType.all {
      days = book.days_where(it => it.rank == rank and it.vessel_type == vessel_type)
      if days > 0 { found.push(Total { rank, vessel_type, days }) }
    }
  }

  found
}

pub fn Career.repeated_days(self) -> Int { @lines.sum(line => line.served - line.counted) }

// The days that another record has. They're always its first ones, since the other began sooner.
pub fn Line.repeated(self) -> Period? {
  if @counted >= @served { return none }
  Period { first: @service.signed_on, last: @service.signed_on + @served - @counted - 1 }
}
