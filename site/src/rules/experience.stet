// How much of a seafarer's sea time matters to a vacancy, and whether it's enough.
import ./calendar { Period, RecordedDay, first_recorded_day, is_months_after, months_after }
import ./logbook { Logbook, Service, days_aboard, days_served }
import ./seafarer { Seafarer }
import ./vacancy { LookBack, Vacancy }

// Sea time is reckoned in months of 30 days, whatever the calendar says.
pub const days_in_sea_month = 30

pub table Measure | label: Str {
  in_rank         | "In rank"
  on_type         | "On type"
  in_rank_on_type | "In rank on type"
}

pub data Tally { key measure: Measure, served: Int, wanted: Int }

pub fn Tally.is_met(self) -> Bool { @served >= @wanted }

// The days whose service counts. They end today, since the rest of a contract may never be served.
pub fn window(look_back: LookBack, today: RecordedDay) -> Period {
  claim never panics
  claim result.last == today
  claim match look_back {
    :career => result.first == first_recorded_day
    :ten_years => is_months_after(result.first - 1, today, -120)
    :five_years => is_months_after(result.first - 1, today, -60)
    :three_years => is_months_after(result.first - 1, today, -36)
  }

  years = look_back.years else return Period { first: first_recorded_day, last: today }
  Period { first: months_after(today, -12 * years) + 1, last: today }
}

pub fn counts_toward(vacancy: Vacancy, measure: Measure, service: Service) -> Bool {
  // It counts unless it's in another rank or on another type, and the measure asks about that.
  claim result
    == not ((measure != :on_type and service.rank != vacancy.rank)
      or (measure != :in_rank and every kind in vacancy.similar_types + [vacancy.vessel_type] {
        service.vessel_type != kind
      }))

  is_rank = service.rank == vacancy.rank
  is_type =
    service.vessel_type == vacancy.vessel_type or vacancy.similar_types.has(service.vessel_type)
  match measure {
    :in_rank => is_rank
    :on_type => is_type
    :in_rank_on_type => is_rank and is_type
  }
}

fn months_wanted(vacancy: Vacancy, measure: Measure) -> Int {
  match measure {
    :in_rank => vacancy.months_in_rank
    :on_type => vacancy.months_on_type
    :in_rank_on_type => vacancy.months_in_rank_on_type
  }
}

// The calendar days, in the years looked at, whose record counts toward `measure`.
pub spec fn sea_days(
  seafarer: Seafarer,
  vacancy: Vacancy,
  today: RecordedDay,
  measure: Measure,
) -> Int {
  first = window(vacancy.look_back, today).first
  days_served(
    seafarer.services,
    first,
    today + 1,
    service => counts_toward(vacancy, measure, service),
  )
}

// One tally for each measure, in days.
pub fn tallies(seafarer: Seafarer, vacancy: Vacancy, today: RecordedDay) -> List<Tally> {
  claim result.map(tally => tally.measure) == [:in_rank, :on_type, :in_rank_on_type]
  claim every tally in result {
    tally.served == sea_days(seafarer, vacancy, today, tally.measure)
  }

  claim result[0].wanted == 30 * vacancy.months_in_rank
    and result[1].wanted == 30 * vacancy.months_on_type
    and result[2].wanted == 30 * vacancy.months_in_rank_on_type

  // However the records overlap, nobody is credited with more days than they've spent aboard.
  claim every tally in result {
    tally.served
      <= days_aboard(seafarer.services, window(vacancy.look_back, today).first, today + 1)
  }

  book = Logbook.of(seafarer.services, window(vacancy.look_back, today))
  Measure.all.map(measure => Tally {
    measure,
    served: book.days_where(service => counts_toward(vacancy, measure, service)),
    wanted: months_wanted(vacancy, measure) * days_in_sea_month,
  })
}
