// How much of a seafarer's sea time matters to a vacancy, and whether it's enough.
import ./calendar { Period, RecordedDay, first_recorded_day, months_after }
import ./logbook { Logbook, Service, days_aboard }
import ./seafarer { Seafarer }
import ./vacancy { LookBack, Vacancy }

// Sea time is reckoned in months of 30 days, whatever the calendar says.
pub const days_in_sea_month = 30

pub table Measure | label: Str {
  in_rank         | "In rank"
  on_type         | "On type"
  in_rank_on_type | "In rank on type"
}

pub data Tally { key measure: Measure, served: Int, wanted: Int }

pub fn Tally.is_met(self) -> Bool { @served >= @wanted }

// The days whose service counts. They end today, since the rest of a contract may never be served.
pub fn window(look_back: LookBack, today: RecordedDay) -> Period {
  claim result.last == today

  years = look_back.years else return Period { first: first_recorded_day, last: today }
  Period { first: months_after(today, -12 * years) + 1, last: today }
}

pub fn counts_toward(vacancy: Vacancy, measure: Measure, service: Service) -> Bool {
  is_rank = service.rank == vacancy.rank
  is_type =
    service.vessel_type == vacancy.vessel_type or vacancy.similar_types.has(service.vessel_type)
  match measure {
    :in_rank => is_rank
    :on_type => is_type
    :in_rank_on_type => is_rank and is_type
  }
}

fn months_wanted(vacancy: Vacancy, measure: Measure) -> Int {
  match measure {
    :in_rank => vacancy.months_in_rank
    :on_type => vacancy.months_on_type
    :in_rank_on_type => vacancy.months_in_rank_on_type
  }
}

// One tally for each measure, in days.
pub fn tallies(seafarer: Seafarer, vacancy: Vacancy, today: RecordedDay) -> List<Tally> {
  // However the records overlap, nobody is credited with more days than they've spent aboard.
  claim every tally in result {
    tally.served
      <= days_aboard(seafarer.services, window(vacancy.look_back, today).first, today + 1)
  }

  book = Logbook.of(seafarer.services, window(vacancy.look_back, today))
  Measure.all.map(measure => Tally {
    measure,
    served: book.days_where(service => counts_toward(vacancy, measure, service)),
    wanted: months_wanted(vacancy, measure) * days_in_sea_month,
  })
}
