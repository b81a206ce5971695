// A career's contracts along the years, with a lane for each rank.
import time
import ../rules/calendar { Day, Period, date_of }
import ../rules/career { Career, Line }
import ../rules/trade { Rank, VesselType }
import ../state/directory
import ./bars { Bar }
import ./wording

// The table of records says the same, so screen readers are spared it.
pub view CareerChart(career: Career) {
  live services = career.lines.map(line => line.service)
  live first_year = date_of(@services.map(it => it.signed_on).min() else directory.today).year
  live last_year = date_of(@services.map(it => it.signed_off).max() else directory.today).year
  live span = years(@first_year, max(@last_year, date_of(directory.today).year))

  <div class="career" aria-hidden="true">
    for rank in Rank.all if @services.any(it => it.rank == rank) {
      <small>{rank.label}</small>
      <div class="lane">
        <Lane lines={career.lines.filter(it => it.service.rank == rank)} span={@span}/>
      </div>
    }
    <YearScale span={@span}/>
    <ul class="legend">
      for kind in VesselType.all if @services.any(it => it.vessel_type == kind) {
        <li><i class="type-{kind.name}"></i>{kind.label}</li>
      }
      if career.repeated_days() > 0 {
        <li><i class="repeated"></i>"On two records, counted once"</li>
      }
    </ul>
  </div>
}

view Lane(lines: [Line], span: Period) {
  for line in lines key line.service.id {
    service = line.service
    tip =
      "{service.vessel}, {wording.date(service.signed_on)} to {wording.date(service.signed_off)}"
    <Bar
      class="contract type-{service.vessel_type.name}"
      period={Period { first: service.signed_on, last: service.signed_off }}
      span={span}
      data-tip={tip}
    />
    if line.repeated() is some(repeated) {
      <Bar
        class="repeated"
        period={repeated}
        span={span}
        data-tip="{wording.days(repeated.days())} already counted"
      />
    }
  }
}

// A long career has room for only some of its years.
view YearScale(span: Period) {
  live first = date_of(span.first).year
  live last = date_of(span.last).year
  live step = (@last - @first) / 7 + 1

  <div class="scale">
    for year in @first..=@last {
      <Bar class="year" period={years(year, year)} span={span}>
        if (year - @first) % @step == 0 { "{year}" }
      </Bar>
    }
  </div>
}

fn years(first: Int, last: Int) -> Period {
  Period { first: new_year(first), last: new_year(last + 1) - 1 }
}

fn new_year(year: Int) -> Day {
  date = time.Date.of(year, 1, 1) else panic("the year is outside the calendar")
  date.day_number()
}
