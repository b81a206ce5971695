// A candidate's leave and papers, drawn against the contract and its margin.
import ../rules/calendar { Period }
import ../rules/passage { Phase, chart_span, legs }
import ../rules/shortlist { Candidate }
import ../rules/vacancy { Vacancy }
import ../state/directory
import ./bars { Bar }
import ./wording

// The sentences under it say the same, so screen readers are spared it.
pub view VoyageChart(candidate: Candidate, vacancy: Vacancy) {
  live span = chart_span(vacancy, directory.today)
  live contract = Period { first: vacancy.joining, last: vacancy.contract_end(vacancy.joining) }
  live margin_end = vacancy.margin_end(vacancy.joining)

  <div class="chart" aria-hidden="true">
    <Bar class="band contract" period={@contract} span={@span}>"Contract"</Bar>
    if @margin_end > @contract.last {
      <Bar
        class="band margin"
        period={Period { first: @contract.last + 1, last: @margin_end }}
        span={@span}
      >
        "Margin"
      </Bar>
    }
    for leg in legs(candidate, vacancy, directory.today, @span) key leg.period.first {
      <Bar
        class="leg phase-{leg.phase.name}"
        period={leg.period}
        span={@span}
        data-tip={wording.leg(leg, @span)}
      />
    }
    // A booking that begins past the chart's edge is an arrow there.
    for booking in candidate.seafarer.bookings if booking.joining > @span.last {
      <Bar
        class="beyond"
        period={Period { first: @span.last, last: @span.last }}
        span={@span}
        data-tip="Booked from {wording.date(booking.joining)}"
      />
    }
    for renewal in candidate.renewals if @span.has(renewal.expires) {
      <Bar
        class="expiry"
        period={Period { first: renewal.expires, last: renewal.expires }}
        span={@span}
        data-tip="{renewal.paper.label} expires {wording.date(renewal.expires)}"
      />
    }
  </div>
}

pub view VoyageLegend() {
  <ul class="legend" aria-hidden="true">
    for phase in Phase.all { <li><i class="phase-{phase.name}"></i>{phase.label}</li> }
    <li><i class="expiry"></i>"Expiry"</li>
  </ul>
}
