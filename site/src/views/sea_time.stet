// A career's sea time, totaled by rank and vessel type.
import fields { Fields }
import extra/data_table { Table, column }
import ../rules/career { Career, career }
import ../rules/seafarer { Seafarer }
import ../state/directory
import ./career_chart { CareerChart }
import ./wording

data TotalRow is Fields { rank: Text, vessel_type: Text, days: Int }

pub view SeaTime(seafarer: Seafarer) {
  live found = career(seafarer, directory.today)
  live rows = @found.totals.map(total => TotalRow {
    rank: total.rank.label,
    vessel_type: total.vessel_type.label,
    days: total.days,
  })

  live columns = [
    column("rank", "Rank"),
    column("vessel_type", "Vessel type"),
    column("days", "Days"),
    column("months", "Sea time", numeric: true, has_data: false),
  ]
  live table =
    data_table.table(@rows, row => "{row.rank}, {row.vessel_type}", @columns, is_paged: false)

  <div id="sea-time" class="stack">
    <p>{summary(@found)}</p>
    if not @found.lines.is_empty() { <CareerChart career={@found}/> }
    <Table
      table={@table}
      label="Sea time by rank and vessel type"
      empty="No service is on record."
      class="in-pane"
    >
      view cell(row, field) {
        if field == "months" {
          {wording.sea_time(row.days)}
        } else {
          {@table.cell_text(row, field)}
        }
      }
    </Table>
  </div>
}

fn summary(career: Career) -> Text {
  total = "{wording.days(career.days)} at sea so far, or {wording.sea_time(career.days)} in months of 30 days."
  if career.repeated_days() == 0 { return total }
  "{total} That leaves out {wording.days(career.repeated_days())} that overlapping records repeat."
}
