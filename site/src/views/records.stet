// A seafarer's service records, and how many days each one adds.
import fields { Fields }
import icons { Icon }
import extra/data_table { Table, actions_column, column }
import ../rules/calendar { Day }
import ../rules/career { Line, career }
import ../rules/seafarer { Seafarer }
import ../state/directory
import ./record_form { RecordForm }
import ./wording

data RecordRow is Fields {
  id: Int,
  vessel: Text,
  vessel_type: Text,
  rank: Text,
  signed_on: Day,
  signed_off: Day,
  leave_days: Int,
  counted: Int,
  repeated: Int,
}

fn row_for(line: Line) -> RecordRow {
  RecordRow {
    id: line.service.id,
    vessel: line.service.vessel,
    vessel_type: line.service.vessel_type.label,
    rank: line.service.rank.label,
    signed_on: line.service.signed_on,
    signed_off: line.service.signed_off,
    leave_days: line.service.leave_days,
    counted: line.counted,
    repeated: line.served - line.counted,
  }
}

pub view Records(seafarer: Seafarer) {
  var editing: Int? = none

  live rows = career(seafarer, directory.today).lines.map(row_for)
  live columns = [
    column("vessel", "Ship"),
    column("rank", "Rank"),
    column("signed_on", "Signed on"),
    column("signed_off", "Signed off"),
    column("leave_days", "Leave"),
    column("counted", "Days counted"),
    actions_column("Edit"),
  ]
  live table = data_table.table(
    @rows,
    row => "{row.id}",
    @columns,
    default_sort: "-signed_on",
    is_paged: false,
  )

  <div id="records" class="stack">
    <div class="row">
      <p class="muted">"A day that's on two records goes to the one that began first."</p>
      <button class="small end" on.click={@editing = directory.new_id()}>
        <Icon name={icons.plus}/>"Add a record"
      </button>
    </div>
    <Table table={@table} label="Service records" empty="No service is on record." class="in-pane">
      view cell(row, field) {
        match field {
          "vessel" => <div>{row.vessel} <small class="note">{row.vessel_type}</small></div>
          "signed_on" => "{wording.date(row.signed_on)}"
          "signed_off" => <div>
            {wording.date(row.signed_off)}
            if row.signed_off >= directory.today {
              <small class="note">"Due off"</small>
            }
          </div>
          "leave_days" => "{row.leave_days} d"
          "counted" => <div>
            {@table.cell_text(row, field)}
            if row.repeated > 0 {
              <small class="note danger">"{wording.days(row.repeated)} repeated"</small>
            }
          </div>
          "actions" => <button
            class="ghost icon small"
            aria-label="Edit {row.vessel}, {wording.date(row.signed_on)}"
            data-tip="Edit"
            on.click={@editing = row.id}
          >
            <Icon name={icons.pencil}/>
          </button>
          else => "{@table.cell_text(row, field)}"
        }
      }
    </Table>
  </div>
  if @editing is some(id) {
    <RecordForm seafarer={seafarer} id={id} on.close={@editing = none}/>
  }
}
