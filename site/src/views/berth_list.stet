// The berths that have been kept, soonest first.
import fields { Fields }
import extra/data_table { Table, actions_column, column }
import ../rules/berth { Berth }
import ../state/directory
import ../state/heading
import ./berth_buttons { BerthButtons }
import ./file_link { FileLink }
import ./status_note { StatusNote }
import ./wording

data BerthRow is Fields { id: Int, ship: Text, rank: Text, joins: Text, ends: Text, person: Text }

fn row_for(berth: Berth) -> BerthRow {
  BerthRow {
    id: berth.id,
    ship: berth.vacancy.ship.trim(),
    rank: berth.vacancy.rank.label,
    joins: wording.date(berth.vacancy.joining),
    ends: wording.date(berth.booking().contract_end),
    person: berth.seafarer_id.map(id => directory.newest(id).name) else "Nobody",
  }
}

// The order is part of the answer, so it can't be sorted away.
fn columns() -> List<data_table.Column> {
  [
    column("ship", "Ship", sortable: false),
    column("rank", "Rank", sortable: false),
    column("joins", "Contract", sortable: false),
    column("person", "Person", sortable: false),
    column("status", "Status", sortable: false, has_data: false),
    actions_column("Actions", width: 290),
  ]
}

pub view BerthList(on.open: Berth) {
  live rows = directory.berths.by_joining_date().map(row_for)
  live table = data_table.table(@rows, row => "{row.id}", columns())

  <section id="berths" class="berths">
    <hgroup>
      <h1 id={heading.id} tabindex="-1">"Berths"</h1>
      <p>"In order of joining date. Open one for its shortlist."</p>
    </hgroup>
    <Table
      table={@table}
      label="Berths"
      empty="None yet. Enter a request under Shortlist, and choose “Keep this berth”."
      class="in-pane"
    >
      view cell(row, field) {
        berth = directory.berths.with_id(row.id) else return
        match field {
          "ship" => <button class="link ship" on.click={on.open(berth)}>{row.ship}</button>
          "joins" => <div>{row.joins} <small class="note">"to {row.ends}"</small></div>
          "person" => if berth.seafarer_id is some(id) {
            <FileLink id={id} name={row.person} berth_id={berth.id}/>
          } else {
            <span class="muted">{row.person}</span>
          }
          "status" => <StatusNote berth={berth}/>
          "actions" => <div class="row buttons"><BerthButtons berth={berth}/></div>
          else => "{@table.cell_text(row, field)}"
        }
      }
    </Table>
    if not @rows.is_empty() { <data_table.Footer table={@table}/> }
  </section>
}
