// A seafarer's documents, and whether each would last the voyage.
import fields { Fields }
import icons { Icon }
import extra/data_table { Table, actions_column, column }
import ../rules/calendar { Day }
import ../rules/paper_check { Check, check, needed_through }
import ../rules/seafarer { Seafarer }
import ../rules/trade { Paper }
import ../rules/vacancy { Vacancy }
import ../state/directory
import ./document_form { DocumentForm }
import ./wording

data DocumentRow is Fields { paper: Paper, label: Text, expires: Day?, check: Check }

pub view Documents(seafarer: Seafarer, vacancy: Vacancy?) {
  var updating: Paper? = none

  live until = vacancy.map(it => needed_through(seafarer, it, directory.today))
  live rows = Paper.all.map(paper => DocumentRow {
    paper,
    label: paper.label,
    expires: seafarer.papers.get(paper),
    check: check(
      seafarer,
      paper,
      if vacancy is some(it) and it.papers.has(paper) { @until } else { none },
      directory.today,
    ),
  })

  live columns = [
    column("label", "Document"),
    column("expires", "Valid through"),
    column("check", "Status"),
    actions_column("Update"),
  ]
  live table = data_table.table(@rows, row => row.paper.name, @columns, is_paged: false)

  <div id="documents" class="stack">
    if @until is some(last_day) {
      <p>"For this berth, the required documents have to last through {wording.date(last_day)}."</p>
    }
    <Table table={@table} label="Documents" class="in-pane">
      view cell(row, field) {
        match field {
          "label" => "{row.label}"
          "expires" => if row.expires is some(day) { {wording.date(day)} } else { "—" }
          "check" => <span class="badge {tone(row.check)}">{row.check.label}</span>
          else => <button
            class="ghost icon small"
            aria-label="Update {row.label}"
            data-tip="Update"
            on.click={@updating = row.paper}
          >
            <Icon name={icons.pencil}/>
          </button>
        }
      }
    </Table>
  </div>
  if @updating is some(paper) {
    <DocumentForm seafarer={seafarer} paper={paper} on.close={@updating = none}/>
  }
}

table tone(check: Check) -> Literal {
  :lasts                          => "success"
  :renew                          => "warning"
  :missing                        => "danger"
  :valid or :expired or :not_held => "muted"
}
