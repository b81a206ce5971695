// Everyone on the agency's books, to search and sort.
import fields { Fields }
import extra/data_table { DataTable, FilterOption, column }
import widgets/dialog
import ../rules/calendar { Day, RecordedDay }
import ../rules/experience { window }
import ../rules/logbook { Logbook }
import ../rules/seafarer { Seafarer, Whereabouts }
import ../rules/trade { Rank, VesselType }
import ../state/directory
import ../state/heading
import ./file_link { FileLink }
import ./wording

data PersonRow is Fields {
  id: Int,
  name: Text,
  hometown: Text,
  rank: Rank,
  rank_label: Text,
  whereabouts: Whereabouts,
  bookings: Text,
  free_from: Day,
  usual_type: Text,
  days_in_rank: Int,
  days: Int,
  next_expiry: Day?,
  next_paper: Text,
}

fn row_for(seafarer: Seafarer, today: RecordedDay) -> PersonRow {
  book = Logbook.of(seafarer.services, window(:career, today))
  usual_type = VesselType.all.max_by(kind => book.days_where(it => it.vessel_type == kind))
  next = seafarer.papers.map((paper, expires) => (expires, paper.short)).min()
  PersonRow {
    id: seafarer.id,
    name: seafarer.name,
    hometown: seafarer.hometown,
    rank: seafarer.rank,
    rank_label: seafarer.rank.label,
    whereabouts: seafarer.whereabouts(today),
    bookings: booked_ships(seafarer),
    free_from: seafarer.free_for_good(today),
    usual_type: if book.days() > 0 and usual_type is some(kind) { kind.label } else { "" },
    days_in_rank: book.days_where(it => it.rank == seafarer.rank),
    days: book.days(),
    next_expiry: next?.0,
    next_paper: next?.1 else "",
  }
}

fn booked_ships(seafarer: Seafarer) -> Text {
  soonest_first = seafarer.bookings.sorted_by(it => it.joining)
  soonest_first.map(it => "Booked for {it.ship}, {wording.date(it.joining)}.").join(" ")
}

// Days are numbers here, which nobody would search for.
fn columns() -> List<data_table.Column> {
  [
    column("name", "Name", also_shows: ["hometown"]),
    column(
      "rank",
      "Rank",
      options: Rank.all.map(it => FilterOption { value: it.name, label: it.label }),
      also_shows: ["rank_label"],
    ),
    column("usual_type", "Mostly on", filter: true),
    column(
      "whereabouts",
      "Status",
      options: Whereabouts.all.map(it => FilterOption { value: it.name, label: it.label }),
      also_shows: ["bookings"],
    ),
    column("free_from", "Free from", searchable: false),
    column("days_in_rank", "In rank", searchable: false),
    column("days", "All sea time", searchable: false),
    column("next_expiry", "First expiry", searchable: false),
  ]
}

pub view Roster() {
  live rows = directory.crew.map(seafarer => row_for(seafarer, directory.today))
  live table = data_table.table(@rows, row => "{row.id}", columns(), default_sort: "name")

  fn start_over() {
    detail = "Every change to ranks, documents and service records will be lost, and so will all the berths and their bookings."
    if await dialog.confirm(
      "Restore the sample directory?",
      detail: detail,
      accept: "Restore",
      is_destructive: true,
    ) {
      directory.restore_sample()
    }
  }

  <section class="roster">
    <header>
      <hgroup>
        <h1 id={heading.id} tabindex="-1">"Directory"</h1>
        <p>
          "{@rows.size.with_noun("seafarer", "seafarers")}, all made up. Your changes stay in this browser."
        </p>
      </hgroup>
      <button on.click={await start_over()}>"Restore the sample"</button>
    </header>
    <DataTable table={@table} label="Seafarers" empty="Nobody is on the books." cell={Cell}/>
  </section>
}

view Cell(row: PersonRow, field: Text) {
  match field {
    "name" => <div>
      <FileLink id={row.id} name={row.name}/> <small class="note">{row.hometown}</small>
    </div>
    "rank" => "{row.rank_label}"
    "usual_type" => "{row.usual_type}"
    "whereabouts" => <div>
      <span class="where {row.whereabouts.name}">{row.whereabouts.label}</span>
      if not row.bookings.is_empty() { <small class="note bookings">{row.bookings}</small> }
    </div>
    "free_from" => if row.free_from == directory.today {
      "Today"
    } else {
      {wording.date(row.free_from)}
    }
    "days_in_rank" => "{wording.sea_time(row.days_in_rank)}"
    "days" => "{wording.sea_time(row.days)}"
    else => if row.next_expiry is some(day) {
      <div>
        {wording.date(day)}
        if day < directory.today {
          <small class="note danger">"{row.next_paper}, expired"</small>
        } else {
          <small class="note">{row.next_paper}</small>
        }
      </div>
    }
  }
}
