// One seafarer's file, in a sheet over the page.
import avatar { Avatar }
import icons { Icon }
import widgets/dialog { Sheet }
import widgets/tabs { Tabs }
import ../rules/berth { Berth }
import ../rules/judging { as_judged }
import ../rules/readiness { standing }
import ../rules/seafarer { Seafarer }
import ../rules/vacancy { Vacancy }
import ../state/directory
import ./documents { Documents }
import ./rank_form { RankForm }
import ./records { Records }
import ./sea_time { SeaTime }
import ./verdict { Verdict }
import ./wording

table Part  | label: Str {
  sea_time  | "Sea time"
  records   | "Service records"
  documents | "Documents"
}

pub view SeafarerFile(seafarer: Seafarer, vacancy: Vacancy?, own_berth: Berth?, on.close) {
  // A vacancy in another rank has no bearing on them.
  live relevant = if vacancy?.rank == seafarer.rank { vacancy } else { none }

  live judged = as_judged(seafarer, own_berth)

  live commitments = wording.commitments(seafarer, directory.today, :officer)

  // The file opens at what the officer most likely came for.
  var part = if @relevant is some(it) and standing(@judged, it, directory.today) == :after_renewal {
    Part.documents
  } else {
    Part.sea_time
  }

  var is_changing_rank = false

  <Sheet side={:right} class="file" aria-label={seafarer.name} on.close={on.close()}>
    <header>
      <Avatar name={seafarer.name} aria-hidden="true"/>
      <hgroup>
        <h2>{seafarer.name}</h2>
        <p>
          "{seafarer.rank.label}, from {seafarer.hometown}. "
          if @commitments.is_empty() { "Available now." } else { {@commitments.join(" ")} }
        </p>
      </hgroup>
      <button class="ghost icon" aria-label="Close" on.click={on.close()}>
        <Icon name={icons.x}/>
      </button>
      <button class="small rank" on.click={@is_changing_rank = true}>
        <Icon name={icons.pencil}/>"Change rank"
      </button>
    </header>
    if @relevant is some(it) { <Verdict seafarer={@judged} vacancy={it}/> }
    <Tabs
      id="file"
      aria-label="Parts of the file"
      items={Part.all}
      selected={@part}
      on.select={@part = value}
    >
      view label(item) { {item.label} }
    </Tabs>
    <tabs.Panel id="file">
      match @part {
        :sea_time => <SeaTime seafarer={seafarer}/>
        :records => <Records seafarer={seafarer}/>
        :documents => <Documents key={seafarer.id} seafarer={@judged} vacancy={@relevant}/>
      }
    </tabs.Panel>
  </Sheet>
  if @is_changing_rank {
    <RankForm seafarer={seafarer} on.close={@is_changing_rank = false}/>
  }
}
