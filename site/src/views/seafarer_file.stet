// One seafarer's file, in a sheet over the page.
import avatar { Avatar }
import icons { Icon }
import widgets/dialog { Sheet }
import widgets/tabs { Tabs }
import ../rules/seafarer { Seafarer }
import ../rules/vacancy { Vacancy }
import ../state/directory
import ./records { Records }
import ./sea_time { SeaTime }
import ./verdict { Verdict }
import ./wording

table Part | label: Str {
  sea_time | "Sea time"
  records  | "Service records"
}

pub view SeafarerFile(seafarer: Seafarer, vacancy: Vacancy?, on.close) {
  var part = Part.sea_time

  // A berth in another rank has no bearing on them.
  live berth = if vacancy?.rank == seafarer.rank { vacancy } else { none }

  <Sheet side={:right} class="file" aria-label={seafarer.name} on.close={on.close()}>
    <header>
      <Avatar name={seafarer.name} aria-hidden="true"/>
      <hgroup>
        <h2>{seafarer.name}</h2>
        <p>
          "{seafarer.rank.label}, from {seafarer.hometown}. "
          {wording.commitments(seafarer, directory.today) else "Available now."}
        </p>
      </hgroup>
      <button class="ghost icon" aria-label="Close" on.click={on.close()}>
        <Icon name={icons.x}/>
      </button>
    </header>
    if @berth is some(berth) { <Verdict seafarer={seafarer} vacancy={berth}/> }
    <Tabs
      id="file"
      aria-label="Parts of the file"
      items={Part.all}
      selected={@part}
      on.select={@part = value}
    >
      view label(item) { {item.label} }
    </Tabs>
    <tabs.Panel id="file">
      match @part {
        :sea_time => <SeaTime seafarer={seafarer}/>
        :records => <Records seafarer={seafarer}/>
      }
    </tabs.Panel>
  </Sheet>
}
