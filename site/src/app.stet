// Crew Ready to Join: a seafarer directory that shortlists people whose papers will last the
// voyage.
import icons { Icon }
import site
import widgets/dialog { ConfirmDialog }
import widgets/tabs { Tabs }
import widgets/toasts { ToastList }
import widgets/tooltips { Tooltips }
import ./rules/berth_status { status }
import ./state/directory
import ./state/moving
import ./state/open_file
import ./state/tab_request
import ./views/berth_list { BerthList }
import ./views/desk { Desk }
import ./views/move_form { MoveForm }
import ./views/roster { Roster }
import ./views/seafarer_file { SeafarerFile }
import ./views/wording

const config = site.Config { base: "./" }

table Screen | label: Str {
  shortlist  | "Shortlist"
  berths     | "Berths"
  everyone   | "Directory"
}

view Page() {
  var screen = Screen.shortlist

  live troubled = directory.berths.all.count(
    berth => status(berth, directory.crew, directory.today).needs_attention
  )

  <header class="masthead">
    <span class="name"><Icon name={icons.anchor}/>"Crew Ready to Join"</span>
    <Tabs
      id="screens"
      aria-label="Screens"
      items={Screen.all}
      selected={@screen}
      on.select={@screen = value}
    >
      view label(item) {
        {item.label}
        if item == :berths and @troubled > 0 {
          " " <span class="troubled">"{@troubled}"</span> <span class="sr-only">" to look at"</span>
        }
      }
    </Tabs>
    <p class="today">"Today is {wording.date(directory.today)}"</p>
  </header>
  <main>
    if directory.is_unreadable {
      <p class="alert warning" role="alert">
        "The directory that was saved here couldn't be read, so this is the sample."
      </p>
    }
    <tabs.Panel id="screens">
      match @screen {
        :shortlist => <Desk/>
        :berths => <BerthList
          on.open={
            @screen = :shortlist
            tab_request.open_berth(value)
          }
        />
        :everyone => <Roster/>
      }
    </tabs.Panel>
  </main>
  if open_file.seafarer is some(seafarer) {
    <SeafarerFile
      key={seafarer.id}
      seafarer={seafarer}
      vacancy={open_file.vacancy}
      own_berth={open_file.own_berth}
      on.close={open_file.close()}
    />
  }
  if moving.berth is some(seen) {
    <MoveForm
      key={seen.id}
      seen={seen}
      on.move={tab_request.follow_move(seen, value)}
      on.close={moving.end()}
    />
  }
  <ConfirmDialog/>
  <ToastList/>
  <Tooltips/>
}
