// Crew Ready to Join: a seafarer directory that shortlists people whose papers will last the
// voyage.
import icons { Icon }
import site
import widgets/toasts { ToastList }
import widgets/tooltips { Tooltips }
import ./state/directory
import ./state/opened
import ./views/desk { Desk }
import ./views/seafarer_file { SeafarerFile }
import ./views/wording

const config = site.Config { base: "./" }

view Page() {
  <header class="masthead">
    <span class="name"><Icon name={icons.anchor}/>"Crew Ready to Join"</span>
    <p class="today">"Today is {wording.date(directory.today)}"</p>
  </header>
  <main>
    <Desk/>
  </main>
  if opened.seafarer is some(seafarer) {
    <SeafarerFile
      key={seafarer.id}
      seafarer={seafarer}
      vacancy={desk.vacancy}
      on.close={opened.close()}
    />
  }
  <ToastList/>
  <Tooltips/>
}
