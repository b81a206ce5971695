// Copies the shortlist as plain text, to paste into a message to the owner.
import icons { Icon }
import widgets/toasts
import ../rules/calendar { RecordedDay }
import ../rules/readiness { Standing }
import ../rules/shortlist { Candidate, Shortlist }
import ../rules/vacancy { Vacancy }
import ../state/directory
import ./wording

pub view CopyButton(shortlist: Shortlist, vacancy: Vacancy) {
  fn copy_letter() {
    if await Clipboard.write(letter(shortlist, vacancy, directory.today)) {
      toasts.show("The shortlist is copied.", kind: :success)
    } else {
      toasts.show("This browser wouldn't copy it.", kind: :error)
    }
  }

  <button
    class="primary"
    disabled={shortlist.ready.is_empty() and shortlist.after_renewal.is_empty()}
    on.click={await copy_letter()}
  >
    <Icon name={icons.clipboard_copy}/>"Copy the shortlist"
  </button>
}

fn letter(shortlist: Shortlist, vacancy: Vacancy, today: RecordedDay) -> Text {
  until = wording.date(vacancy.margin_end(vacancy.joining))
  var lines: List<Text> = [
    "{wording.title(vacancy)}, as of {wording.date(today)}",
    "Joins {wording.date(vacancy.joining)} for {wording.months(vacancy.months)}. Papers must last through {until}.",
  ]

  for (standing, candidates) in [
    (Standing.ready, shortlist.ready),
    (Standing.after_renewal, shortlist.after_renewal),
  ] {
    if candidates.is_empty() { continue }
    lines.push("\n{standing.label}")
    for at, candidate in candidates { lines.push("{at + 1}. {entry(candidate, vacancy, today)}") }
  }

  lines.join("\n")
}

fn entry(candidate: Candidate, vacancy: Vacancy, today: RecordedDay) -> Text {
  slack = wording.slack(candidate.earliest, vacancy.joining).lower_ascii()
  tallies = candidate.tallies.map(it => "{it.measure.label}: {wording.sea_time(it.served)}.")
  lines: List<Text> = [
    "{candidate.seafarer.name}, from {wording.date(candidate.earliest)} ({slack})",
    tallies.join(" "),
  ]
  (lines + wording.story(candidate, vacancy, today, :shipowner)).join("\n   ")
}
