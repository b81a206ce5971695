// A form's Save, and the questions that it asks before it files an unlikely date or replaces what
// another tab has saved.
import widgets/dialog
import ../rules/calendar { Period, RecordedDay }
import ../rules/logbook { Service }
import ../rules/renewals { new_expiry }
import ../rules/seafarer { Objection, Seafarer }
import ../rules/trade { Paper, Rank }
import ../rules/vacancy { longest_contract }
import ../state/directory
import ./wording

// What a form has to put in someone's file.
pub type Entry = paper(Paper, expires: RecordedDay) | service(Service) | rank(Rank)

// Asks about each objection and tries again, until the entry is filed or the officer goes back.
// Returns whether it was filed. `first_seen` is the person's file as it was when the form appeared.
pub fn save(entry: Entry, first_seen: Seafarer) -> Bool {
  var seen = copy first_seen, is_confirmed = false
  loop {
    file(entry, seen, is_confirmed) catch objection {
      match objection {
        :unlikely_date => {
          is_confirmed = await may_save_anyway(entry)
          if not is_confirmed { return false }
        }
        :changed_since => {
          seen = directory.newest(seen.id)
          if not await may_replace(entry, seen) { return false }
        }
      }

      continue
    }

    return true
  }
}

fn file(entry: Entry, seen: Seafarer, is_confirmed: Bool) fails Objection {
  match entry {
    :paper(paper, expires) =>
      directory.file_paper(seen.id, paper, expires, seen.papers.get(paper), is_confirmed)
    :service(service) =>
      directory.file_service(seen.id, service, seen.service(service.id), is_confirmed)
    :rank(rank) => directory.file_rank(seen.id, rank, seen.rank)
  }
}

fn may_save_anyway(entry: Entry) -> Bool {
  match entry {
    :paper(paper, expires) => {
      (entered, latest) = (wording.date(expires), wording.date(new_expiry(paper, directory.today)))
      await ask(
        "Is this date right?",
        "You entered {entered}, but one issued today would be valid only through {latest}.",
        "Save anyway",
      )
    }
    :service(service) => {
      dates = "{wording.date(service.signed_on)} to {wording.date(service.signed_off)}"
      days = Period { first: service.signed_on, last: service.signed_off }.days()
      await ask(
        "Are these dates right?",
        "{dates} is {wording.days(days)}, which is over {wording.months(longest_contract)}.",
        "Save anyway",
      )
    }
    :rank(_) => panic("a rank has no date")
  }
}

fn may_replace(entry: Entry, newest: Seafarer) -> Bool {
  on_file: Text? = match entry {
    :paper(paper, _) => newest.papers.get(paper).map(it => "valid through {wording.date(it)}")
    :service(service) => newest.service(service.id).map(it => wording.record(it))
    :rank(_) => Text(newest.rank.label)
  }

  detail: Text = if on_file is some(text) { "It now says: {text}." } else { "It has been removed." }
  await ask("This has been changed in another tab", detail, "Save mine instead")
}

fn ask(title: Str, detail: Str, accept: Str) -> Bool {
  await dialog.confirm(
    title,
    detail: detail,
    accept: accept,
    decline: "Go back",
    is_destructive: true,
  )
}
