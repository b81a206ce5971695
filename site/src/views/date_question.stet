// Asks before a form's Save files a date whose year may have been mistyped.
import widgets/dialog
import ../rules/calendar { Period, RecordedDay }
import ../rules/logbook { Service }
import ../rules/renewals { new_expiry }
import ../rules/trade { Paper }
import ../rules/vacancy { longest_contract }
import ../state/directory
import ./wording

pub fn may_save_expiry(paper: Paper, expires: RecordedDay) -> Bool {
  (entered, latest) = (wording.date(expires), wording.date(new_expiry(paper, directory.today)))
  await may_save_anyway(
    "Is this date right?",
    "You entered {entered}, but one issued today would be valid only through {latest}.",
  )
}

pub fn may_save_record(service: Service) -> Bool {
  dates = "{wording.date(service.signed_on)} to {wording.date(service.signed_off)}"
  days = Period { first: service.signed_on, last: service.signed_off }.days()
  await may_save_anyway(
    "Are these dates right?",
    "{dates} is {wording.days(days)}, which is over {wording.months(longest_contract)}.",
  )
}

fn may_save_anyway(title: Str, detail: Str) -> Bool {
  await dialog.confirm(
    title,
    detail: detail,
    accept: "Save anyway",
    decline: "Go back",
    is_destructive: true,
  )
}
