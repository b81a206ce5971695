// Today's date, the people on the agency's books, and the berths.
import json { Json }
import locale
import storage
import widgets/toasts
import ../rules/berth { Berth }
import ../rules/berths { Refusal, Unconfirmed, Update }
import ../rules/calendar { RecordedDay, recorded_day }
import ../rules/logbook { Service }
import ../rules/saved { Saved, read_saved }
import ../rules/seafarer { Objection, Seafarer }
import ../rules/trade { Paper, Rank }
import ../rules/vacancy { Vacancy }
import ../sample/sample_crew { sample_crew }

data FirstVisit { day: RecordedDay }
FirstVisit is Json

pub var today = current_day()

// The directory isn't saved before its first change. Until then it's the sample, which is always
// laid out around the same day, so that nobody's dates move overnight.
live first_visit = storage.slot("first-visit", FirstVisit { day: @today }, shows_notice: false)

live saved = storage.slot(
  "directory",
  Saved { crew: sample_crew(@first_visit.value.day) },
  from_text: read_saved,
)

task remember_first_visit {
  if @first_visit.found is none { @first_visit.set(FirstVisit { day: @today }) }
}

pub live berths = @saved.value.berths
pub live crew = @saved.value.crew.map(it => @berths.with_bookings(it))
pub live is_unreadable = @saved.is_unreadable

// A view's parameter is what was last drawn, so a handler that needs the newest file asks here.
pub fn newest(id: Int) -> Seafarer { @berths.with_bookings(@saved.value.seafarer(id)) }

pub fn restore_sample() { @saved.set(Saved { crew: sample_crew(@today) }) }

pub fn file_paper(
  id: Int,
  paper: Paper,
  expires: RecordedDay,
  seen: RecordedDay?,
  is_confirmed: Bool,
) fails Objection {
  day = @today
  @saved.change(it => it.seafarer(id).file_paper(paper, expires, seen, day, is_confirmed))
}

pub action remove_paper(id: Int, paper: Paper) {
  overlap if running

  expires = @saved.change(it => it.seafarer(id).papers.swap_remove(paper)) else return
  if await toasts.show_with_button("{paper.label} removed.", "Undo") {
    // A date that has been entered since then is newer, so it stays.
    @saved.change(it => _ = it.seafarer(id).papers.get_or_insert(paper, expires))
  }
}

// Ids go up with the clock, so that of two records that begin together, the older keeps its days.
// The random part keeps apart those that two tabs make at once.
pub fn new_id() -> Int { Clock.now().ms() * 1000 + Random.below(1000) }

pub fn file_service(id: Int, service: Service, seen: Service?, is_confirmed: Bool) fails Objection {
  @saved.change(it => it.seafarer(id).file_service(service, seen, is_confirmed))
}

pub action remove_service(id: Int, service: Service) {
  overlap if running

  @saved.change(it => it.seafarer(id).services.retain(other => other.id != service.id))
  if await toasts.show_with_button("The record for {service.vessel} was removed.", "Undo") {
    @saved.change(it => it.seafarer(id).restore_service(service))
  }
}

pub fn file_rank(id: Int, rank: Rank, seen: Rank) fails Objection {
  @saved.change(it => it.file_rank(id, rank, seen))
}

pub fn keep_berth(vacancy: Vacancy) -> Int fails Refusal {
  id = new_id()
  @saved.change(it => it.berths.keep(vacancy, id))
}

pub fn update_berth(update: Update, is_confirmed: Bool) fails Refusal | Unconfirmed {
  @saved.change(it => it.berths.update(update, is_confirmed))
}

pub fn remove_berth(seen: Berth) fails Refusal { @saved.change(it => it.berths.remove(seen)) }

pub fn put_back_berth(berth: Berth) {
  @saved.change(it => it.berths.put_back(berth.id, berth.vacancy))
}

pub fn book(seen: Berth, id: Int) fails Refusal {
  day = @today
  @saved.change(it => it.berths.book(seen, copy it.seafarer(id), day))
}

pub fn release(seen: Berth) fails Refusal { @saved.change(it => it.berths.release(seen)) }

pub fn move_berth(seen: Berth, joining: RecordedDay) fails Refusal {
  @saved.change(it => it.move_berth(seen, joining))
}

pub fn sign_on(seen: Berth) fails Refusal {
  (record_id, day) = (new_id(), @today)
  @saved.change(it => it.sign_on(seen, record_id, day))
}

fn current_day() -> RecordedDay {
  date = locale.local_date(Clock.now()) else panic("the device's clock is wrong")
  recorded_day(date) else panic("the device's clock is wrong")
}

// A page that's left open overnight mustn't go on using yesterday's date.
task follow_the_calendar {
  loop {
    await sleep(1m)
    @today = current_day()
  }
}
