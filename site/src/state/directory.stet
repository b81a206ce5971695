// Today's date, and the people on the agency's books.
import json { Json }
import locale
import storage
import ../rules/calendar { RecordedDay, recorded_day }
import ../rules/seafarer { Seafarer }
import ../sample/sample_crew { sample_crew }

pub data Saved { crew: List<Seafarer> }
Saved is Json

pub var today = current_day()

// Nothing is saved before the first change, so until then the sample is laid out afresh each day.
live saved = storage.slot("directory", Saved { crew: sample_crew(@today) })

pub live crew = @saved.value.crew

fn current_day() -> RecordedDay {
  date = locale.local_date(Clock.now()) else panic("the device's clock is wrong")
  recorded_day(date) else panic("the device's clock is wrong")
}

// A page that's left open overnight mustn't go on using yesterday's date.
task follow_the_calendar {
  loop {
    await sleep(1m)
    @today = current_day()
  }
}
