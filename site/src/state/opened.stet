// Whose file is open over the page.
import ./directory

var id: Int? = none

pub live seafarer = directory.crew.first_where(it => it.id == @id)

pub fn open(seafarer_id: Int) { @id = seafarer_id }

pub fn close() { @id = none }
