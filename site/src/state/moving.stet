// Which berth's date is being moved.
import ../rules/berths { Berth }

// It's kept as it was when the move began, so that whatever another tab does meanwhile is noticed.
pub var berth: Berth? = none

pub fn begin(seen: Berth) { @berth = seen }

pub fn end() { @berth = none }
