// When the schedules and the agenda need writing again, so that they never run out.
import ./tle { CatalogNumber }

const interval = 3600

// The second at which each file's day begins. This isn't saved, since a start rewrites them all.
pub data Starts { schedules: Map<CatalogNumber, Int> = Map(), agenda: Int? = none }

// The clock may also have been set back.
fn is_due(start: Int, now: Moment) -> Bool { (now.seconds() - start).abs() >= interval }

pub fn Starts.due_schedules(self, now: Moment) -> List<CatalogNumber> {
  @schedules.filter_map((satellite, start) => if is_due(start, now) { satellite } else { none })
}

pub fn Starts.is_agenda_due(self, now: Moment) -> Bool {
  @agenda is some(start) and is_due(start, now)
}
