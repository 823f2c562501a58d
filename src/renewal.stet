// When the schedules need writing again, so that they never run out. Times are in seconds.
import ./tle { CatalogNumber }

const interval = 3600

// Where each file's day starts. This isn't saved, since every start writes them all again.
pub data Starts { schedules: Map<CatalogNumber, Int> = Map(), agenda: Int? = none }

// The clock may also have been set back.
pub fn is_due(start: Int, now: Moment) -> Bool { (now.seconds() - start).abs() >= interval }

pub fn Starts.due_schedules(self, now: Moment) -> List<CatalogNumber> {
  @schedules.filter_map((satellite, start) => if is_due(start, now) { satellite } else { none })
}
