// When a set is due the warning of its age, which it gets once in a run.
import ./tle { CatalogNumber, ElementSet, Elements }

// The sets that have had it. Corrections can go back to an earlier set, but not to an earlier
// epoch, so only those with a satellite's latest are kept. This isn't saved, since each run warns
// afresh.
pub type AgeWarnings { given: Map<CatalogNumber, List<(Moment, Elements)>> }

pub fn AgeWarnings.new() -> AgeWarnings { AgeWarnings { given: Map() } }

fn is_stale(set: ElementSet, now: Moment) -> Bool { set.epoch < now - 24h * 30 }

// Returns whether the set is due its warning, which then counts as given.
pub fn AgeWarnings.take_due(edit self, set: ElementSet, now: Moment) -> Bool {
  if not is_stale(set, now) { return false }

  edit given = @given.get_or_insert(set.satellite, [])
  if given.has((set.epoch, set.elements)) { return false }
  given.retain(((epoch, _)) => epoch == set.epoch)
  given.push((set.epoch, set.elements))
  true
}
