// The three rules about a set's epoch and the clock. One rejects the set, and two warn of it.
import ./catalog { Catalog }
import ./plan { Plan }
import ./set_log
import ./tle { CatalogNumber, ElementSet, Elements }

// Such an epoch is probably mistyped, and would outrank every real set until then.
pub fn is_too_far_ahead(set: ElementSet, now: Moment) -> Bool { set.epoch > now + 24h * 7 }

fn is_in_future(set: ElementSet, now: Moment) -> Bool { set.epoch > now + 24h }

fn is_stale(set: ElementSet, now: Moment) -> Bool { set.epoch < now - 24h * 30 }

pub type Concern = in_future | stale

// The sets that have been called stale, which each is once in a run. Corrections can go back to an
// earlier set, but not to an earlier epoch, so only those with a satellite's latest are kept. This
// isn't saved, since each run warns afresh.
pub type Warnings { stale: Map<CatalogNumber, List<(Moment, Elements)>> }

pub fn Warnings.new() -> Warnings { Warnings { stale: Map() } }

// For a set that has just been accepted.
pub fn Warnings.check_new(edit self, set: ElementSet, now: Moment) {
  for concern in Concern.all { @check(concern, set, now) }
}

// For every set that the run uses.
pub fn Warnings.check_held(edit self, concern: Concern, held: Catalog, plan: Plan) {
  now = Clock.now()
  for satellite, entry in held.entries {
    if not plan.leaves_out(satellite) { @check(concern, entry.newest, now) }
  }
}

fn Warnings.check(edit self, concern: Concern, set: ElementSet, now: Moment) {
  match concern {
    :in_future => if is_in_future(set, now) { set_log.in_future(set) }
    :stale => if @take_if_stale(set, now) { set_log.stale(set) }
  }
}

// Returns whether the set is due the warning of its age, which then counts as given.
fn Warnings.take_if_stale(edit self, set: ElementSet, now: Moment) -> Bool {
  if not is_stale(set, now) { return false }

  edit given = @stale.get_or_insert(set.satellite, [])
  if given.has((set.epoch, set.elements)) { return false }
  given.retain(((epoch, _)) => epoch == set.epoch)
  given.push((set.epoch, set.elements))
  true
}
