// Writes the schedules and the agenda again every hour, so that they never run out.
import ./agenda_file { publish_agenda, take_survey }
import ./catalog { Catalog }
import ./forecast { Forecast }
import ./plan { Plan }
import ./proof_aids
import ./state_folder { StateFolder }
import ./stopping { stop_if_asked }
import ./survey { Survey }
import ./tle { CatalogNumber }
import ./wording

const interval = 3600

// Renewing a large catalog takes a minute or more, so it stops this often to look for new sets.
const slice = 1s

// The second at which each file's day begins. This isn't saved, since a start rewrites them all.
pub data Starts { schedules: Map<CatalogNumber, Int> = Map(), agenda: Int? = none }

// The clock may also have been set back.
fn is_due(start: Int, now: Moment) -> Bool { (now.seconds() - start).abs() >= interval }

fn Starts.due_schedules(self, now: Moment) -> List<CatalogNumber> {
  @schedules.filter_map((satellite, start) => if is_due(start, now) { satellite } else { none })
}

fn Starts.is_agenda_due(self, now: Moment) -> Bool { @agenda is some(start) and is_due(start, now) }

pub type Progress = done | more_to_do

// Rewrites the files that are due, for as long as one slice allows.
pub fn renew(edit held: Catalog, edit starts: Starts, state: StateFolder, plan: Plan) -> Progress {
  proved require plan.has_settled(held) and plan.follows_all_in(starts)
  claim never uses Stdout
  claim held.has_same_sets(old held)
  claim before Catalog.set_told(current, renewed, told) {
    last Forecast.new(entry, _, _, _) returned predicted
      and identical(entry, current.entries[renewed])
      and identical(told, predicted.told())
  }

  claim Catalog.retell never called

  // These only help to prove the rules on `refresher.run`.
  claim plan.has_settled(held) and plan.follows_all_in(starts)
  claim before StateFolder.save(_, saved) { proof_aids.may_save(saved, old held, plan) }
  claim before Survey.add(_, entry, _, _) { (old held).has_caught_up_with(entry.newest) }
  claim before Forecast.new(entry, sites, start, threshold) {
    (old held).has_caught_up_with(entry.newest)
      and not plan.leaves_out(entry.newest.satellite)
      and identical(sites, plan.sites)
      and threshold == plan.threshold
      and last Clock.now returned time
      and time == start
  }

  is_agenda_due = starts.is_agenda_due(Clock.now())
  if is_agenda_due and plan.wanted is some(wishes) {
    found = take_survey(held, wishes, plan.sites)
    publish_agenda(edit held, edit starts, found, state, plan)
  }

  due = starts.due_schedules(Clock.now())
  deadline = Clock.monotonic() + slice
  for satellite in due {
    invariant held.has_same_sets(old held) and plan.follows_all_in(starts)

    stop_if_asked()
    if Clock.monotonic() > deadline { return :more_to_do }

    // This is for the rule on `refresher.run` about what's forecast.
    prove not plan.leaves_out(satellite)

    predicted = Forecast(held.entries[satellite], plan.sites, Clock.now(), plan.threshold)
    state.save_schedule(satellite, wording.schedule(predicted))
    held.set_told(satellite, predicted.told())
    starts.schedules[satellite] = predicted.day.from
  }

  if is_agenda_due or not due.is_empty() { state.save(held) }
  :done
}
