// The main loop: take in new sets, save them, and then tell the operators what they change.
import io
import logging
import tasks
import ./booking
import ./catalog { Catalog }
import ./epochs { Warnings }
import ./forecast { Forecast }
import ./inbox { Inbox }
import ./intake
import ./leaving_out
import ./plan { Plan }
import ./proof_aids
import ./renewal { Starts }
import ./reporting
import ./state_folder { StateFolder }
import ./survey { Survey }
import ./wording

// Works until something fails, or the task is canceled. The claims here are the rules of a whole
// run, and cover all that it calls.
pub fn run(edit arrivals: Inbox, state: StateFolder, plan: Plan) {
  // What's saved is never behind what was loaded.
  claim before StateFolder.save(_, saved) {
    last StateFolder.load returned loaded and saved.is_no_older_than(loaded)
  }

  // A set is on the disk before any pass is worked out from it.
  claim before Forecast.new(entry, _, _, _) {
    (any StateFolder.load(_) returned loaded { loaded.has_caught_up_with(entry.newest) })
      or any StateFolder.save(_, saved) returned _ { saved.has_caught_up_with(entry.newest) }
  }

  claim before Survey.add(_, entry, _, _) {
    (any StateFolder.load(_) returned loaded { loaded.has_caught_up_with(entry.newest) })
      or any StateFolder.save(_, saved) returned _ { saved.has_caught_up_with(entry.newest) }
  }

  // Everything is worked out by the plan.
  claim before Forecast.new(_, sites, start, threshold) {
    identical(sites, plan.sites)
      and threshold == plan.threshold
      and last Clock.now returned time
      and time == start
  }

  claim before booking.book(_, turnaround) {
    plan.wanted is some(wishes) and turnaround == wishes.turnaround.seconds()
  }

  claim before Forecast.new(entry, _, _, _) { not plan.leaves_out(entry.newest.satellite) }
  claim before Catalog.leave_out(_, satellite) { plan.leaves_out(satellite) }

  // Wherever this run ends, the next has nothing to report about a satellite that was left out.
  claim before StateFolder.save(_, saved) { plan.has_settled(saved) }

  if plan.wanted is none { state.remove_agenda() } else { state.check_agenda() }
  var held = state.load()
  logging.info("started", [
    ("stations", "{plan.sites.size}"),
    ("satellites", "{held.entries.size}"),
  ])

  var warnings = Warnings.new()
  warnings.check_held(:in_future, held, plan)
  if plan.only is not none { leaving_out.leave_out_unwanted(edit held, state, plan) }

  // The main loop checks this too, but only after its first refresh, which may take minutes.
  warnings.check_held(:stale, held, plan)
  keep_refreshing(edit held, edit warnings, edit arrivals, state, plan) catch e {
    // Without this, the next run would repeat the reports that this one has just made.
    as_cleanup(() => state.save(held))
    fail e
  }
}

// These rules are for what follows the start, since loading a catalog offers and marks sets too.
fn keep_refreshing(
  edit held: Catalog,
  edit warnings: Warnings,
  edit arrivals: Inbox,
  state: StateFolder,
  plan: Plan,
) {
  proved require plan.has_settled(held)

  // A satellite counts as reported, and gets the told times from its report, only once that has
  // been written out.
  claim before Catalog.mark_reported(current, marked, told) {
    last Forecast.new(entry, _, _, _) returned predicted
      and identical(entry, current.entries[marked])
      and told is some(times)
      and identical(times, predicted.told())
      and last io.write_stdout(written) returned _
      and written == wording.report(predicted).bytes
  }

  // No set is taken that could keep the real ones out for more than seven days.
  claim before Catalog.offer(_, set, _) { last Clock.now returned now and set.epoch <= now + 168h }

  // The program never goes idle with a report still to make.
  claim before Inbox.wait(_, _) {
    reporting.refresh_pending returned _
      and after Catalog.offer returned _ { reporting.refresh_pending returned _ }
  }

  // The catalog's own claims wouldn't stop it from being replaced as a whole.
  claim held.is_no_older_than(old held)

  // These only help to prove the rules on `run`.
  claim plan.has_settled(held)
  claim before StateFolder.save(_, saved) { proof_aids.may_save(saved, old held, plan) }

  // The stations may have changed since the last run, and that run may have left work undone.
  var starts = Starts {}
  followed = held.entries.keys().filter(satellite => not plan.leaves_out(satellite))
  reporting.refresh(edit held, edit starts, followed, state, plan)

  while not tasks.is_canceled() {
    invariant held.is_no_older_than(old held) and proof_aids.has_saved(held)
    invariant plan.has_settled(held) and plan.follows_all_in(starts)

    // A set goes stale as time passes, and the inbox never waits for more than a minute.
    warnings.check_held(:stale, held, plan)
    catch_up(edit held, edit starts, edit warnings, edit arrivals, state, plan)

    // Renewal may forecast without saving first, since every set is on the disk by now.
    prove proof_aids.has_saved(held)
    progress = renewal.renew(edit held, edit starts, state, plan)
    arrivals.wait(is_busy: progress is :more_to_do)
  }
}

// Takes in the sets that have arrived, and reports them.
fn catch_up(
  edit held: Catalog,
  edit starts: Starts,
  edit warnings: Warnings,
  edit arrivals: Inbox,
  state: StateFolder,
  plan: Plan,
) {
  proved require plan.has_settled(held) and plan.follows_all_in(starts)
  claim plan.has_settled(held) and plan.follows_all_in(starts)
  claim held.is_no_older_than(old held)
  claim if succeeds {
    (old held).is_no_older_than(held) or proof_aids.has_saved(held)
  }

  claim before StateFolder.save(_, saved) { proof_aids.may_save(saved, old held, plan) }

  intake.take_in_arrivals(edit held, edit warnings, edit arrivals, state, plan)
  reporting.refresh_pending(edit held, edit starts, state, plan)
}
