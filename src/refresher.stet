// The main loop: take in new sets, save them, and then tell the operators what they change.
import io
import logging
import tasks
import ./agenda { Agenda }
import ./booking
import ./catalog { Catalog }
import ./epochs { Warnings }
import ./forecast { Forecast }
import ./inbox { Inbox }
import ./intake
import ./leaving_out
import ./plan { Plan }
import ./rebooking
import ./renewal { Starts }
import ./set_log
import ./state_folder { StateFolder }
import ./stations { Station }
import ./survey { Survey }
import ./tle { CatalogNumber, ElementSet }
import ./wanted { Wanted }
import ./wording

pub data Stopped {}

// Renewing a large catalog takes a minute or more, so it stops this often to look for new sets.
const renewal_slice = 1s

// Works until something fails, or the task is canceled.
pub fn run(edit arrivals: Inbox, state: StateFolder, plan: Plan) {
  // What's saved is never behind what was loaded.
  claim before StateFolder.save(_, saved) {
    last StateFolder.load returned loaded and saved.is_no_older_than(loaded)
  }

  // A set is on the disk before any pass is worked out from it.
  claim before Forecast.new(entry, _, _, _) {
    (any StateFolder.load(_) returned loaded { loaded.has_caught_up_with(entry.newest) })
      or any StateFolder.save(_, saved) returned _ { saved.has_caught_up_with(entry.newest) }
  }

  claim before Survey.add(_, entry, _, _) {
    (any StateFolder.load(_) returned loaded { loaded.has_caught_up_with(entry.newest) })
      or any StateFolder.save(_, saved) returned _ { saved.has_caught_up_with(entry.newest) }
  }

  // Everything is worked out by the plan.
  claim before Forecast.new(_, sites, start, threshold) {
    identical(sites, plan.sites)
      and threshold == plan.threshold
      and last Clock.now returned time
      and time == start
  }

  claim before booking.book(_, turnaround) {
    plan.wanted is some(wishes) and turnaround == wishes.turnaround.seconds()
  }

  claim before Forecast.new(entry, _, _, _) { not plan.leaves_out(entry.newest.satellite) }
  claim before Catalog.leave_out(_, satellite) { plan.leaves_out(satellite) }

  // Wherever this run ends, the next has nothing to report about a satellite that was left out.
  claim before StateFolder.save(_, saved) { plan.has_settled(saved) }

  if plan.wanted is none { state.remove_agenda() } else { state.check_agenda() }
  var held = state.load()
  logging.info("started", [
    ("stations", "{plan.sites.size}"),
    ("satellites", "{held.entries.size}"),
  ])

  var warnings = Warnings.new()
  warnings.check_held(:in_future, held, plan)
  if plan.only is not none { leaving_out.leave_out_unwanted(edit held, state, plan) }

  // The main loop checks this too, but only after its first refresh, which may take minutes.
  warnings.check_held(:stale, held, plan)
  keep_refreshing(edit held, edit warnings, edit arrivals, state, plan) catch e {
    // Without this, the next run would repeat the reports that this one has just made.
    as_cleanup(() => state.save(held))
    fail e
  }
}

fn keep_refreshing(
  edit held: Catalog,
  edit warnings: Warnings,
  edit arrivals: Inbox,
  state: StateFolder,
  plan: Plan,
) {
  proved require plan.has_settled(held)
  claim plan.has_settled(held)

  // A satellite counts as reported, and gets the told times from its report, only once that has
  // been written out.
  claim before Catalog.mark_reported(current, marked, told) {
    last Forecast.new(entry, _, _, _) returned predicted
      and identical(entry, current.entries[marked])
      and told is some(times)
      and identical(times, predicted.told())
      and last io.write_stdout(written) returned _
      and written == wording.report(predicted).bytes
  }

  // No set is taken that could keep the real ones out for more than seven days.
  claim before Catalog.offer(_, set, _) { last Clock.now returned now and set.epoch <= now + 168h }

  // The program never goes idle with a report still to make.
  claim before Inbox.wait(_, _) {
    refresh_pending returned _ and after Catalog.offer returned _ { refresh_pending returned _ }
  }

  // The catalog's own claims wouldn't stop it from being replaced as a whole.
  claim held.is_no_older_than(old held)
  claim before StateFolder.save(_, saved) {
    saved.is_no_older_than(old held) and plan.has_settled(saved)
  }

  // The stations may have changed since the last run, and that run may have left work undone.
  var starts = Starts {}
  followed = held.entries.keys().filter(satellite => not plan.leaves_out(satellite))
  refresh(edit held, edit starts, followed, state, plan)

  spec var on_disk = held
  while not tasks.is_canceled() {
    invariant held.is_no_older_than(old held) and on_disk.is_no_older_than(held)
    invariant any StateFolder.save(_, saved) returned _ { identical(saved, on_disk) }
    invariant plan.has_settled(held) and plan.follows_all_in(starts)

    // A set goes stale as time passes, and the inbox never waits for more than a minute.
    warnings.check_held(:stale, held, plan)

    spec before = held
    intake.take_in_arrivals(edit held, edit warnings, edit arrivals, state, plan)
    proof catalog.no_older_in_turn(held, before, old held)

    // Either no left-out satellite had a new set, or it has just been saved.
    spec on_disk = if before.has_reported_sets_of(held) { on_disk } else { held }
    prove any StateFolder.save(_, saved) returned _ { identical(saved, on_disk) }
    prove on_disk.has_reported_sets_of(held)

    spec arrived = held
    refresh_pending(edit held, edit starts, state, plan)
    proof catalog.no_older_in_turn(held, arrived, old held)

    // Either no set was pending, or they've all just been saved.
    prove if identical(held, arrived) { on_disk.is_no_older_than(held) }
    spec on_disk = if identical(held, arrived) { on_disk } else { held }
    prove any StateFolder.save(_, saved) returned _ { identical(saved, on_disk) }
    prove on_disk.is_no_older_than(held)
    prove every set: ElementSet {
      if held.has_caught_up_with(set) { on_disk.has_caught_up_with(set) }
    }

    spec refreshed = held
    is_renewed = renew(edit held, edit starts, state, plan)
    proof catalog.no_older_in_turn(held, refreshed, old held)
    proof catalog.no_older_in_turn(on_disk, refreshed, held)
    arrivals.wait(is_busy: not is_renewed)
  }
}

fn refresh_pending(edit held: Catalog, edit starts: Starts, state: StateFolder, plan: Plan) {
  proved require plan.has_settled(held) and plan.follows_all_in(starts)
  claim plan.has_settled(held) and plan.follows_all_in(starts)
  claim if succeeds { held.is_all_reported() }
  claim held.is_no_older_than(old held)
  claim if succeeds {
    identical(held, old held)
      or any StateFolder.save(_, saved) returned _ { identical(saved, held) }
  }

  claim before StateFolder.save(_, saved) {
    saved.is_no_older_than(old held) and plan.has_settled(saved)
  }

  pending =
    held.entries.filter_map((satellite, entry) => if entry.is_pending() { satellite } else { none })

  if pending.is_empty() { return }

  // This comes first, so that no crash can forget a set that the operators have heard of.
  state.save(held)
  refresh(edit held, edit starts, pending, state, plan)
}

fn refresh(
  edit held: Catalog,
  edit starts: Starts,
  satellites: [CatalogNumber],
  state: StateFolder,
  plan: Plan,
) {
  proved require every satellite, entry in held.entries {
    entry.is_reported() or satellites.has(satellite)
  }

  proved require plan.has_settled(held) and plan.follows_all_in(starts)
  proved require plan.follows_all(satellites)
  claim plan.has_settled(held) and plan.follows_all_in(starts)
  claim held.is_no_older_than(old held)
  claim if succeeds { held.is_all_reported() and held.are_rebookings_reported() }
  claim before Survey.add(_, entry, _, _) { (old held).has_caught_up_with(entry.newest) }
  claim before Forecast.new(entry, sites, start, threshold) {
    (old held).has_caught_up_with(entry.newest)
      and not plan.leaves_out(entry.newest.satellite)
      and identical(sites, plan.sites)
      and threshold == plan.threshold
      and last Clock.now returned time
      and time == start
  }

  claim before StateFolder.save(_, saved) {
    saved.is_no_older_than(old held) and plan.has_settled(saved)
  }

  claim if succeeds {
    last StateFolder.save(_, saved) returned _ and identical(saved, held)
  }

  // No wanted satellite's bookings are counted from its new set until their changes are written
  // out.
  claim before Catalog.mark_rebookings_reported(current) {
    if plan.wanted is some(wishes) and has_update(wishes, current) {
      last rebooking.find returned changes
        and last io.write_stdout(written) returned _
        and written == wording.booking_report(changes).bytes
    }
  }

  for done, satellite in satellites {
    invariant held.is_no_older_than(old held) and (old held).is_no_older_than(held)
    invariant plan.has_settled(held) and plan.follows_all_in(starts)
    invariant every other, entry in held.entries {
      entry.is_reported()
        or (not satellites[..done].has(other) and identical((old held).entries.get(other), entry))
    }

    if not tasks.yield_now() { fail Stopped {} }
    predicted = Forecast(held.entries[satellite], plan.sites, Clock.now(), plan.threshold)
    publish(predicted, state)
    held.mark_reported(satellite, predicted.told())
    starts.schedules[satellite] = predicted.day.from
  }

  if plan.wanted is some(wishes) and (starts.agenda is none or has_update(wishes, held)) {
    found = take_survey(held, wishes, plan.sites)
    publish_agenda(edit held, edit starts, found, state, plan)
    report_bookings(edit held, found, plan.sites)
  }

  held.mark_rebookings_reported()
  state.save(held)
}

fn has_update(wishes: Wanted, held: Catalog) -> Bool {
  wishes.rows.any(
    row => held.entries.get(row.satellite) is some(entry) and entry.may_change_bookings()
  )
}

fn take_survey(held: Catalog, wishes: Wanted, sites: [Station]) -> Survey {
  claim if succeeds { result.wanted.turnaround == wishes.turnaround }
  claim before Survey.add(_, entry, _, _) { held.has_caught_up_with(entry.newest) }

  var found = Survey(wishes, Clock.now())
  for satellite, rows in wishes.rows_by_satellite() {
    if not tasks.yield_now() { fail Stopped {} }
    if held.entries.get(satellite) is some(entry) { found.add(entry, rows, sites) }
  }

  found
}

fn publish_agenda(
  edit held: Catalog,
  edit starts: Starts,
  found: Survey,
  state: StateFolder,
  plan: Plan,
) {
  claim held.has_same_sets(old held)
  claim identical(starts.schedules, old starts.schedules)

  listed = Agenda(found, plan.sites)
  state.save_agenda(wording.agenda_text(listed))
  starts.agenda = found.day.from
  for page in listed.pages {
    for slot in page.slots {
      held.add_listed(slot.satellite.number, page.station, slot.pass)
    }
  }
}

fn report_bookings(edit held: Catalog, found: Survey, sites: [Station]) {
  claim held.has_same_sets(old held)

  rebookings = rebooking.find(found, sites)
  io.write_stdout(wording.booking_report(rebookings))
  for line in rebookings {
    if line.pair is :matched(_, pass) | :appeared(pass) {
      held.retell(line.satellite.number, line.station, pass)
    }
  }
}

fn publish(predicted: Forecast, state: StateFolder) {
  claim if succeeds {
    last io.write_stdout(written) returned _ and written == wording.report(predicted).bytes
  }

  if predicted.lost_at is not none { set_log.no_position(predicted.set) }
  state.save_schedule(predicted.set.satellite, wording.schedule(predicted))
  io.write_stdout(wording.report(predicted))
}

// Rewrites the files that are due. Returns false if it had to leave some for the next call.
fn renew(edit held: Catalog, edit starts: Starts, state: StateFolder, plan: Plan) -> Bool {
  proved require plan.has_settled(held) and plan.follows_all_in(starts)
  claim plan.has_settled(held) and plan.follows_all_in(starts)
  claim never uses Stdout
  claim held.has_same_sets(old held)
  claim before StateFolder.save(_, saved) {
    saved.is_no_older_than(old held) and plan.has_settled(saved)
  }

  claim before Forecast.new(entry, sites, start, threshold) {
    (old held).has_caught_up_with(entry.newest)
      and not plan.leaves_out(entry.newest.satellite)
      and identical(sites, plan.sites)
      and threshold == plan.threshold
      and last Clock.now returned time
      and time == start
  }

  claim before Survey.add(_, entry, _, _) { (old held).has_caught_up_with(entry.newest) }
  claim before Catalog.set_told(current, renewed, told) {
    last Forecast.new(entry, _, _, _) returned predicted
      and identical(entry, current.entries[renewed])
      and identical(told, predicted.told())
  }

  claim Catalog.retell never called

  is_agenda_due = starts.is_agenda_due(Clock.now())
  if is_agenda_due and plan.wanted is some(wishes) {
    found = take_survey(held, wishes, plan.sites)
    publish_agenda(edit held, edit starts, found, state, plan)
  }

  due = starts.due_schedules(Clock.now())
  deadline = Clock.monotonic() + renewal_slice
  for satellite in due {
    invariant held.has_same_sets(old held) and plan.follows_all_in(starts)

    if not tasks.yield_now() { fail Stopped {} }
    if Clock.monotonic() > deadline { return false }
    predicted = Forecast(held.entries[satellite], plan.sites, Clock.now(), plan.threshold)
    state.save_schedule(satellite, wording.schedule(predicted))
    held.set_told(satellite, predicted.told())
    starts.schedules[satellite] = predicted.day.from
  }

  if is_agenda_due or not due.is_empty() { state.save(held) }
  true
}
