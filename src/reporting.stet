// Tells the operators what new sets change: each satellite's schedule and shifts, and then the
// agenda and the changes of booking.
import io
import ./agenda_file { publish_agenda, take_survey }
import ./catalog { Catalog }
import ./forecast { Forecast }
import ./plan { Plan }
import ./proof_aids
import ./rebooking
import ./renewal { Starts }
import ./set_log
import ./state_folder { StateFolder }
import ./stations { Station }
import ./stopping { stop_if_asked }
import ./survey { Survey }
import ./tle { CatalogNumber }
import ./wanted { Wanted }
import ./wording

pub fn refresh_pending(edit held: Catalog, edit starts: Starts, state: StateFolder, plan: Plan) {
  proved require plan.has_settled(held) and plan.follows_all_in(starts)
  claim plan.has_settled(held) and plan.follows_all_in(starts)
  claim if succeeds { held.is_all_reported() }
  claim held.is_no_older_than(old held)
  claim if succeeds {
    identical(held, old held)
      or any StateFolder.save(_, saved) returned _ { identical(saved, held) }
  }

  claim before StateFolder.save(_, saved) { proof_aids.may_save(saved, old held, plan) }

  pending =
    held.entries.filter_map((satellite, entry) => if entry.is_pending() { satellite } else { none })

  if pending.is_empty() { return }

  // This comes first, so that no crash can forget a set that the operators have heard of.
  state.save(held)
  refresh(edit held, edit starts, pending, state, plan)
}

pub fn refresh(
  edit held: Catalog,
  edit starts: Starts,
  satellites: [CatalogNumber],
  state: StateFolder,
  plan: Plan,
) {
  proved require every satellite, entry in held.entries {
    entry.is_reported() or satellites.has(satellite)
  }

  proved require plan.has_settled(held) and plan.follows_all_in(starts)
  proved require plan.follows_all(satellites)
  claim plan.has_settled(held) and plan.follows_all_in(starts)
  claim held.is_no_older_than(old held)
  claim if succeeds { held.is_all_reported() and held.are_rebookings_reported() }
  claim before StateFolder.save(_, saved) { proof_aids.may_save(saved, old held, plan) }

  claim if succeeds {
    last StateFolder.save(_, saved) returned _ and identical(saved, held)
  }

  // No wanted satellite's bookings are counted from its new set until their changes are written
  // out.
  claim before Catalog.mark_rebookings_reported(current) {
    if plan.wanted is some(wishes) and has_update(wishes, current) {
      last rebooking.find returned changes
        and last io.write_stdout(written) returned _
        and written == wording.booking_report(changes).bytes
    }
  }

  for done, satellite in satellites {
    invariant held.is_no_older_than(old held) and (old held).is_no_older_than(held)
    invariant plan.has_settled(held) and plan.follows_all_in(starts)
    invariant every other, entry in held.entries {
      entry.is_reported()
        or (not satellites[..done].has(other) and identical((old held).entries.get(other), entry))
    }

    stop_if_asked()

    // This is for the rule on `refresher.run` about what's forecast.
    prove not plan.leaves_out(satellite)

    predicted = Forecast(held.entries[satellite], plan.sites, Clock.now(), plan.threshold)
    publish(predicted, state)
    held.mark_reported(satellite, predicted.told())
    starts.schedules[satellite] = predicted.day.from
  }

  if plan.wanted is some(wishes) and (starts.agenda is none or has_update(wishes, held)) {
    found = take_survey(held, wishes, plan.sites)
    publish_agenda(edit held, edit starts, found, state, plan)
    report_bookings(edit held, found, plan.sites)
  }

  held.mark_rebookings_reported()
  state.save(held)
}

fn publish(predicted: Forecast, state: StateFolder) {
  claim if succeeds {
    last io.write_stdout(written) returned _ and written == wording.report(predicted).bytes
  }

  if predicted.lost_at is not none { set_log.no_position(predicted.set) }
  state.save_schedule(predicted.set.satellite, wording.schedule(predicted))
  io.write_stdout(wording.report(predicted))
}

fn has_update(wishes: Wanted, held: Catalog) -> Bool {
  wishes.rows.any(
    row => held.entries.get(row.satellite) is some(entry) and entry.may_change_bookings()
  )
}

fn report_bookings(edit held: Catalog, found: Survey, sites: [Station]) {
  claim held.has_same_sets(old held)

  rebookings = rebooking.find(found, sites)
  io.write_stdout(wording.booking_report(rebookings))
  for line in rebookings {
    if line.pair is :matched(_, pass) | :appeared(pass) {
      held.retell(line.satellite.number, line.station, pass)
    }
  }
}
