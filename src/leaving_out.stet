// Clears away what earlier runs kept for the satellites that this one leaves out.
import ./catalog { Catalog }
import ./plan { Plan }
import ./proof_aids
import ./state_folder { StateFolder }

pub fn leave_out_unwanted(edit held: Catalog, state: StateFolder, plan: Plan) {
  claim held.is_no_older_than(old held) and (old held).is_no_older_than(held)
  claim plan.has_settled(held)
  claim before StateFolder.save(_, saved) { proof_aids.may_save(saved, old held, plan) }

  claim if succeeds {
    any StateFolder.save(_, saved) returned _ { identical(saved, held) }
  }

  satellites = held.entries.keys()
  for done, satellite in satellites {
    invariant held.is_no_older_than(old held) and (old held).is_no_older_than(held)
    invariant held.entries.keys() == satellites
    invariant every other in satellites[..done] {
      if plan.leaves_out(other) { held.entries[other].is_settled() }
    }

    if plan.leaves_out(satellite) { held.leave_out(satellite) }
  }

  // This comes first, so that no crash leaves told times whose schedule was removed.
  state.save(held)
  state.remove_schedules(
    state.list_numbered_files().filter(satellite => plan.leaves_out(satellite))
  )
}
