// Takes the sets from the watched folder into the catalog.
import logging
import ./catalog { Catalog, Origin }
import ./epochs { Warnings }
import ./inbox { Inbox }
import ./plan { Plan }
import ./proof_aids
import ./set_log
import ./state_folder { StateFolder }
import ./tle_file { Contents }

// When the catalog has to be saved. A set that's to be reported is saved just before its report.
// No report follows a left-out satellite's set, or finding the source of a held set that had none.
type Save = with_next_report | at_once

pub fn take_in_arrivals(
  edit held: Catalog,
  edit warnings: Warnings,
  edit arrivals: Inbox,
  state: StateFolder,
  plan: Plan,
) {
  proved require plan.has_settled(held)
  claim held.is_no_older_than(old held) and plan.has_settled(held)
  claim if succeeds {
    (old held).has_reported_sets_of(held)
      or any StateFolder.save(_, saved) returned _ { identical(saved, held) }
  }

  claim before StateFolder.save(_, saved) { proof_aids.may_save(saved, old held, plan) }

  var needs_save = false
  arrivals.collect((file, contents) => {
    invariant held.is_no_older_than(old held) and plan.has_settled(held)
    invariant needs_save or (old held).has_reported_sets_of(held)

    if take_in(edit held, edit warnings, file, contents, plan) is :at_once { needs_save = true }
  })

  if needs_save { state.save(held) }
}

fn take_in(
  edit held: Catalog,
  edit warnings: Warnings,
  file: Str,
  contents: Contents,
  plan: Plan,
) -> Save {
  proved require plan.has_settled(held)
  claim held.is_no_older_than(old held) and plan.has_settled(held)
  claim every satellite, entry in held.entries {
    entry.reported is none
      or (plan.leaves_out(satellite) and result is :at_once)
      or ((old held).entries.get(satellite) is some(before)
        and identical(entry.reported, before.reported))
  }

  // This only helps to prove the same rule on `refresher.keep_refreshing`.
  claim before Catalog.offer(_, set, _) { last Clock.now returned now and set.epoch <= now + 168h }

  // Every other good set is taken, unless its satellite has that epoch or a later one.
  claim last Clock.now returned now
    and every set in contents.sets { set.epoch > now + 168h or held.has_caught_up_with(set) }

  var save = Save.with_next_report
  if held.learn_sources(file, contents.sets) { save = :at_once }
  now = Clock.now()
  with Log = logging.ExtraFields { fields: [("file", "{file}")] } {
    for rejection in contents.rejections { set_log.damaged(rejection) }

    by_satellite = contents.sets.group_by(set => set.satellite)
    var too_far_ahead = 0
    for set in contents.sets {
      invariant plan.has_settled(held)
      invariant every satellite, entry in held.entries {
        entry.reported is none
          or (plan.leaves_out(satellite) and save is :at_once)
          or ((old held).entries.get(satellite) is some(before)
            and identical(entry.reported, before.reported))
      }

      if epochs.is_too_far_ahead(set, now) {
        set_log.too_far_ahead(set)
        too_far_ahead += 1
        continue
      }

      verdict = held.offer(set, Origin { file, sets: by_satellite[set.satellite] })
      if not plan.leaves_out(set.satellite) {
        set_log.verdict(set, verdict)
        if verdict.is_taken() { warnings.check_new(set, now) }
      } else if verdict.is_taken() {
        // The set is kept, so that an older one can't be used once the satellite is wanted.
        held.leave_out(set.satellite)
        save = :at_once
      }
    }

    set_log.file_totals(
      contents.sets.size - too_far_ahead,
      contents.rejections.size + too_far_ahead,
    )
  }

  save
}
