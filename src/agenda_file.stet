// Surveys the wanted satellites, and writes the agenda from that.
import ./agenda { Agenda }
import ./catalog { Catalog }
import ./plan { Plan }
import ./renewal { Starts }
import ./state_folder { StateFolder }
import ./stations { Station }
import ./stopping { stop_if_asked }
import ./survey { Survey }
import ./wanted { Wanted }
import ./wording

pub fn take_survey(held: Catalog, wishes: Wanted, sites: [Station]) -> Survey {
  claim if succeeds { result.wanted.turnaround == wishes.turnaround }

  // This only helps to prove the rule on `refresher.run`.
  claim before Survey.add(_, entry, _, _) { held.has_caught_up_with(entry.newest) }

  var found = Survey(wishes, Clock.now())
  for satellite, rows in wishes.rows_by_satellite() {
    stop_if_asked()
    if held.entries.get(satellite) is some(entry) { found.add(entry, rows, sites) }
  }

  found
}

pub fn publish_agenda(
  edit held: Catalog,
  edit starts: Starts,
  found: Survey,
  state: StateFolder,
  plan: Plan,
) {
  claim held.has_same_sets(old held)
  claim identical(starts.schedules, old starts.schedules)

  listed = Agenda(found, plan.sites)
  state.save_agenda(wording.agenda_text(listed))
  starts.agenda = found.day.from
  for page in listed.pages {
    for slot in page.slots {
      held.add_listed(slot.satellite.number, page.station, slot.pass)
    }
  }
}
