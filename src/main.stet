// pass-refresher FOLDER --stations FILE --state FOLDER --threshold DURATION
//   [--wanted FILE [--only-wanted]] [--turnaround DURATION]
import cli
import io
import sockets
import system
import tasks
import ./booking
import ./catalog { Catalog }
import ./forecast { Forecast, Threshold }
import ./inbox { Inbox }
import ./plan { Plan }
import ./rebooking
import ./refresher
import ./state_folder { StateFolder }
import ./stations
import ./stopping
import ./wanted { Row, Turnaround, Wanted }
import ./wording

// Watches a folder for element sets, and reports the satellite passes that they move.
data Options {
  folder: cli.File,  // where the element sets land
  stations: cli.File,  // a CSV file with the columns name, latitude, longitude and altitude_m
  state: cli.File,  // where to keep the newest sets, and each satellite's passes
  threshold: Threshold,  // report a rise or set that moves by more than this, such as 30s
  wanted: cli.File?,  // a CSV file with the columns station, satellite and least_peak
  turnaround: Turnaround = 0s,  // the time that an antenna needs between passes, up to 30m
  only_wanted: Bool,  // leave out the satellites that have no row in the wanted file
} where not only_wanted or wanted is not none, "--only-wanted needs --wanted"

Options is cli.Cli {
  folder as "FOLDER"
  stations as "--stations FILE"
  state as "--state FOLDER"
  threshold as "--threshold DURATION"
  wanted as "--wanted FILE"
  turnaround as "--turnaround DURATION"
}

// Every forecast is by the operators' threshold and stations, and for the day that starts now.
claim before Forecast.new(_, sites, now, threshold) {
  (any cli.read<Options>(_, _, _, _, _) returned options { threshold == options.threshold })
    and (any stations.parse(_) returned listed { identical(sites, listed) })
    and last Clock.now returned time
    and time == now
}

// With --only-wanted, nothing is worked out, written or reported for a satellite that has no row.
claim before Forecast.new(entry, _, _, _) {
  any cli.read<Options>(_, _, _, _, _) returned options {
    not options.only_wanted
      or any wanted.parse(_, _) returned rows { has_row(rows, entry.newest.satellite) }
  }
}

claim before StateFolder.save_schedule(_, satellite, _) {
  last Forecast.new(entry, _, _, _) returned _ and entry.newest.satellite == satellite
}

// No other satellite loses its reports, its told times or its schedule.
claim before Catalog.leave_out(_, satellite) {
  (any cli.read<Options>(_, _, _, _, _) returned options { options.only_wanted })
    and any wanted.parse(_, _) returned rows { not has_row(rows, satellite) }
}

claim before StateFolder.remove_schedules(_, satellites) {
  (any cli.read<Options>(_, _, _, _, _) returned options { options.only_wanted })
    and any wanted.parse(_, _) returned rows {
      every satellite in satellites { not has_row(rows, satellite) }
    }
}

// Nothing is removed but a file that has just been found to be the program's own.
claim before io.remove(removed, _) { last state_folder.author_of(removed, _) returned :program }

// No run writes an agenda until it has found that no operator's file has that name.
claim before StateFolder.save_agenda(_, _) {
  any state_folder.author_of(_, document) returned author {
    document is :agenda and author is not :operator
  }
}

// No other call changes a file.
claim never uses files except [
  files.read,
  io.remove,
  StateFolder.open,
  StateFolder.save,
  StateFolder.save_schedule,
  StateFolder.save_agenda,
  io.sync,
]

spec fn has_row(rows: [Row], satellite: Int) -> Bool {
  any row in rows { row.satellite == satellite }
}

// Every booking is by the operators' turnaround.
claim before booking.book(_, turnaround) {
  any cli.read<Options>(_, _, _, _, _) returned options {
    turnaround == options.turnaround.seconds()
  }
}

// Nothing is printed but the report of the latest forecast, the latest changes of booking, and the
// help.
claim before io.write_stdout(written) {
  (last Forecast.new returned predicted and written == wording.report(predicted).bytes)
    or (last rebooking.find returned changes and written == wording.booking_report(changes).bytes)
}

claim never uses Stdout except [io.write_stdout, cli.read, cli.report]

// How long there is to save after a signal.
const grace = 10s

fn complain(exit_code: u8, message: Str) -> u8 {
  io.report(exit_code, "pass-refresher: {system.unquoted_line(message)}")
}

fn serve(options: Options) -> u8 {
  sites = stations.parse(io.read_text(options.stations.path())) catch e {
    return match e {
      io.Error(failure) => complain(2, failure.unquoted())
      stations.InvalidStations(invalid) => complain(2, "{options.stations}: {invalid.reason}")
    }
  }

  var plan = Plan { sites, threshold: options.threshold, wanted: none }
  if options.wanted is some(file) {
    rows = wanted.parse(io.read_text(file.path()), sites) catch e {
      return match e {
        io.Error(failure) => complain(2, failure.unquoted())
        wanted.InvalidRows(invalid) => complain(2, "{file}: {invalid.reason}")
      }
    }

    if options.only_wanted { plan.only = Set.of(rows.map(row => row.satellite)) }
    plan.wanted = Wanted { rows, turnaround: options.turnaround }
  }

  watch(options, plan) catch e {
    return match e {
      // A signal makes file calls fail too, which isn't worth reporting.
      io.Error(failure) => if failure.reason is :canceled {
        0
      } else {
        complain(1, failure.unquoted())
      }
      stopping.Stopped(_) => 0
      SameFolder(_) => complain(2, "--state would put files in the folder that's watched")
      inbox.FolderGone(_) => complain(1, "{options.folder} was removed or moved")
      state_folder.InUse(_) => complain(1, "another copy is using {options.state}")
      state_folder.OperatorsAgenda(found) =>
        complain(1, "{found.file} isn't an agenda that this program wrote, so move it or empty it")
      state_folder.Damaged(damage) => complain(1, "{damage.file} is damaged: {damage.reason}")
    }
  }

  0
}

data SameFolder {}

fn watch(options: Options, plan: Plan) {
  var arrivals = Inbox.open(options.folder.path())
  if state_folder.writes_in(options.state.path(), options.folder.path()) { fail SameFolder {} }
  refresher.run(edit arrivals, StateFolder.open(options.state.path(), plan.sites), plan)
}

fn main() -> u8 {
  options = cli.read<Options>("pass-refresher") catch e { return cli.report(e) }
  (exit_code, received) = sockets.until_signal([:int, :term, :hup], grace, () => serve(options))
  if received is some(signal) { Signals.exit_with_signal(signal) }
  exit_code
}
