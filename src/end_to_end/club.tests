// What the end-to-end tests do as the club's operators: set the clock, start and stop the program,
// and give it files.
import json
import sim
import unix
import server/scenarios { HostProcess, checkpoint, move_clock, start_command, wait, write_file }
import /src/main { with_club }
import /src/samples { moment }
import ./output { afternoon_times }
import ./sets { pair, trio }

pub const arguments = "in --stations stations.csv --state state --threshold 30s"
pub const with_wanted_file: Text = "{arguments} --wanted wanted.csv"
pub const with_turnaround: Text = "{with_wanted_file} --turnaround 2m"
pub const only_wanted: Text = "{with_wanted_file} --only-wanted"

pub const wanted_csv = """
  station,satellite,least_peak
  Hilltop,99001,60.1
  Hilltop,99002,60.1
  Hilltop,99003,60.1
  Hilltop,7,0

  """

pub const demosat_row = "Hilltop,99001,30\n"

// The sets in examples/ are for a clock that starts at this time.
pub const noon = moment("2027-01-07T12:00:00Z")

pub fn at_noon(scene: fn()) { starting_at(noon, scene) }

pub fn starting_at(time: Moment, scene: fn()) {
  with_club(_ => {
    move_clock(time - Moment.from_ms(checkpoint().at))
    scene()
  })
}

pub fn clock() -> Moment { Moment.from_ms(checkpoint().at) }

// Starts the program with these sets in the watched folder.
pub fn start_with(sets: Str, options: Str) -> HostProcess {
  write_file("in/all.tle", sets)
  process = start_command(options)
  wait(2s)
  expect process.stdout() == ""
  process
}

// Starts the program with these sets, this wanted file and a turnaround.
pub fn start_booking(sets: Str = trio, rows: Str = wanted_csv) -> HostProcess {
  write_file("wanted.csv", rows)
  start_with(sets, with_turnaround)
}

// Starts the program with DEMOSAT and BETA, and a row for DEMOSAT alone.
pub fn start_pair(options: Str = only_wanted) -> HostProcess {
  write_rows(demosat_row)
  start_with(pair, options)
}

// Stops the program and starts it again, which has to print nothing.
pub fn restart(edit process: HostProcess, options: Str = arguments) {
  stop(process)
  process = start_command(options)
  wait(2s)
  expect process.stdout() == ""
}

pub fn stop(process: HostProcess) {
  process.signal(:term)
  expect process.wait_for_exit(5s) == 143
}

pub fn kill(process: HostProcess) {
  process.signal(:kill)
  expect process.wait_for_exit(5s) is not none
}

const stop_signals: [unix.SignalKind; 3] = [:term, :int, :hup]

// Ends the program with a signal. The test runs once for each file operation of the next three
// seconds, with the signal at that point, and then with the signal after them all.
pub fn interrupt_at_any_point(process: HostProcess, most_operations: Int, is_kill: Bool = false) {
  operation = each(1..=most_operations)
  signal: unix.SignalKind = if is_kill { :kill } else { stop_signals[operation % 3] }
  (_, paused) =
    sim.pause_at_file_operation(operation, 1m, () => wait(3s), _ => process.signal(signal))
  if operation == most_operations { expect paused is none }  // So no operation was left out.
  if paused is none { process.signal(signal) }
  expect process.wait_for_exit(5s) == 128 + signal.number
}

pub fn copy_in(name: Str, text: Str) {
  write_file("in/{name}", text)
  wait(2s)
}

// Copies in a file, and returns the lines that this prints.
pub fn lines_after(process: HostProcess, text: Str, file: Str = "update.tle") -> List<Text> {
  printed = process.stdout().size
  copy_in(file, text)
  process.stdout()[printed..].lines().map(line => "{line}")
}

// Copies in demo.tle, and returns what this prints about the afternoon's pass.
pub fn afternoon_lines(process: HostProcess, text: Str) -> List<Text> {
  afternoon_times(lines_after(process, text, "demo.tle").join("\n"))
}

pub fn write_rows(rows: Str) {
  write_file("wanted.csv", "station,satellite,least_peak\n{rows}")
}

// Writes a catalog of one satellite, as it was saved before it had anything but the sets.
pub fn write_older_catalog(newest: Str, reported: Str) {
  sets = [newest, reported].map(text => {
    lines = text.lines()
    json.object().put("name", lines[0]).put("line1", lines[1]).put("line2", lines[2]).finish()
  })

  write_file(
    "state/catalog.json",
    "\{\"satellites\":[\{\"newest\":{sets[0]},\"reported\":{sets[1]}}]}",
  )
}

// A degree of anomaly moves OSCAR's passes by about 19 s.
pub type Degrees = Int where -3 <= it <= 3
pub type Hours = Int where 1 <= it <= 30
