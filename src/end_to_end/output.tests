// What the end-to-end tests read back: the log, the report, the schedules, the agenda and the
// catalog.
import io
import json
import server/scenarios { HostProcess, main_host, read_file }
import /src/samples { moment, oscar }

pub fn warnings(process: HostProcess) -> List<Text> {
  process.stderr().lines().filter(line => line.starts_with("warn")).map(line => "{line}")
}

// The rise and the set in each line about the pass that newer.tle has at Hilltop from 16:20:59 to
// 16:42:48.
pub fn afternoon_times(report: Str) -> List<Text> {
  report.lines().filter(line => line.contains("at Hilltop: rise 2027-01-07T16:")).map(line => {
    parts = line.replace("2027-01-07T", "").split(',').list()
    "{parts[0].replace(" DEMOSAT (99001) at Hilltop:", "")},{parts[2]}"
  })
}

pub fn schedule(satellite: Int = 7530) -> Text {
  read_file("state/passes/{satellite.zero_pad(5)}.txt") else ""
}

pub fn schedule_names() -> List<Text> {
  main_host().run_function(() => {
    io.list_names("state/passes") catch io.Error { reason: :missing, .. } { [] }
  })
}

pub fn is_scheduled_from(epoch: Moment, satellite: Int = 7530) -> Bool {
  schedule(satellite).contains("elements of {"{oscar(epoch).epoch}"[..19]}Z")
}

// Whether DEMOSAT's schedule is the one for newer.tle.
pub fn is_scheduled_from_newer() -> Bool {
  schedule(99001).contains("elements of 2027-01-07T00:00:00Z")
    and schedule(99001).contains("rise 2027-01-07T16:20:59Z")
}

// A line of a schedule, such as "rise TIME, peak 45.0° TIME, set TIME".
pub data Listed { station: Text, rise: Moment, peak: Moment, set: Moment, elevation: Text }

pub fn listed_passes() -> List<Listed> {
  var found = List<Listed>(), station = ""
  for line in schedule().lines() {
    if line.replace(",", "").words().list() is ["rise", rise, "peak", elevation, peak, "set", set] {
      found.push(Listed {
        station,
        rise: moment(rise),
        peak: moment(peak),
        set: moment(set),
        elevation,
      })
    } else {
      station = line
    }
  }

  found
}

// The start of the day that a schedule or an agenda is for.
pub fn day_start(text: Str) -> Moment {
  line = text.lines().first_where(line => line.contains(" to ")) else panic("it names no day")
  moment(line.words().list()[2])
}

// What a schedule or an agenda has for one station.
pub fn lines_at(station: Str, text: Str) -> List<Text> {
  page = text.split_text("\n\n").first_where(page => page.starts_with("{station}\n"))
    else panic("it has no such station")
  page.lines()[1..].map(line => "{line.trim()}")
}

pub fn agenda() -> Text { read_file("state/agenda.txt") else "" }

// The agenda's lines, with no times but the hour and minute of each rise.
pub fn bookings() -> List<Text> {
  agenda().lines().filter(line => line.starts_with("  ")).map(line => {
    match line.words().list() {
      ["booked", name, _, _, rise, ..] => "{name} {rise[11..16]}"
      ["skipped", name, _, _, rise, .., rival, _] => "{name} {rise[11..16]} for {rival}"
      else => "{line.trim()}"
    }
  })
}

pub const first_agenda = """
  Hilltop
    booked DEMOSAT (99001): rise 2027-01-07T16:20:59Z, peak 60.1° 2027-01-07T16:31:53Z, set 2027-01-07T16:42:48Z, azimuth 139° to 341°
    skipped BETA (99002): rise 2027-01-07T16:36:29Z, peak 70.3° 2027-01-07T16:47:29Z, set 2027-01-07T16:58:30Z, azimuth 146° to 341°, for DEMOSAT (99001)
    booked GAMMA (99003): rise 2027-01-07T16:52:02Z, peak 81.8° 2027-01-07T17:03:06Z, set 2027-01-07T17:14:12Z, azimuth 152° to 341°
    booked GAMMA (99003): rise 2027-01-08T06:40:07Z, peak 70.0° 2027-01-08T06:51:14Z, set 2027-01-08T07:02:18Z, azimuth 20° to 194°
    no elements for 00007

  Harbor
    no passes

  """

// The two lines of the catalog's set, if it has one.
pub fn held_lines() -> Text {
  saved = json.parse(read_file("state/catalog.json") else return "")
  newest = saved.at("satellites").item(0).at("newest")
  line1 = newest.at("line1").as_text() else return ""
  "{line1}\n{newest.at("line2").text()}\n"
}
