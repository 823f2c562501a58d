// Compares the agenda and the changes of booking with a plain model of their rules.
import ./catalog { Entry }
import ./rebooking
import ./samples { club, drifting, element_set, moment, oscar, patched }
import ./tle { ElementSet }
import ./track { Track }
import ./wanted { Row, Turnaround, Wanted }

const epoch = moment("2027-01-07T00:00:00Z")

fn surveyed(entries: [Entry], wishes: Wanted, now: Moment) -> Survey {
  var found = Survey(wishes, now)
  for satellite, rows in wishes.rows_by_satellite() {
    if entries.first_where(entry => entry.newest.satellite == satellite) is some(entry) {
      found.add(entry, rows, club)
    }
  }

  found
}

// A pass for one row, as the model sees it.
data Plain { row: Int, pass: Pass, is_wanted: Bool, skipped_for: Int? = none }

fn Plain.is_booked(self) -> Bool { @is_wanted and @skipped_for is none }

fn Plain.is_in_day(self, now: Moment) -> Bool {
  @pass.set > now.seconds() and @pass.rise < (now + 24h).seconds()
}

// No pass moves nearly this far in these tests, and they're almost two hours apart.
fn Plain.is_same_pass(self, other: Plain) -> Bool {
  @row == other.row and (@pass.peak - other.pass.peak).abs() < 2400
}

// Every pass at the station over five days, by row and then by rise.
fn plain_bookings(sets: [ElementSet], wishes: Wanted, site: Station, now: Moment) -> List<Plain> {
  var decided = List<Plain>()
  for index, row in wishes.rows {
    if row.station != site.name { continue }
    var track = Track(sets.first_where(set => set.satellite == row.satellite) else continue)
    span = Span { from: (now - 48h).seconds(), to: (now + 72h).seconds() }
    for pass in track.sky_over(site, span).passes {
      rival = decided.first_where(other => {
        earlier = if other.pass.rise < pass.rise { other.pass } else { pass }
        later = if other.pass.rise < pass.rise { pass } else { other.pass }
        other.is_booked() and later.rise - earlier.set < wishes.turnaround.seconds()
      })

      is_wanted = pass.peak_elevation >= row.least_peak - 0.05
      decided.push(Plain { row: index, pass, is_wanted, skipped_for: rival?.row })
    }
  }

  decided
}

// The passes that get a line, each with whether it's booked now.
fn plain_changes(before: [Plain], after: [Plain], now: Moment) -> List<(Plain, Bool)> {
  var lines = List<(Plain, Bool)>()
  for new in after {
    was = before.first_where(other => other.is_same_pass(new))
    is_due = new.is_in_day(now) or was?.is_in_day(now) == true
    if is_due and new.is_booked() != (was?.is_booked() == true) {
      lines.push((new, new.is_booked()))
    }
  }

  for was in before {
    is_gone = not after.any(other => other.is_same_pass(was))
    if is_gone and was.is_booked() and was.is_in_day(now) { lines.push((was, false)) }
  }

  lines.sorted_by(((line, _)) => (line.pass.rise, line.row))
}

// How far a satellite has moved along its orbit, in steps of about three minutes.
type Place = Int where 0 <= it <= 9
type Move = Int where -3 <= it <= 3
type History = absent | first(Place) | unchanged(Place) | updated(Place, Move)

type Number = Int where 1 <= it <= 4
type LeastPeak = Int where 0 <= it <= 60
type Minutes = Int where 0 <= it <= 30
type Second = Int where 0 <= it < 86_400
data DrawnRow { is_at_harbor: Bool, satellite: Number, least_peak: LeastPeak }

fn placed(satellite: Int, place: Int) -> ElementSet {
  set = oscar(epoch, satellite)
  element_set(set.line1, patched(set.line2, :mean_anomaly, "{130 + 10 * place}"))
}

fn History.entry(self, satellite: Int) -> Entry? {
  (booked, newest): (Int?, Int) = match self {
    :absent => return none
    :first(place) => (none, place)
    :unchanged(place) => (place, place)
    :updated(place, move) => (place, place + move)
  }

  set = placed(satellite, newest)
  Entry {
    newest: set,
    reported: set,
    booking_baseline: booked.map(place => placed(satellite, place)),
  }
}

test "the agenda and the changes of booking are the plain model's" (
  histories: [History; 4],
  drawn: [DrawnRow; 8],
  turnaround: Minutes,
  start: Second,
) {
  set_time_limit(120s)
  var rows = List<Row>()
  for row in drawn {
    station = club[if row.is_at_harbor { 1 } else { 0 }].name
    if not rows.any(other => other.station == station and other.satellite == row.satellite) {
      rows.push(Row { station, satellite: row.satellite, least_peak: F64(row.least_peak) })
    }
  }

  wishes = Wanted { rows, turnaround: 1m * turnaround }
  now = epoch + 1s * start
  entries = List.filled_by(4, i => histories[i].entry(i + 1)).filter_map(entry => entry)
  found = surveyed(entries, wishes, now)
  pages = Agenda(found, club).pages
  var expected = List<(Text, Int, Pass, Bool)>()
  for i, site in club {
    after = plain_bookings(entries.map(entry => entry.newest), wishes, site, now)
    listed = after
      .filter(plain => plain.is_wanted and plain.is_in_day(now))
      .sorted_by(plain => (plain.pass.rise, plain.row))
    expect pages[i].slots.map(slot => (slot.satellite.number, slot.pass, slot.skipped_for?.number))
      == listed.map(plain => {
        (rows[plain.row].satellite, plain.pass, plain.skipped_for.map(row => rows[row].satellite))
      })

    before = plain_bookings(entries.filter_map(entry => entry.booking_baseline), wishes, site, now)
    for (line, is_booked) in plain_changes(before, after, now) {
      satellite = rows[line.row].satellite
      if histories[satellite - 1] is :first(_) { continue }
      expected.push((site.name, satellite, line.pass, is_booked))
    }
  }

  expect rebooking.find(found, club)
      .map(line => (line.station, Int(line.satellite.number), line.pair.pass(), line.is_booked))
    == expected
}

fn at_hilltop(satellites: [CatalogNumber], turnaround: Turnaround) -> Wanted {
  rows = satellites.map(satellite => Row { station: "Hilltop", satellite, least_peak: 0.0 })
  Wanted { rows, turnaround }
}

fn settled(set: ElementSet) -> Entry { Entry { newest: set, reported: set, booking_baseline: set } }

test "time alone doesn't change a booking, even in a chain of clashes" {
  set_time_limit(120s)
  entries = List.filled_by(4, i => settled(placed(i + 1, 5 * i)))
  wishes = at_hilltop(each([1, 2, 3, 4], [4, 3, 2, 1]), 2m)
  var seen = Map<(Int, Int), Satellite?>()
  for step in 0..100 {
    for slot in Agenda(surveyed(entries, wishes, epoch + 17m * step), club).pages[0].slots {
      key = (Int(slot.satellite.number), slot.pass.rise)
      expect seen.get_or_insert(key, slot.skipped_for) == slot.skipped_for
    }
  }
}

test "passes with the same times are listed by row" {
  entries = [1, 2].map(satellite => settled(placed(satellite, 0)))
  slots = Agenda(surveyed(entries, at_hilltop([2, 1], 0s), epoch), club).pages[0].slots
  expect slots[..2].map(slot => (slot.satellite.number, slot.skipped_for?.number))
    == [(2, none), (1, 2)]
}

test "a stay of several days is never listed, and keeps no pass out" {
  set_time_limit(120s)
  motion = each(" 0.87000000", " 0.99000000", " 1.00270000")  // Three days, weeks and for good.
  entries = [settled(drifting(epoch, 30 * each(0..12), motion)), settled(placed(1, 0))]
  slots = Agenda(surveyed(entries, at_hilltop([7530, 1], 0s), epoch), club).pages[0].slots
  expect slots.size >= 6
  expect slots.all(slot => slot.satellite.number == 1 and slot.skipped_for is none)
}
