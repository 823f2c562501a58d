import file_details
import system { FakeDisk }
import ./samples { pass, club, dated, element_set, iss_line1, iss_line2, patched }

with Fs, Disk, FileInfo, FileControl = FakeDisk.new()

type Satellite = Int where 1 <= it <= 3
type Day = Int where 1 <= it <= 9

type Step =
  | offer(Satellite, Day)
  | read(Satellite, Day, file: Text)
  | correct(Satellite)
  | report(Satellite, List<Told>?)
  | book

test "a catalog loads as it was saved, with what's still to report" (steps: List<Step>) {
  folder = StateFolder.open("state", club)
  var held = folder.load()
  for step in steps {
    match step {
      :offer(satellite, day) => _ = held.offer(dated(satellite, day))
      :read(satellite, day, file) =>
        _ = held.offer(dated(satellite, day), Origin { file, sets: [] })
      :correct(satellite) => if held.entries.get(satellite) is some(entry)
          and entry.source is some(file) {
        set = element_set(entry.newest.line1, patched(entry.newest.line2, :mean_anomaly, "100"))
        name: Text = copy file
        _ = held.offer(set, Origin { file: name, sets: [set] })
      }
      :report(satellite, told) => if held.entries.has(satellite) {
        held.mark_reported(
          satellite,
          told.map(known => Map.of(club, site => ("{site.name}", known))),
        )
      }
      :book => if not held.entries.any((_, entry) => entry.is_pending()) {
        held.mark_rebookings_reported()
      }
    }
  }

  folder.save(held)
  expect folder.load().entries == held.entries
}

test "the set that bookings are counted from is kept, even if it has since been corrected" {
  folder = StateFolder.open("state", club)
  var held = Catalog.new()
  baseline = dated(1, 5)
  _ = held.offer(baseline, Origin { file: "a", sets: [baseline] })
  held.mark_reported(1, Map())
  held.mark_rebookings_reported()

  next =
    each(dated(1, 6), element_set(baseline.line1, patched(baseline.line2, :mean_anomaly, "100")))
  _ = held.offer(next, Origin { file: "a", sets: [next] })
  if each(false, true) { held.mark_reported(1, Map()) }
  if each(false, true) { _ = held.offer(dated(1, 7)) }  // This leaves the entry with no source.
  folder.save(held)
  expect folder.load().entries == held.entries and held.entries[1].booking_baseline == baseline
}

test "a damaged catalog isn't taken for an empty one" {
  folder = StateFolder.open("state", club)
  var held = Catalog.new()
  _ = held.offer(dated(1, 5))
  folder.save(held)

  saved = io.read_text("state/catalog.json")
  io.save("state/catalog.json", each("", saved[..50], saved.replace("51.6416", "51.6417")))
  expect folder.load() fails Damaged { .. }
}

fn save_told_times(sites: [Station]) {
  var held = Catalog.new()
  _ = held.offer(dated(1, 5))
  held.mark_reported(1, Map.of(sites, site => (site.name, [Told(pass(100, 700))])))
  StateFolder.open("state", sites).save(held)
}

test "told times are kept only for a station with the same name and position" {
  save_told_times(club)
  changed = each(
    Station { ..club[0], name: "Summit" },
    Station { ..club[0], latitude: 51.5001 },
    Station { ..club[0], longitude: -0.1001 },
    Station { ..club[0], altitude_m: 36.0 },
  )

  loaded = StateFolder.open("state", [club[1], changed]).load()
  expect loaded.entries[1].told?.keys() == ["Harbor"]
}

test "damaged told times aren't taken for none" {
  save_told_times(club)
  saved = io.read_text("state/catalog.json")
  io.save("state/catalog.json", saved.replace(`"told": "`, `"told": "////`))
  expect StateFolder.open("state", club).load() fails Damaged { .. }
}

test "a catalog that can't be read isn't taken for an empty one" {
  folder = StateFolder.open("state", club)
  folder.save(Catalog.new())
  Fs.denied.push("state/catalog.json")
  expect folder.load() fails io.Error { reason: :denied, .. }
}

test "no title can damage the catalog, and each is kept" (title: Text) {
  var held = Catalog.new()
  _ = held.offer(element_set(iss_line1, iss_line2, title))
  folder = StateFolder.open("state", club)
  folder.save(held)
  expect folder.load().entries[25544].newest.name == title
}

test "a catalog that was edited by hand still gives the latest set, in any order" {
  (first, second) = each((5, 6), (6, 5))
  lines = [SavedSet(dated(1, first)), SavedSet(dated(1, second))]
  satellites: List<SavedEntry> = each(
    [SavedEntry { newest: lines[0], reported: lines[1] }],
    lines.map(newest => SavedEntry { newest, reported: none }),
  )

  expect restore(SavedCatalog { satellites }, []).entries[1].newest == dated(1, 6)
}

test "the folder can't be opened twice" {
  _first = StateFolder.open("state", club)
  expect StateFolder.open("state", club) fails InUse {}
}

test "a schedule is named for its satellite" {
  StateFolder.open("state", club).save_schedule(7530, "text")
  expect io.read_text("state/passes/07530.txt") == "text"
}

fn heading(satellite: Str) -> Text {
  "SAT ({satellite}), from the elements of 2027-01-05T00:00:00Z\n"
}

test "a schedule is known by its name, and by being empty or having its first line" {
  folder = StateFolder.open("state", club)
  expect folder.list_numbered_files() == []

  for satellite in [3, 4, 100_001] {
    folder.save_schedule(satellite, heading(satellite.zero_pad(5)))
  }

  folder.save_schedule(1, "")
  Fs.denied.push("state/passes/00004.txt")
  io.make_folders("state/passes/00002.txt")
  io.save("state/passes/00005.txt", "My copy:\n{heading("00005")}")
  io.save("state/passes/00006.txt", heading("00003"))
  for name in ["2.txt", "000002.txt", "00002", "00002.txt.bak", "00002.txt.txt", "A0002.txt"] {
    io.save("state/passes/{name}", heading("00002"))
  }

  before = io.list_names("state/passes")
  folder.remove_schedules(folder.list_numbered_files())
  expect before.filter(name => not io.list_names("state/passes").has(name))
    == ["00001.txt", "00003.txt", "100001.txt"]
}

test "a schedule with the longest title that a file can give is still known" {
  folder = StateFolder.open("state", club)
  folder.save_schedule(1, "\u{fffd}".repeat(1 << 20) + heading("00001"))
  folder.remove_schedules([1])
  expect io.list_names("state/passes") == []
}

type Oddity = folder | unreadable | link_loop | binary

test "an agenda.txt that can't be read as text is the operator's" {
  folder = StateFolder.open("state", club)
  match each(Oddity.all) {
    :folder => io.make_folders("state/agenda.txt")
    :unreadable => {
      folder.save_agenda("Agenda from 2027-01-05T00:00:00Z to 2027-01-06T00:00:00Z\n")
      Fs.denied.push("state/agenda.txt")
    }
    :link_loop => file_details.make_symlink("agenda.txt", "state/agenda.txt")
    :binary => io.save("state/agenda.txt", List.filled(max_heading_bytes + 1, u8(0xff)))
  }

  folder.remove_agenda()
  expect folder.check_agenda() fails OperatorsAgenda { file: "state/agenda.txt" }
}
