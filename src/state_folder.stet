// The folder that the program keeps: the catalog, each satellite's schedule, and the agenda.
import bytes { Bytes }
import io
import json { Json }
import ./catalog { Catalog, Origin }
import ./stations { Station }
import ./tle { CatalogNumber, ElementSet }
import ./told_times { Told }
import ./wording { Document }

// Sets are saved as their lines, so that they're checked again when they're loaded.
data SavedCatalog { satellites: List<SavedEntry>, stations: List<SavedStation> = [] }

data SavedEntry {
  newest: SavedSet,
  reported: SavedSet?,
  source: Text? = none,
  told: List<u8>? = none,
  booked: SavedBooked = :as_reported,
}

// An entry's `booking_baseline`. Only a stop in the middle of an update leaves it different from
// the set that was reported.
type SavedBooked = as_reported | earlier(SavedSet?)

data SavedSet { name: Text, line1: Text, line2: Text }
data SavedStation { name: Text, latitude: F64, longitude: F64, altitude_m: F64 }
SavedCatalog is Json { is_saved = true }

// An entry's told times are saved as bytes, since a large catalog has a million of them.
data SavedTold { by_station: Map<Text, List<Told>> }
SavedTold is Bytes { is_saved = true }

pub data Damaged { file: Text, reason: Text }
pub data InUse {}
pub data OperatorsAgenda { file: Text }
data UnreadableTimes {}

// Who wrote the file that has the agenda's name, or a schedule's.
type Author = nobody | program | operator

// No first line that the program writes is longer. A title comes from a line of up to 1 MiB, and
// each of its bytes may have been replaced by three.
const max_heading_bytes = 4 << 20

// Only one run at a time can have one of these, since two would overwrite each other's catalogs.
pub type StateFolder {
  top: Path,
  lock: io.Lock,
  stations: List<SavedStation>,  // This run's stations, which its told times are for.
}

pub fn StateFolder.open(top: Path, sites: [Station]) -> StateFolder {
  io.make_folders(top)
  lock = io.lock("{top}/", 0s) catch io.Error { reason: :busy, .. } { fail InUse {} }
  StateFolder { top, lock, stations: sites.map(site => SavedStation(site)) }
}

// Whether a state folder at `top` would keep any of its files directly in this folder.
pub fn writes_in(top: Path, folder: Path) -> Bool {
  io.is_same_file(folder, top) or io.is_same_file(folder, schedule_folder(top))
}

fn schedule_folder(top: Path) -> Path { "{top}/passes" }

fn schedule_name(satellite: CatalogNumber) -> Text { "{wording.satellite_id(satellite)}.txt" }

fn StateFolder.schedule_file(self, satellite: CatalogNumber) -> Path {
  "{schedule_folder(@top)}/{schedule_name(satellite)}"
}

fn StateFolder.catalog_file(self) -> Path { "{@top}/catalog.json" }

fn StateFolder.agenda_file(self) -> Path { "{@top}/agenda.txt" }

// A damaged file is a failure. Starting afresh would let an older set take a newer one's place.
pub fn StateFolder.load(self) -> Catalog {
  claim if succeeds {
    restore returned _ or io.read failed io.Error { reason: :missing, .. }
  }

  file = @catalog_file()
  contents = io.read(file) catch io.Error { reason: :missing, .. } { return Catalog.new() }
  saved = json.decode_saved<SavedCatalog>(contents) catch e {
    fail Damaged { file: file.display(), reason: "{e}" }
  }

  restore(saved, @stations) catch e {
    reason: Text = match e {
      tle.Defect(defect) => "in one of its sets, {defect.message()}"
      UnreadableTimes(_) => "a satellite's told times can't be read"
    }

    fail Damaged { file: file.display(), reason }
  }
}

// Replays each satellite's history, so that the catalog's own rules apply.
fn restore(saved: SavedCatalog, current: [SavedStation]) -> Catalog {
  // A station that's new, or has moved, starts with no told times.
  unchanged = Set.of(saved.stations.filter(site => current.has(site)).map(site => site.name))
  var restored = Catalog.new()
  for entry in saved.satellites {
    if entry.reported is some(lines) {
      reported = lines.parse()
      offer_again(edit restored, reported, entry.source)
      restored.mark_reported(
        reported.satellite,
        entry.told.map(packed => unpack(packed, unchanged)),
      )
    }

    newest = entry.newest.parse()
    offer_again(edit restored, newest, entry.source)
    baseline: ElementSet? = match entry.booked {
      :as_reported => restored.entries[newest.satellite].reported
      :earlier(some(lines)) => lines.parse()
      :earlier(none) => none
    }

    restored.restore_booking_baseline(newest.satellite, baseline)
  }

  restored
}

// Offers a saved set as the only one in its file. That's how a correction that's still to be
// reported loads: the file no longer has the reported set, so the newest one corrects it again.
fn offer_again(edit restored: Catalog, set: ElementSet, source: Text?) {
  sets = [set]
  _ = restored.offer(set, if source is some(file) { Origin { file, sets } } else { none })
}

fn unpack(packed: [u8], station_names: Set<Text>) -> Map<Text, List<Told>> {
  var saved = bytes.try_decode<SavedTold>(packed) else fail UnreadableTimes {}
  saved.by_station.retain((name, _) => station_names.has(name))
  saved.by_station
}

pub fn StateFolder.save(self, held: Catalog) {
  satellites = held.entries.map((_, entry) => SavedEntry {
    newest: SavedSet(entry.newest),
    reported: entry.reported.map(set => SavedSet(set)),
    source: entry.source,
    told: entry.told.map(by_station => bytes.encode(SavedTold { by_station })),
    booked: if entry.booking_baseline == entry.reported {
      :as_reported
    } else {
      :earlier(entry.booking_baseline.map(set => SavedSet(set)))
    },
  })

  io.save(
    @catalog_file(),
    json.pretty(json.encode(SavedCatalog { satellites, stations: @stations })),
  )
}

// A schedule needn't survive a power cut, since every start writes them all again.
pub fn StateFolder.save_schedule(self, satellite: CatalogNumber, text: Str) {
  io.make_folders(schedule_folder(@top), durable: false)
  io.save(@schedule_file(satellite), text, durable: false)
}

// The number of each file that has a schedule's name, whether the program or an operator wrote it.
pub fn StateFolder.list_numbered_files(self) -> List<CatalogNumber> {
  names = io.list_names(schedule_folder(@top)) catch io.Error { reason: :missing, .. } { return [] }
  names.filter_map(name => {
    satellite = try tle.read_catalog_number(name.trim_suffix(".txt"))
    if name == schedule_name(satellite) { satellite } else { none }
  })
}

// An operator's file with one of these names stays.
pub fn StateFolder.remove_schedules(self, satellites: [CatalogNumber]) {
  for satellite in satellites {
    file = @schedule_file(satellite)
    if author_of(file, :schedule(satellite)) is :program { io.remove(file, durable: false) }
  }

  io.sync(schedule_folder(@top))
}

// Unlike a schedule, it's synced, so that not even a power cut leaves a part of one.
pub fn StateFolder.save_agenda(self, text: Str) { io.save(@agenda_file(), text) }

pub fn StateFolder.remove_agenda(self) {
  file = @agenda_file()
  if author_of(file, :agenda) is :program { io.remove(file) }
}

// Fails if writing the agenda would replace an operator's file.
pub fn StateFolder.check_agenda(self) {
  file = @agenda_file()
  if author_of(file, :agenda) is :operator { fail OperatorsAgenda { file: file.display() } }
}

// A file is the program's only if it's empty, or its first line is one that the program writes.
fn author_of(file: Path, document: Document) -> Author {
  start = {
    stat = io.stat(file) else return :nobody
    if stat.kind is not :file { return :operator }
    if stat.size == 0 { return :program }
    io.open(file).read_exact(0, min(stat.size, max_heading_bytes))
  } catch e {
    if e.reason is :missing { return :nobody }

    // The program makes no file that it may not read, and no loop of links.
    if e.reason is :denied | :invalid { return :operator }
    fail e
  }

  // If the file has just become shorter, someone else is writing it.
  line = start?.cut('\n').0.utf8() else return :operator
  if wording.is_heading(line, document) { :program } else { :operator }
}

fn SavedStation.new(site: Station) -> SavedStation {
  SavedStation {
    name: site.name,
    latitude: site.latitude,
    longitude: site.longitude,
    altitude_m: site.altitude_m,
  }
}

fn SavedSet.new(set: ElementSet) -> SavedSet {
  SavedSet { name: set.name, line1: set.line1, line2: set.line2 }
}

fn SavedSet.parse(self) -> ElementSet { tle.parse(@name, @line1, @line2) }
