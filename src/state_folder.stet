// The folder that the program keeps: the catalog, and each satellite's schedule.
import io
import json { Json }
import ./catalog { Catalog, Origin }
import ./tle { CatalogNumber, ElementSet }
import ./wording

// Sets are saved as their lines, so that they're checked again when they're loaded.
data SavedCatalog { satellites: List<SavedEntry> }
data SavedEntry { newest: SavedSet, reported: SavedSet?, source: Text? = none }
data SavedSet { name: Text, line1: Text, line2: Text }
SavedCatalog is Json { is_saved = true }

pub data Damaged { file: Text, reason: Text }
pub data InUse {}

// Only one run at a time can have one of these, since two would overwrite each other's catalogs.
pub type StateFolder { top: Path, lock: io.Lock }

pub fn StateFolder.open(top: Path) -> StateFolder {
  io.make_folders(top)
  lock = io.lock("{top}/", 0s) catch io.Error { reason: :busy, .. } { fail InUse {} }
  StateFolder { top, lock }
}

// Whether a state folder at `top` would keep any of its files directly in this folder.
pub fn writes_in(top: Path, folder: Path) -> Bool {
  io.is_same_file(folder, top) or io.is_same_file(folder, schedule_folder(top))
}

fn schedule_folder(top: Path) -> Path { "{top}/passes" }

fn StateFolder.catalog_file(self) -> Path { "{@top}/catalog.json" }

// A damaged file is a failure. Starting afresh would let an older set take a newer one's place.
pub fn StateFolder.load(self) -> Catalog {
  claim if succeeds {
    restore returned _ or io.read failed io.Error { reason: :missing, .. }
  }

  file = @catalog_file()
  bytes = io.read(file) catch io.Error { reason: :missing, .. } { return Catalog.new() }
  saved = json.decode_saved<SavedCatalog>(bytes) catch e {
    fail Damaged { file: file.display(), reason: "{e}" }
  }

  restore(saved) catch defect {
    fail Damaged { file: file.display(), reason: "in one of its sets, {defect.message()}" }
  }
}

// Replays each satellite's history, so that the catalog's own rules apply.
fn restore(saved: SavedCatalog) -> Catalog {
  var restored = Catalog.new()
  for entry in saved.satellites {
    origin: Origin? = if entry.source is some(file) { Origin { file, sets: [] } } else { none }
    if entry.reported is some(lines) {
      reported = lines.parse()
      _ = restored.offer(reported, origin)
      restored.mark_reported(reported.satellite)
    }

    _ = restored.offer(entry.newest.parse(), origin)
  }

  restored
}

pub fn StateFolder.save(self, held: Catalog) {
  satellites = held.entries.map((_, entry) => SavedEntry {
    newest: SavedSet(entry.newest),
    reported: entry.reported.map(set => SavedSet(set)),
    source: entry.source,
  })

  io.save(@catalog_file(), json.pretty(json.encode(SavedCatalog { satellites })))
}

// A schedule needn't survive a power cut, since every start writes them all again.
pub fn StateFolder.save_schedule(self, satellite: CatalogNumber, text: Str) {
  folder = schedule_folder(@top)
  io.make_folders(folder, durable: false)
  io.save("{folder}/{wording.satellite_id(satellite)}.txt", text, durable: false)
}

fn SavedSet.new(set: ElementSet) -> SavedSet {
  SavedSet { name: set.name, line1: set.line1, line2: set.line2 }
}

fn SavedSet.parse(self) -> ElementSet { tle.parse(@name, @line1, @line2) }
