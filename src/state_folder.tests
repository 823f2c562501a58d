import system { FakeDisk }
import ./samples { dated, element_set, iss_line1, iss_line2, patched }

with Fs, Disk, FileInfo, FileControl = FakeDisk.new()

type Satellite = Int where 1 <= it <= 3
type Day = Int where 1 <= it <= 9

type Step =
  | offer(Satellite, Day)
  | read(Satellite, Day, file: Text)
  | correct(Satellite)
  | report(Satellite)

test "a catalog loads as it was saved, with what's still to report" (steps: List<Step>) {
  folder = StateFolder.open("state")
  var held = folder.load()
  for step in steps {
    match step {
      :offer(satellite, day) => _ = held.offer(dated(satellite, day))
      :read(satellite, day, file) =>
        _ = held.offer(dated(satellite, day), Origin { file, sets: [] })
      :correct(satellite) => if held.entries.get(satellite) is some(entry)
          and entry.source is some(file) {
        set = element_set(entry.newest.line1, patched(entry.newest.line2, 43, "100"))
        name: Text = copy file
        _ = held.offer(set, Origin { file: name, sets: [set] })
      }
      :report(satellite) => if held.entries.has(satellite) { held.mark_reported(satellite) }
    }
  }

  folder.save(held)
  expect folder.load().entries == held.entries
}

test "a damaged catalog isn't taken for an empty one" {
  folder = StateFolder.open("state")
  var held = Catalog.new()
  _ = held.offer(dated(1, 5))
  folder.save(held)

  saved = io.read_text("state/catalog.json")
  io.save("state/catalog.json", each("", saved[..50], saved.replace("51.6416", "51.6417")))
  expect folder.load() fails Damaged { .. }
}

test "a catalog that can't be read isn't taken for an empty one" {
  folder = StateFolder.open("state")
  folder.save(Catalog.new())
  Fs.denied.push("state/catalog.json")
  expect folder.load() fails io.Error { reason: :denied, .. }
}

test "no title can damage the catalog, and each is kept" (title: Text) {
  var held = Catalog.new()
  _ = held.offer(element_set(iss_line1, iss_line2, title))
  folder = StateFolder.open("state")
  folder.save(held)
  expect folder.load().entries[25544].newest.name == title
}

test "a catalog that was edited by hand still gives the latest set, in any order" {
  (first, second) = each((5, 6), (6, 5))
  lines = [SavedSet(dated(1, first)), SavedSet(dated(1, second))]
  satellites: List<SavedEntry> = each(
    [SavedEntry { newest: lines[0], reported: lines[1] }],
    lines.map(newest => SavedEntry { newest, reported: none }),
  )

  expect restore(SavedCatalog { satellites }).entries[1].newest == dated(1, 6)
}

test "the folder can't be opened twice" {
  _first = StateFolder.open("state")
  expect StateFolder.open("state") fails InUse {}
}

test "a schedule is named for its satellite" {
  StateFolder.open("state").save_schedule(7530, "text")
  expect io.read_text("state/passes/07530.txt") == "text"
}
