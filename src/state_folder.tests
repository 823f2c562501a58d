import system { FakeDisk }
import ./samples { dated }

with Fs, Disk, FileInfo, FileControl = FakeDisk.new()

type Satellite = Int where 1 <= it <= 3
type Day = Int where 1 <= it <= 9
type Step = offer(Satellite, Day) | report(Satellite)

test "a catalog loads as it was saved, with what's still to report" (steps: List<Step>) {
  folder = StateFolder.open("state")
  var held = folder.load()
  for step in steps {
    match step {
      :offer(satellite, day) => _ = held.offer(dated(satellite, day))
      :report(satellite) => if held.entries.has(satellite) { held.mark_reported(satellite) }
    }
  }

  folder.save(held)
  expect folder.load().entries == held.entries
}

test "a damaged catalog isn't taken for an empty one" {
  folder = StateFolder.open("state")
  var held = Catalog.new()
  _ = held.offer(dated(1, 5))
  folder.save(held)

  saved = io.read_text("state/catalog.json")
  io.save("state/catalog.json", each("", saved[..50], saved.replace("51.6416", "51.6417")))
  expect folder.load() fails Damaged { .. }
}

test "the folder can't be opened twice" {
  _first = StateFolder.open("state")
  expect StateFolder.open("state") fails InUse {}
}

test "a schedule is named for its satellite" {
  StateFolder.open("state").save_schedule(7530, "text")
  expect io.read_text("state/passes/07530.txt") == "text"
}
