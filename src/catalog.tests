import ./samples { dated, element_set, patched }

test "only a later epoch replaces a set" {
  var catalog = Catalog.new()
  expect catalog.offer(dated(1, 5)) == :first
  expect catalog.offer(dated(1, 4)) == :superseded(dated(1, 5).epoch)
  expect catalog.offer(dated(2, 4)) == :first
  expect catalog.offer(dated(1, 6)) == :improves(dated(1, 5).epoch)
  expect catalog.entries[1].newest == dated(1, 6) and catalog.entries[2].newest == dated(2, 4)
}

test "of two sets with the same epoch, the first stays" {
  var catalog = Catalog.new()
  held = dated(1, 5)
  _ = catalog.offer(held)
  expect catalog.offer(held) == :duplicate
  expect catalog.offer(element_set(held.line1, patched(held.line2, :mean_anomaly, "100")))
    == :same_epoch
  expect catalog.entries[1].newest == held
}

test "a file's first other set corrects the one that it gave, and that's still to report" {
  var catalog = Catalog.new()
  held = dated(1, 5)
  _ = catalog.offer(held, Origin { file: "a", sets: [held] })
  catalog.mark_reported(1, Map())

  sets = ["100", "200"].map(
    anomaly => element_set(held.line1, patched(held.line2, :mean_anomaly, anomaly))
  )
  expect catalog.offer(sets[0], Origin { file: "b", sets }) == :same_epoch
  expect catalog.offer(sets[0], Origin { file: "a", sets }) == :corrects
  expect catalog.offer(sets[1], Origin { file: "a", sets }) == :same_epoch
  expect catalog.entries[1].newest == sets[0] and catalog.entries[1].is_pending()
}

test "a satellite stays pending, against the same baseline, until it's reported" {
  var catalog = Catalog.new()
  _ = catalog.offer(dated(1, 5))
  expect catalog.entries[1].is_pending()
  catalog.mark_reported(1, Map())
  _ = catalog.offer(dated(1, 4))
  expect not catalog.entries[1].is_pending()

  for day in [6, 7] { _ = catalog.offer(dated(1, day)) }
  expect catalog.entries[1].is_pending() and catalog.entries[1].reported == dated(1, 5)
}

type Satellite = Int where 1 <= it <= 3
type Day = Int where 1 <= it <= 9

test "in any order, each satellite ends with its latest set" (arrivals: List<(Satellite, Day)>) {
  var catalog = Catalog.new()
  for (satellite, day) in arrivals { _ = catalog.offer(dated(satellite, day)) }
  for satellite in 1..=3 {
    latest = arrivals.filter(arrival => arrival.0 == satellite).map(arrival => arrival.1).max()
    expect catalog.entries.get(satellite)?.newest == latest.map(day => dated(satellite, day))
  }
}
