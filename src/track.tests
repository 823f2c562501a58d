import ./samples { Published, element_set, elevation, moment, patched, plunging }

fn station(latitude: F64, longitude: F64) -> Station {
  Station { name: "A", latitude, longitude, altitude_m: 0.0 }
}

fn sky(set: ElementSet, site: Station, from: Moment) -> Sky {
  var track = Track(set)
  track.sky_over(site, Span { from: from.seconds(), to: (from + 24h).seconds() })
}

test "the ISS over Bluffton matches the example in Skyfield's manual" {
  iss = element_set(
    "1 25544U 98067A   14020.93268519  .00009878  00000-0  18200-3 0  5082",
    "2 25544  51.6498 109.4756 0003572  55.9686 274.8005 15.49815350868473",
  )
  bluffton = station(40.8939, -83.8917)
  high = sky(iss, bluffton, moment("2014-01-23T00:00:00Z")).passes
    .filter(pass => pass.peak_elevation > 30.0)
  expect high.map(pass => Moment.from_seconds(pass.peak))
    == [moment("2014-01-23T06:26:58Z"), moment("2014-01-23T12:56:27Z")]

  var model = Model(iss)
  second = moment("2014-01-23T11:18:07Z").seconds()
  expect elevation(edit model, Horizon(bluffton), second).is_near(16.2757, 0.01)
}

test "a geostationary satellite is always in view or never, and has no passes" {
  set = Published.geostationary.set()
  expect sky(set, station(40.0, 95.0), set.epoch) == Sky {}
  below = sky(set, station(40.0, -85.0), set.epoch)
  expect below.passes.is_empty() and below.stays.size == 1
}

test "a satellite that has come down is lost" {
  set = Published.decaying.set()
  after = sky(set, station(0.0, 0.0), set.epoch + 24h * 1000)
  expect after.passes.is_empty() and after.lost_at is not none
}

// The plain way to find passes, which is to look at every second. Returns each one's rise, set and
// highest elevation.
fn scan(set: ElementSet, site: Station, span: Span) -> List<(Int, Int, F64)> {
  var model = Model(set), found = List<(Int, Int, F64)>(), highest = 0.0
  var last_down: Int? = none
  local = Horizon(site)
  for second in span.from..=span.to {
    height = elevation(edit model, local, second)
    highest = max(highest, height)
    if height > 0.0 { continue }
    if last_down is some(rise) and highest > 0.0 { found.push((rise, second, highest)) }
    last_down = second
    highest = 0.0
  }

  found
}

test "the search finds what a look at every second finds" {
  set_time_limit(120s)
  set = each(Published.all).set()
  site = each(station(51.5, -0.1), station(-33.9, 151.2), station(0.0, -166.4), station(78.2, 15.6))
  day = Span { from: set.epoch.seconds(), to: (set.epoch + 24h).seconds() }
  found =
    sky(set, site, set.epoch).passes.filter(pass => day.from <= pass.rise and pass.set <= day.to)
  expected = scan(set, site, day)
  expect found.map(pass => (pass.rise, pass.set)) == expected.map(pass => (pass.0, pass.1))
  for i, pass in found { expect pass.peak_elevation.is_near(expected[i].2, 0.001) }
}

// The first second after the epoch at which the set gives no position, or the limit.
fn end_of_life(set: ElementSet, limit: Int) -> Int {
  var model = Model(set), second = set.epoch.seconds()
  while second < limit and model.state_at(Moment.from_seconds(second)) is not none { second += 1 }
  second
}

test "whenever a search begins, it finds the passes from the epoch to the reentry, and no later" {
  set_time_limit(120s)
  epoch = moment("2027-01-07T00:00:00Z")

  // The perigee is clear of the ground, grazes it for less than a minute, or is well below it.
  set = plunging(epoch, each("7550000", "7604500", "7650000"), each(20, 180, 340))
  site = each(station(51.5, -0.1), station(40.0, 180.0))
  end = end_of_life(set, (epoch + 72h).seconds())
  whole_life = scan(set, site, Span { from: epoch.seconds(), to: end - 1 })
  for hours in -12..36 {
    start = epoch + 1h * hours
    day = Span { from: start.seconds(), to: (start + 24h).seconds() }
    found = sky(set, site, start).passes
      .filter(pass => pass.rise >= epoch.seconds() and pass.span().overlaps(day))
    expected = whole_life.map(pass => Span { from: pass.0, to: pass.1 })
    expect found.map(pass => pass.span()) == expected.filter(pass => pass.overlaps(day))
  }
}

test "no well-formed set, however odd, breaks the search" {
  set_time_limit(120s)
  sample = Published.low
  line1 = patched(sample.line1, :drag, each("-99999+9", " 00000+0", " 99999-0"))
  tilted = patched(sample.line2, :inclination, each("  0.0000", " 63.4349", "180.0000"))
  stretched = patched(tilted, :eccentricity, each("0000000", "7200000", "9999999"))
  line2 = patched(
    stretched,
    :mean_motion,
    each(" 0.00000001", " 1.00000000", " 2.00000000", "99.99999999"),
  )
  set = element_set(line1, line2)
  var track = Track(set)
  for pass in sky(set, station(10.0, 20.0), set.epoch + 24h * each(-3000, 0, 3000)).passes {
    expect 0.0 < pass.peak_elevation <= 90.0
    _ = track.azimuths(station(10.0, 20.0), pass)
  }
}
