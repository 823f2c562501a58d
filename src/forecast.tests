import ./samples { Published, club, element_set, moment, oscar, patched, plunging }

const epoch = moment("2027-01-07T00:00:00Z")

fn delayed_by(delay: Duration, threshold: Threshold, now: Moment = epoch + 12h) -> Forecast {
  Forecast(Entry { newest: oscar(epoch + delay), reported: oscar(epoch) }, club, now, threshold)
}

fn changes(forecast: Forecast) -> List<Change> {
  forecast.outlooks.flat_map(outlook => outlook.changes)
}

test "a first set gives each station a day of passes, and no changes" {
  forecast = Forecast(Entry { newest: oscar(epoch), reported: none }, club, epoch, 0s)
  expect forecast.outlooks.map(outlook => outlook.station) == ["Hilltop", "Harbor"]
  expect changes(forecast).is_empty() and forecast.lost_at is none
  for outlook in forecast.outlooks {
    expect 6 <= outlook.passes.size <= 10
    expect outlook.passes.all(
      pass => pass.set > epoch.seconds() and pass.rise < (epoch + 24h).seconds()
    )
  }
}

test "a satellite that runs two minutes late shifts every pass by about that much" {
  for outlook in delayed_by(2m, 30s).outlooks {
    expect outlook.changes.size == outlook.passes.size
    for i, change in outlook.changes {
      expect change is :shifted(was, now, _)
        and now == outlook.passes[i]
        and 110 <= now.peak - was.peak <= 130
    }
  }
}

test "a delay within the threshold is never reported, wherever the day's ends fall" {
  expect changes(delayed_by(5s, 30s, epoch + 1m * each(0..240))).is_empty()
}

test "a pass that slips out of the day has shifted, and isn't dropped" {
  first = delayed_by(0s, 0s).outlooks[0].passes[0]
  now = Moment.from_seconds(first.rise + 1) - 24h
  expect delayed_by(30m, 30s, now).outlooks[0].changes.last() is some(:shifted(was, _, _))
    and was == first
}

test "a pass that slips into the start of the day has shifted, and isn't added" {
  first = delayed_by(0s, 0s).outlooks[0].passes[0]
  now = Moment.from_seconds(first.set) + 20m
  expect delayed_by(30m, 30s, now).outlooks[0].changes.first() is some(:shifted(was, _, _))
    and was == first
}

test "passes are matched over half an orbit, or 12 hours if that's less" {
  (motion, expected) = each(("16.00000000", 45m), (" 2.00000000", 6h), (" 0.25000000", 12h))
  set = oscar(epoch)
  expect reach(element_set(set.line1, patched(set.line2, :mean_motion, motion)))
    == expected.seconds()
}

test "a satellite that never sets is listed as in view" {
  set = Published.geostationary.set()
  below = Station { name: "Below", latitude: 40.0, longitude: -85.0, altitude_m: 0.0 }
  forecast = Forecast(Entry { newest: set, reported: none }, [below], set.epoch, 0s)
  expect forecast.outlooks[0].passes.is_empty() and forecast.outlooks[0].stays.size == 1
}

type Delay = Int where 1 <= it <= 600
type Second = Int where 0 <= it < 86_400

// Otherwise the old times in a report wouldn't be the ones that the operators were given.
test "a shift is from the times in the earlier schedule, whenever that was made" (
  delay: Delay,
  start: Second,
  later: Second,
) {
  made = epoch + 1s * start
  given = Forecast(Entry { newest: oscar(epoch), reported: none }, club.reversed(), made, 0s)
  for i, outlook in delayed_by(1s * delay, 0s, made + 1s * later).outlooks {
    for change in outlook.changes {
      if change is :shifted(was, _, _) | :dropped(was) and was.span().overlaps(given.day) {
        expect given.outlooks[club.size - 1 - i].passes.has(was)
      }
    }
  }
}

test "a satellite that has come down has its passes dropped" {
  was = oscar(epoch)
  fallen = element_set(oscar(epoch + 1h).line1, patched(was.line2, :mean_motion, "18"))
  forecast = Forecast(Entry { newest: fallen, reported: was }, club, epoch, 30s)
  expect forecast.lost_at is not none
  expect changes(forecast).size >= 12 and changes(forecast).all(change => change is :dropped(_))
}

test "a satellite on its last orbit keeps the pass that's under way" {
  was = plunging(epoch, "7550000", 60)
  last = plunging(epoch + 2m, "7650000", 61)
  forecast = Forecast(Entry { newest: last, reported: was }, club, last.epoch, 30s)
  expect forecast.outlooks[0].passes is [pass] and pass.set > (epoch + 8h).seconds()
  expect forecast.outlooks[0].changes.first() is some(:shifted(_, _, _))
  expect forecast.lost_at is some(second) and second > (epoch + 9h).seconds()
}

test "a satellite that came down days ago has no passes" {
  fallen = plunging(epoch, "7650000", 60)
  forecast = Forecast(Entry { newest: fallen, reported: none }, club, epoch + 24h * 5 + 6h, 30s)
  expect forecast.lost_at is not none
  expect forecast.outlooks.flat_map(outlook => outlook.passes) == []
}

test "high orbits keep their passes matched" {
  was = each(Published.molniya, Published.transfer).set()
  now = element_set(patched(was.line1, :epoch_last_digits, "99999"), was.line2)
  found = changes(Forecast(Entry { newest: now, reported: was }, club, was.epoch, 0s))
  expect found.size > 0 and found.all(change => change is :shifted(_, _, _))
}

// Reports each of these delays in turn at Hilltop, and returns the last forecast.
fn after_updates(delays: [Duration], threshold: Threshold, now: Moment) -> Forecast {
  var last = Forecast(Entry { newest: oscar(epoch), reported: none }, club[..1], now, threshold)
  for delay in delays {
    entry = Entry { newest: oscar(epoch + delay), reported: last.set, told: last.told() }
    last = Forecast(entry, club[..1], now, threshold)
  }

  last
}

test "a pass keeps its own told times, even when it has crept nearer to the next pass's" {
  first = after_updates([], 90m, epoch).outlooks[0].passes[1]
  expect changes(after_updates([25m, 50m, 75m], 90m, epoch))
    .all(change => change is not :shifted(..))
  expect changes(after_updates([25m, 50m, 75m, 100m], 90m, epoch)).any(
    change => change is :shifted(_, now, since)
      and since == first.span()
      and now.rise - first.rise > 5400
  )
}

test "a pass is still followed after updates have moved it far beyond the day" {
  first = delayed_by(0s, 0s).outlooks[0].passes[1]
  now = Moment.from_seconds(first.rise + 1) - 24h
  expect changes(after_updates([30m, 60m, 90m, 92m], 30s, now)).last()
      is some(:shifted(_, moved, _))
    and moved.rise > first.rise + 5000
}

test "in an older catalog, the told times start from the set that was last reported" {
  first = delayed_by(20s, 30s)
  entry = Entry { newest: oscar(epoch + 40s), reported: first.set, told: first.told() }
  expect changes(first).is_empty()
  expect changes(Forecast(entry, club, epoch + 12h, 30s)).size >= 12
}

test "told times don't pile up from one start to the next" {
  var entry = Entry { newest: oscar(epoch), reported: oscar(epoch) }
  for day in 0..10 {
    entry.told = Forecast(entry, club, epoch + 24h * day, 30s).told()
  }

  expect told_at(entry, club[0]).size <= 12
}

test "a clock that's set back neither loses told times at a start nor lengthens the search" {
  first = after_updates([], 30s, epoch)
  entry = Entry { newest: first.set, reported: first.set, told: first.told() }
  early = Forecast(entry, club[..1], epoch - 24h * 365, 30s)
  expect first.outlooks[0].told.all(known => early.outlooks[0].told.has(known))
  expect search_span(early.outlooks[0].told, Criteria { day: early.day, threshold: 30, reach: 0 })
    == early.day
}
