import ./samples { Published, club, element_set, moment, oscar, patched }

const epoch = moment("2027-01-07T00:00:00Z")

fn delayed_by(delay: Duration, threshold: Threshold, now: Moment = epoch + 12h) -> Forecast {
  Forecast(Entry { newest: oscar(epoch + delay), reported: oscar(epoch) }, club, now, threshold)
}

fn changes(forecast: Forecast) -> List<Change> {
  forecast.outlooks.flat_map(outlook => outlook.changes)
}

test "a first set gives each station a day of passes, and no changes" {
  forecast = Forecast(Entry { newest: oscar(epoch), reported: none }, club, epoch, 0s)
  expect forecast.outlooks.map(outlook => outlook.station) == ["Hilltop", "Harbor"]
  expect changes(forecast).is_empty() and forecast.lost_at is none
  for outlook in forecast.outlooks {
    expect 6 <= outlook.passes.size <= 10
    expect outlook.passes.all(
      pass => pass.set > epoch.seconds() and pass.rise < (epoch + 24h).seconds()
    )
  }
}

test "a satellite that runs two minutes late shifts every pass by about that much" {
  for outlook in delayed_by(2m, 30s).outlooks {
    expect outlook.changes.size == outlook.passes.size
    for i, change in outlook.changes {
      expect change is :shifted(was, now)
        and now == outlook.passes[i]
        and 110 <= now.peak - was.peak <= 130
    }
  }
}

test "a delay within the threshold is never reported, wherever the day's ends fall" {
  expect changes(delayed_by(5s, 30s, epoch + 1m * each(0..240))).is_empty()
}

test "a pass that slips out of the day has shifted, and isn't dropped" {
  first = delayed_by(0s, 0s).outlooks[0].passes[0]
  now = Moment.from_seconds(first.rise + 1) - 24h
  expect delayed_by(30m, 30s, now).outlooks[0].changes.last() is some(:shifted(was, _))
    and was == first
}

test "a satellite that has come down has its passes dropped" {
  was = oscar(epoch)
  fallen = element_set(oscar(epoch + 1h).line1, patched(was.line2, 52, "18"))
  forecast = Forecast(Entry { newest: fallen, reported: was }, club, epoch, 30s)
  expect forecast.lost_at is not none
  expect changes(forecast).size >= 12 and changes(forecast).all(change => change is :dropped(_))
}

test "high orbits keep their passes matched" {
  was = each(Published.molniya, Published.transfer).set()
  now = element_set(patched(was.line1, 27, "99999"), was.line2)
  found = changes(Forecast(Entry { newest: now, reported: was }, club, was.epoch, 0s))
  expect found.size > 0 and found.all(change => change is :shifted(_, _))
}
