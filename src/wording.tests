import printf
import ./catalog { Entry }
import ./forecast { Outlook }
import ./horizon { Horizon }
import ./passes { Crossing, Span }
import ./samples { club, dated, drifting, element_set, elevation, moment, oscar, pass }
import ./sgp4 { Model }
import ./tle { ElementSet }

const quiet = Outlook { station: "Harbor", passes: [], stays: [], changes: [] }

fn sample() -> Forecast {
  hilltop = Outlook {
    station: "Hilltop",
    passes: [pass(100, 700), pass(6000, 6002)],
    stays: [],
    changes: [
      :shifted(pass(50, 710), pass(100, 700), Span { from: 60, to: 705 }),
      :added(pass(6000, 6002)),
      :dropped(pass(9000, 9060)),
    ],
  }

  set = oscar(moment("1969-12-31T18:00:00Z"))
  Forecast { set, day: Span { from: 0, to: 86_400 }, outlooks: [hilltop, quiet] }
}

test "a report has a line for each change" {
  expect report(sample()).lines() == [
    "shifted: OSCAR (07530) at Hilltop: rise 1970-01-01T00:01:40Z (+40s), peak 45.0° 1970-01-01T00:06:40Z, set 1970-01-01T00:11:40Z (-5s)",
    "added: OSCAR (07530) at Hilltop: rise 1970-01-01T01:40:00Z, peak 45.0° 1970-01-01T01:40:01Z, set 1970-01-01T01:40:02Z",
    "dropped: OSCAR (07530) at Hilltop: rise 1970-01-01T02:30:00Z, peak 45.0° 1970-01-01T02:30:30Z, set 1970-01-01T02:31:00Z",
  ]
}

test "a station that has no passes left still hears of those it lost" {
  outlook = Outlook { ..quiet, changes: [:dropped(pass(9000, 9060))] }
  expect report(Forecast { ..sample(), outlooks: [outlook] })
    .starts_with("dropped: OSCAR (07530) at Harbor: rise 1970-01-01T02:30:00Z")
}

test "a schedule lists each station's passes" {
  expect schedule(sample()) == """
    OSCAR (07530), from the elements of 1969-12-31T18:00:00Z
    Passes from 1970-01-01T00:00:00Z to 1970-01-02T00:00:00Z

    Hilltop
      rise 1970-01-01T00:01:40Z, peak 45.0° 1970-01-01T00:06:40Z, set 1970-01-01T00:11:40Z
      rise 1970-01-01T01:40:00Z, peak 45.0° 1970-01-01T01:40:01Z, set 1970-01-01T01:40:02Z

    Harbor
      no passes

    """
}

test "a schedule says if the satellite stays in view, or is lost" {
  stays = Crossing.all.map(found => Stay { span: Span { from: 0, to: 60 }, found })
  outlook = Outlook { ..quiet, stays }
  expect schedule(Forecast { ..sample(), set: dated(5, 1), outlooks: [outlook], lost_at: 120 })
    == """
      00005, from the elements of 2027-01-01T00:00:00Z
      Passes from 1970-01-01T00:00:00Z to 1970-01-02T00:00:00Z
      These elements give no position at 1970-01-01T00:02:00Z. It may have come down.

      Harbor
        rise 1970-01-01T00:00:00Z, and still in view at 1970-01-01T00:01:00Z
        in view since before 1970-01-01T00:00:00Z, set 1970-01-01T00:01:00Z
        in view from 1970-01-01T00:00:00Z to 1970-01-01T00:01:00Z, and for longer still

      """
}

test "the first lines that are written are the ones that are recognized" (name: Text, day: u32) {
  sample_set = dated(5, 1)
  set = element_set(sample_set.line1, sample_set.line2, printf.replace_control_chars(name))
  expect is_heading(schedule(Forecast { ..sample(), set }).cut('\n').0, :schedule(5))

  agenda = Agenda { day: Span { from: day, to: Int(day) + 86_400 }, pages: [] }
  expect is_heading(agenda_text(agenda).cut('\n').0, :agenda)
}

const epoch = moment("2027-01-07T00:00:00Z")

fn hilltop_schedule(set: ElementSet) -> Text {
  schedule(Forecast(Entry { newest: set, reported: none }, club[..1], epoch, 0s))
}

test "a satellite that sets today, after weeks in view, isn't said to stay for longer" {
  text = hilltop_schedule(drifting(epoch, 34))
  expect text.contains("set 2027-01-07T") and not text.contains("longer still")
}

test "a schedule names each rise and set of the day, and no false one, however long the stay" {
  set_time_limit(120s)
  motion = each(" 0.50000000", " 0.90000000", " 0.99000000", " 1.03000000")
  set = drifting(epoch, 2 * each(0..180), motion)
  text = hilltop_schedule(set)
  local = Horizon(club[0])
  var model = Model(set)

  for start in epoch.seconds()..(epoch + 24h).seconds() by 600 {
    was_up = elevation(edit model, local, start) > 0.0
    if (elevation(edit model, local, start + 600) > 0.0) == was_up { continue }

    var second = start
    while (elevation(edit model, local, second) > 0.0) == was_up { second += 1 }
    expect text.contains(if was_up { "set {stamp(second)}" } else { "rise {stamp(second - 1)}" })
  }

  words = text.replace(",", "").words().list()
  for i, word in words {
    if word is not ("rise" | "set") { continue }

    second = moment(words[i + 1]).seconds()
    inside = if word == "rise" { second + 1 } else { second - 1 }
    expect elevation(edit model, local, second) <= 0.0 < elevation(edit model, local, inside)
  }
}
