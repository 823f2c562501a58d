// The text that the operators read.
import time
import ./agenda { Agenda, Slot }
import ./forecast { Forecast }
import ./passes { Pass, Stay }
import ./rebooking { Rebooking }
import ./shifts { Change }
import ./tle { CatalogNumber, Satellite }

pub fn satellite_id(satellite: CatalogNumber) -> Text { satellite.zero_pad(5) }

// One line for each change, at every station, and nothing else.
pub fn report(predicted: Forecast) -> Text {
  claim result.bytes == predicted.outlooks.flat_map(
    outlook => outlook.changes.flat_map(
      change => report_line(predicted, outlook.station, change).bytes
    )
  )

  var text = ""
  for outlook in predicted.outlooks {
    for change in outlook.changes { text.add(report_line(predicted, outlook.station, change)) }
  }

  text
}

// Each line makes sense by itself in a mail or a journal.
fn report_line(predicted: Forecast, station: Str, change: Change) -> Text {
  (word, details) = describe_change(change)
  "{word}: {title(Satellite(predicted.set))} at {station}: {details}\n"
}

// One line for each change of booking, and nothing else.
pub fn booking_report(rebookings: [Rebooking]) -> Text {
  claim result.bytes == rebookings.flat_map(rebooking => booking_line(rebooking).bytes)

  var text = ""
  for rebooking in rebookings { text.add(booking_line(rebooking)) }
  text
}

fn booking_line(rebooking: Rebooking) -> Text {
  word = if rebooking.is_booked { "booked" } else { "unbooked" }
  details = describe(rebooking.pair.pass())
  "{word}: {title(rebooking.satellite)} at {rebooking.station}: {details}\n"
}

// Every pass of the day, station by station.
pub fn schedule(predicted: Forecast) -> Text {
  name = title(Satellite(predicted.set))
  var text = "{name}, from the elements of {stamp(predicted.set.epoch.seconds())}\n"
  text.add("Passes from {stamp(predicted.day.from)} to {stamp(predicted.day.to)}\n")
  if predicted.lost_at is some(second) {
    text.add("These elements give no position at {stamp(second)}. It may have come down.\n")
  }

  for outlook in predicted.outlooks {
    text.add("\n{outlook.station}\n")
    for pass in outlook.passes { text.add("  {describe(pass)}\n") }
    for stay in outlook.stays { text.add("  {describe_stay(stay)}\n") }

    if outlook.passes.is_empty() and outlook.stays.is_empty() { text.add("  no passes\n") }
  }

  text
}

pub fn agenda_text(agenda: Agenda) -> Text {
  var text = "Agenda from {stamp(agenda.day.from)} to {stamp(agenda.day.to)}\n"
  for page in agenda.pages {
    text.add("\n{page.station}\n")
    for slot in page.slots { text.add("  {describe_slot(slot)}\n") }
    for number in page.without_elements { text.add("  no elements for {satellite_id(number)}\n") }

    if page.slots.is_empty() and page.without_elements.is_empty() { text.add("  no passes\n") }
  }

  text
}

pub type Document = agenda | schedule(CatalogNumber)

// Whether the line has the form of this document's first.
pub fn is_heading(line: Str, document: Document) -> Bool {
  match document {
    :agenda => {
      times = line.strip_prefix("Agenda from ") else return false
      times.cut_text(" to ") is (from, some(to)) and is_stamp(from) and is_stamp(to)
    }
    :schedule(satellite) => {
      (before, some(epoch)) = line.cut_last(' ') else return false
      name = before.strip_suffix(", from the elements of") else return false
      id = satellite_id(satellite)
      (name == id or name.ends_with(" ({id})")) and is_stamp(epoch)
    }
  }
}

fn title(satellite: Satellite) -> Text {
  id = satellite_id(satellite.number)
  if satellite.name.is_empty() { id } else { "{satellite.name} ({id})" }
}

fn describe_slot(slot: Slot) -> Text {
  (rising, setting) = slot.azimuths
  details = "{title(slot.satellite)}: {describe(slot.pass)}, azimuth {rising}° to {setting}°"
  if slot.skipped_for is some(rival) {
    "skipped {details}, for {title(rival)}"
  } else {
    "booked {details}"
  }
}

fn describe_change(change: Change) -> (Text, Text) {
  match change {
    :shifted(_, now, since) =>
      ("shifted", describe(now, moved(now.rise - since.from), moved(now.set - since.to)))
    :added(pass) => ("added", describe(pass))
    :dropped(pass) => ("dropped", describe(pass))
  }
}

fn describe(pass: Pass, rise_note: Str = "", set_note: Str = "") -> Text {
  peak = "peak {pass.printed_peak()}° {stamp(pass.peak)}"
  "rise {stamp(pass.rise)}{rise_note}, {peak}, set {stamp(pass.set)}{set_note}"
}

fn describe_stay(stay: Stay) -> Text {
  (from, to) = (stamp(stay.span.from), stamp(stay.span.to))
  match stay.found {
    :rise => "rise {from}, and still in view at {to}"
    :set => "in view since before {from}, set {to}"
    :neither => "in view from {from} to {to}, and for longer still"
  }
}

fn moved(seconds: Int) -> Text {
  if seconds < 0 { " ({seconds}s)" } else { " (+{seconds}s)" }
}

fn stamp(second: Int) -> Text {
  time.format_ms(Moment.from_seconds(second)).replace(".000Z", "Z")
}

fn is_stamp(text: Str) -> Bool {
  time.parse(text) is some(moment) and stamp(moment.seconds()) == text
}
