// The passes that an update gives the antenna to, or takes it from.
import ./forecast { during }
import ./pairing { Pairing, has_after, has_before, is_during, is_same_pass, time_between }
import ./passes { Pass, Span }
import ./stations { Station }
import ./survey { Sets, Survey }
import ./tle { Satellite }

pub data Rebooking { station: Text, satellite: Satellite, row: Int, pair: Pairing, is_booked: Bool }

// The rises of the passes that are booked for one row, by the previous sets and by the newest.
data Booked { before: List<Int>, after: List<Int> }

// These come in the agenda's order.
pub fn find(found: Survey, sites: [Station]) -> List<Rebooking> {
  sites.flat_map(site => find_at(found, site.name))
}

fn find_at(found: Survey, station: Str) -> List<Rebooking> {
  before = booked_rises(found, station, :previous)
  after = booked_rises(found, station, :newest)
  var rebookings = List<Rebooking>()
  for row, prospect in found.prospects {
    if not before.has(row) and not after.has(row) { continue }

    // A satellite's first set gives no lines for its own passes.
    previous = prospect.previous else continue
    booked = Booked { before: before.get(row) else [], after: after.get(row) else [] }

    // Shifts are matched among the same passes.
    near = found.day.widened(prospect.reach)
    (was, now) = (during(previous, near), during(prospect.passes, near))
    for pair in compare(was, now, booked, found.day, prospect.reach) {
      is_booked = booked.has_now(pair)
      rebookings.push(Rebooking { station, satellite: prospect.satellite, row, pair, is_booked })
    }
  }

  rebookings.sort_by(rebooking => (rebooking.pair.pass().rise, rebooking.row))
  rebookings
}

// By row.
fn booked_rises(found: Survey, station: Str, sets: Sets) -> Map<Int, List<Int>> {
  var rises = Map<Int, List<Int>>()
  for decision in found.book_at(station, sets) {
    if decision.skipped_for is none {
      rises.get_or_insert(decision.request.row, []).push(decision.request.pass.rise)
    }
  }

  rises
}

// Picks one row's passes of the day whose bookings differ.
fn compare(before: [Pass], after: [Pass], booked: Booked, day: Span, reach: Int) -> List<Pairing> {
  claim every i, was in before {
    every j, now in after {
      if is_same_pass(before, i, after, j, reach) {
        is_due = is_during(was, day) or is_during(now, day)
        has_before(result, was)
          == (is_due and booked.before.has(was.rise) != booked.after.has(now.rise))
      }
    }
  }

  // No booking of the day comes or goes in silence. Without a line, it has only moved.
  claim every now in after {
    if is_during(now, day) and booked.after.has(now.rise) {
      has_after(result, now) or any was in before {
        booked.before.has(was.rise) and time_between(was, now) <= reach
      }
    }
  }

  claim every was in before {
    if is_during(was, day) and booked.before.has(was.rise) {
      has_before(result, was) or any now in after {
        booked.after.has(now.rise) and time_between(was, now) <= reach
      }
    }
  }

  pairing.pair_up(before, after, reach)
    .filter(pair => pair.is_due(day) and booked.had(pair) != booked.has_now(pair))
}

fn Booked.had(self, pair: Pairing) -> Bool {
  pair is :matched(was, _) | :vanished(was) and @before.has(was.rise)
}

fn Booked.has_now(self, pair: Pairing) -> Bool {
  pair is :matched(_, now) | :appeared(now) and @after.has(now.rise)
}
