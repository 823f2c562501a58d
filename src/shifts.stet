// Compares the passes that a new element set predicts for one station with the previous set's, and
// with the times that the operators were told. Times are in seconds.
import ./pairing { Pairing, is_during, is_same_pass, keeps_pairs, pair_up }
import ./passes { Pass, Sky, Span, Stay }
import ./told_times { Told, max_lead, times_of }

// A line to print. A shift's moves are counted from `since`, which is the pass's told times, or
// else `before`'s.
pub type Change = shifted(before: Pass, after: Pass, since: Span) | added(Pass) | dropped(Pass)

// What the operators need to hear of, in order of time, and the told times once they have.
pub data Comparison { changes: List<Change>, told: List<Told> }

pub data Criteria {
  day: Span,  // Passes outside this are only there to be matched with ones inside it.
  threshold: Int,
  reach: Int,  // Two passes that are further apart than this are never the same one.
}

pub spec fn is_within(a: Span, b: Span, threshold: Int) -> Bool {
  -threshold <= a.from - b.from <= threshold and -threshold <= a.to - b.to <= threshold
}

// A shift is reported only when a rise or a set moves by more than the threshold, from the told
// times or from the previous set's.
pub spec fn has_no_false_shift(
  changes: [Change],
  before: [Pass],
  after: [Pass],
  told: [Told],
  threshold: Int,
) -> Bool {
  every change in changes {
    change.subject().is_among(before, after)
      and if change is :shifted(was, now, since) {
        (since == was.span() or told.has(Told { pass: was.span(), times: since }))
          and not is_within(since, now.span(), threshold)
      }
  }
}

// The pass lasts over 48 hours, and overlaps a stay that the other set has only as in view.
pub spec fn is_long_and_overlaps(pass: Pass, stays: [Stay]) -> Bool {
  pass.set - pass.rise > 48 * 3600
    and any stay in stays { stay.span.from < pass.set and pass.rise < stay.span.to }
}

// Nobody hears that a long pass has come or gone, when the other set has it as a stay.
pub spec fn keeps_stays(changes: [Change], before: Sky, after: Sky) -> Bool {
  opaque

  every change in changes {
    match change {
      :added(pass) => not is_long_and_overlaps(pass, before.stays)
      :dropped(pass) => not is_long_and_overlaps(pass, after.stays)
      :shifted(_, _, _) => true
    }
  }
}

// No pass of the day is more than the threshold from its told times.
pub spec fn is_current(told: [Told], day: Span, threshold: Int) -> Bool {
  every known in told {
    if known.pass.from < day.to and known.pass.to > day.from {
      is_within(known.times, known.pass, threshold)
    }
  }
}

// Nobody is left waiting for a pass of the day that won't come within the threshold of its times,
// and no pass of the day comes as a surprise, unless it's long and the other set has it as a stay.
pub spec fn misses_no_move(
  changes: [Change],
  before: Sky,
  after: Sky,
  day: Span,
  threshold: Int,
) -> Bool {
  opaque

  (every pass in before.passes {
    if is_during(pass, day) and not is_long_and_overlaps(pass, after.stays) {
      has_line_from(changes, pass)
        or any other in after.passes { is_within(pass.span(), other.span(), threshold) }
    }
  })
    and every pass in after.passes {
      if is_during(pass, day) and not is_long_and_overlaps(pass, before.stays) {
        has_line_to(changes, pass)
          or any other in before.passes { is_within(other.span(), pass.span(), threshold) }
      }
    }
}

pub fn compare(before: Sky, after: Sky, told: [Told], criteria: Criteria) -> Comparison {
  claim has_no_false_shift(result.changes, before.passes, after.passes, told, criteria.threshold)
  claim misses_no_move(result.changes, before, after, criteria.day, criteria.threshold)
  claim keeps_stays(result.changes, before, after)
  claim if criteria.threshold >= 0 { is_current(result.told, criteria.day, criteria.threshold) }

  // A pass that both sets predict is reported exactly when it has strayed from its told times, or
  // is due and has moved too far, and then as a shift. It's never called added or dropped.
  claim every i, was in before.passes {
    every j, now in after.passes {
      if is_same_pass(before.passes, i, after.passes, j, criteria.reach) {
        is_due = is_during(was, criteria.day) or is_during(now, criteria.day)
        has_moved = is_due and not is_within(was.span(), now.span(), criteria.threshold)
        has_strayed = times_of(told, was) is some(times)
          and max(times.to, max(was.set, now.set)) > criteria.day.from
          and not is_within(times, now.span(), criteria.threshold)
        keeps_together(result.changes, was, now)
          and has_line_from(result.changes, was) == (has_moved or has_strayed)
      }
    }
  }

  // That pass's told times become its new times if it gets a line, and otherwise stay as they were.
  claim every i, was in before.passes {
    every j, now in after.passes {
      if is_same_pass(before.passes, i, after.passes, j, criteria.reach) {
        if has_line_from(result.changes, was) {
          result.told.has(Told { pass: now.span(), times: now.span() })
        } else if times_of(told, was) is some(times) {
          result.told.has(Told { pass: now.span(), times })
        }
      }
    }
  }

  // Nobody is left waiting for a pass that they were told of, up to a week beyond the day.
  claim every was in before.passes {
    if times_of(told, was) is some(times)
        and max(times.to, was.set) > criteria.day.from
        and was.rise < criteria.day.to + 7 * 86_400
        and not is_long_and_overlaps(was, after.stays) {
      has_line_from(result.changes, was)
        or any now in after.passes { is_within(times, now.span(), criteria.threshold) }
    }
  }

  // Long passes are paired like any other, so that no shorter one gets another partner.
  pairs = pair_up(before.passes, after.passes, criteria.reach)
    .filter(pair => not is_stay_by_other_set(pair, before, after))
  prove keeps_pairs(pairs, before.passes, after.passes, criteria.reach)
  prove every i, was in before.passes {
    every j, now in after.passes {
      if is_same_pass(before.passes, i, after.passes, j, criteria.reach) {
        any pair in pairs {
          pair is :matched(_, _) and pair.is_from(was) and pair.is_to(now)
        }
      }
    }
  }

  changes = pairs
    .filter_map(pair => change_for(pair, told, criteria))
    .sorted_by(change => change.pass().rise)
  prove every pair in pairs {
    if change_for(pair, told, criteria) is not none {
      any change in changes { identical(change.subject(), pair) }
    }
  }

  Comparison { changes, told: pairs.filter_map(pair => told_after(pair, told, criteria)) }
}

// Whether a pass only seems to have come or gone, since the other set's rise or set is too far off
// to find.
fn is_stay_by_other_set(pair: Pairing, before: Sky, after: Sky) -> Bool {
  match pair {
    :appeared(pass) => before.has_as_stay(pass)
    :vanished(pass) => after.has_as_stay(pass)
    :matched(_, _) => false
  }
}

// What to report of a pass, if anything. One that has told times is followed until it's over, even
// beyond the day's end.
fn change_for(pair: Pairing, told: [Told], criteria: Criteria) -> Change? {
  is_due = pair.is_due(criteria.day)
  match pair {
    :appeared(now) => if is_due { return :added(now) }
    :vanished(was) => if is_due or is_awaited(was, told, criteria.day) { return :dropped(was) }
    :matched(was, now) => {
      if times_of(told, was) is some(times) {
        is_over = [times.to, was.set, now.set].all(set => set <= criteria.day.from)
        if not is_over and movement(times, now) > criteria.threshold {
          return :shifted(was, now, times)
        }
      }

      if is_due and movement(was.span(), now) > criteria.threshold {
        return :shifted(was, now, was.span())
      }
    }
  }

  none
}

// Whether the operators still expect this pass. One that's more than `max_lead` beyond the day may
// only have moved out of the search.
fn is_awaited(was: Pass, told: [Told], day: Span) -> Bool {
  times_of(told, was) is some(times)
    and max(times.to, was.set) > day.from
    and was.rise < day.to + max_lead
}

fn told_after(pair: Pairing, told: [Told], criteria: Criteria) -> Told? {
  has_line = change_for(pair, told, criteria) is not none
  match pair {
    :matched(_, now) | :appeared(now) if has_line => Told(now)
    :matched(was, now) => Told { pass: now.span(), times: try times_of(told, was) }
    :appeared(_) | :vanished(_) => none
  }
}

fn movement(since: Span, now: Pass) -> Int {
  max((now.rise - since.from).abs(), (now.set - since.to).abs())
}

// The pass with its newest times, or its previous ones if it's gone.
fn Change.pass(self) -> Pass {
  match self {
    :shifted(_, pass, _) | :added(pass) | :dropped(pass) => pass
  }
}

// The pass or passes that a line is about.
spec fn Change.subject(self) -> Pairing {
  match self {
    :shifted(was, now, _) => :matched(was, now)
    :added(now) => :appeared(now)
    :dropped(was) => :vanished(was)
  }
}

spec fn has_line_from(changes: [Change], was: Pass) -> Bool {
  any change in changes { change.subject().is_from(was) }
}

spec fn has_line_to(changes: [Change], now: Pass) -> Bool {
  any change in changes { change.subject().is_to(now) }
}

spec fn keeps_together(changes: [Change], was: Pass, now: Pass) -> Bool {
  every change in changes { change.subject().is_from(was) == change.subject().is_to(now) }
}
