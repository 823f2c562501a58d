// Compares the passes that a new element set predicts for one station with the previous set's, and
// with the times that the operators were told. Times are in seconds.
import ./passes { Pass, Sky, Span, Stay }
import ./told_times { Told, max_lead, times_of }

// A shift's moves are counted from `since`, which is the pass's told times, or else `before`'s.
pub type Change = shifted(before: Pass, after: Pass, since: Span) | added(Pass) | dropped(Pass)

// What the operators need to hear of, in order of time, and the told times once they have.
pub data Comparison { changes: List<Change>, told: List<Told> }

pub data Criteria {
  day: Span,  // Passes outside this are only there to be matched with ones inside it.
  threshold: Int,
  reach: Int,  // Two passes that are further apart than this are never the same one.
}

pub spec fn is_within(a: Span, b: Span, threshold: Int) -> Bool {
  -threshold <= a.from - b.from <= threshold and -threshold <= a.to - b.to <= threshold
}

pub spec fn is_during(pass: Pass, day: Span) -> Bool { pass.rise < day.to and pass.set > day.from }

// A shift is reported only when a rise or a set moves by more than the threshold, from the told
// times or from the previous set's.
pub spec fn has_no_false_shift(
  changes: [Change],
  before: [Pass],
  after: [Pass],
  told: [Told],
  threshold: Int,
) -> Bool {
  every change in changes {
    change.is_among(before, after)
      and if change is :shifted(was, now, since) {
        (since == was.span() or told.has(Told { pass: was.span(), times: since }))
          and not is_within(since, now.span(), threshold)
      }
  }
}

// The pass lasts over 48 hours, and overlaps a stay that the other set has only as in view.
pub spec fn is_long_and_overlaps(pass: Pass, stays: [Stay]) -> Bool {
  pass.set - pass.rise > 48 * 3600
    and any stay in stays { stay.span.from < pass.set and pass.rise < stay.span.to }
}

// Nobody hears that a long pass has come or gone, when the other set has it as a stay.
pub spec fn keeps_stays(changes: [Change], before: Sky, after: Sky) -> Bool {
  opaque

  every change in changes {
    match change {
      :added(pass) => not is_long_and_overlaps(pass, before.stays)
      :dropped(pass) => not is_long_and_overlaps(pass, after.stays)
      :shifted(_, _, _) => true
    }
  }
}

// No pass of the day is more than the threshold from its told times.
pub spec fn is_current(told: [Told], day: Span, threshold: Int) -> Bool {
  every known in told {
    if known.pass.from < day.to and known.pass.to > day.from {
      is_within(known.times, known.pass, threshold)
    }
  }
}

// Nobody is left waiting for a pass of the day that won't come within the threshold of its times,
// and no pass of the day comes as a surprise, unless it's long and the other set has it as a stay.
pub spec fn misses_no_move(
  changes: [Change],
  before: Sky,
  after: Sky,
  day: Span,
  threshold: Int,
) -> Bool {
  opaque

  (every pass in before.passes {
    if is_during(pass, day) and not is_long_and_overlaps(pass, after.stays) {
      has_before(changes, pass)
        or any other in after.passes { is_within(pass.span(), other.span(), threshold) }
    }
  })
    and every pass in after.passes {
      if is_during(pass, day) and not is_long_and_overlaps(pass, before.stays) {
        has_after(changes, pass)
          or any other in before.passes { is_within(other.span(), pass.span(), threshold) }
      }
    }
}

// The time from the earlier set to the later rise. The claims don't use `gap`, which they check.
pub spec fn time_between(a: Pass, b: Pass) -> Int { max(a.rise, b.rise) - min(a.set, b.set) }

// Each of the two is nearer to the other than any other pass is, and they're within reach.
pub spec fn is_same_pass(before: [Pass], i: Int, after: [Pass], j: Int, reach: Int) -> Bool {
  0 <= i < before.size
    and 0 <= j < after.size
    and time_between(before[i], after[j]) <= reach
    and (every k, other in before {
      k == i or time_between(other, after[j]) > time_between(before[i], after[j])
    })
    and every k, other in after {
      k == j or time_between(before[i], other) > time_between(before[i], after[j])
    }
}

pub fn compare(before: Sky, after: Sky, told: [Told], criteria: Criteria) -> Comparison {
  claim has_no_false_shift(result.changes, before.passes, after.passes, told, criteria.threshold)
  claim misses_no_move(result.changes, before, after, criteria.day, criteria.threshold)
  claim keeps_stays(result.changes, before, after)
  claim if criteria.threshold >= 0 { is_current(result.told, criteria.day, criteria.threshold) }

  // A pass that both sets predict is reported exactly when it has strayed from its told times, or
  // is due and has moved too far, and then as a shift. It's never called added or dropped.
  claim every i, was in before.passes {
    every j, now in after.passes {
      if is_same_pass(before.passes, i, after.passes, j, criteria.reach) {
        is_due = is_during(was, criteria.day) or is_during(now, criteria.day)
        has_moved = is_due and not is_within(was.span(), now.span(), criteria.threshold)
        has_strayed = times_of(told, was) is some(times)
          and max(times.to, max(was.set, now.set)) > criteria.day.from
          and not is_within(times, now.span(), criteria.threshold)
        keeps_together(result.changes, was, now)
          and has_before(result.changes, was) == (has_moved or has_strayed)
      }
    }
  }

  // That pass's told times become its new times if it gets a line, and otherwise stay as they were.
  claim every i, was in before.passes {
    every j, now in after.passes {
      if is_same_pass(before.passes, i, after.passes, j, criteria.reach) {
        if has_before(result.changes, was) {
          result.told.has(Told { pass: now.span(), times: now.span() })
        } else if times_of(told, was) is some(times) {
          result.told.has(Told { pass: now.span(), times })
        }
      }
    }
  }

  // Nobody is left waiting for a pass that they were told of, up to a week beyond the day.
  claim every was in before.passes {
    if times_of(told, was) is some(times)
        and max(times.to, was.set) > criteria.day.from
        and was.rise < criteria.day.to + 7 * 86_400
        and not is_long_and_overlaps(was, after.stays) {
      has_before(result.changes, was)
        or any now in after.passes { is_within(times, now.span(), criteria.threshold) }
    }
  }

  // Long passes are paired like any other, so that no shorter one gets another partner.
  pairs = pair_up(before.passes, after.passes, criteria.reach)
    .filter(pair => not pair.is_stay_by_other_set(before, after))
  prove keeps_pairs(pairs, before.passes, after.passes, criteria.reach)
  prove every i, was in before.passes {
    every j, now in after.passes {
      if is_same_pass(before.passes, i, after.passes, j, criteria.reach) {
        any pair in pairs {
          pair is :shifted(_, _, _) and pair.is_from(was) and pair.is_to(now)
        }
      }
    }
  }

  Comparison {
    changes: pairs
      .filter_map(pair => pair.line(told, criteria))
      .sorted_by(change => change.pass().rise),
    told: pairs.filter_map(pair => pair.told_after(told, criteria)),
  }
}

// Whether a pass only seems to have come or gone, since the other set's rise or set is too far off
// to find.
fn Change.is_stay_by_other_set(self, before: Sky, after: Sky) -> Bool {
  match self {
    :added(pass) => before.has_as_stay(pass)
    :dropped(pass) => after.has_as_stay(pass)
    :shifted(_, _, _) => false
  }
}

// What to report of a change from the previous set, if anything. A pass that has told times is
// followed until it's over, even beyond the day's end.
fn Change.line(self, told: [Told], criteria: Criteria) -> Change? {
  if self is :shifted(was, now, _) and times_of(told, was) is some(times) {
    is_over = [times.to, was.set, now.set].all(set => set <= criteria.day.from)
    if not is_over and movement(times, now) > criteria.threshold {
      return :shifted(was, now, times)
    }
  }

  // A pass that's any further off may only have moved out of the search.
  if self is :dropped(was) and times_of(told, was) is some(times) {
    is_over = max(times.to, was.set) <= criteria.day.from
    if not is_over and was.rise < criteria.day.to + max_lead { return self }
  }

  if @is_news(criteria) { self } else { none }
}

fn Change.told_after(self, told: [Told], criteria: Criteria) -> Told? {
  has_line = @line(told, criteria) is not none
  match self {
    :shifted(_, now, _) | :added(now) if has_line => Told(now)
    :shifted(was, now, _) => Told { pass: now.span(), times: try times_of(told, was) }
    :added(_) | :dropped(_) => none
  }
}

fn Change.is_news(self, criteria: Criteria) -> Bool {
  @is_due(criteria.day)
    and (self is not :shifted(was, now, _) or movement(was.span(), now) > criteria.threshold)
}

// A pass is the day's if either set has it there.
pub fn Change.is_due(self, day: Span) -> Bool {
  match self {
    :added(pass) | :dropped(pass) => pass.span().overlaps(day)
    :shifted(was, now, _) => was.span().overlaps(day) or now.span().overlaps(day)
  }
}

fn movement(since: Span, now: Pass) -> Int {
  max((now.rise - since.from).abs(), (now.set - since.to).abs())
}

// The pass with its newest times, or its previous ones if it's gone.
pub fn Change.pass(self) -> Pass {
  match self {
    :shifted(_, pass, _) | :added(pass) | :dropped(pass) => pass
  }
}

spec fn Change.is_from(self, pass: Pass) -> Bool {
  self is :shifted(was, _, _) | :dropped(was) and was.span() == pass.span()
}

spec fn Change.is_to(self, pass: Pass) -> Bool {
  self is :shifted(_, now, _) | :added(now) and now.span() == pass.span()
}

pub spec fn has_before(changes: [Change], pass: Pass) -> Bool {
  any change in changes { change.is_from(pass) }
}

pub spec fn has_after(changes: [Change], pass: Pass) -> Bool {
  any change in changes { change.is_to(pass) }
}

spec fn keeps_together(changes: [Change], was: Pass, now: Pass) -> Bool {
  every change in changes { change.is_from(was) == change.is_to(now) }
}

spec fn keeps_pairs(changes: [Change], before: [Pass], after: [Pass], reach: Int) -> Bool {
  every i, was in before {
    every j, now in after {
      if is_same_pass(before, i, after, j, reach) { keeps_together(changes, was, now) }
    }
  }
}

spec fn Change.is_among(self, before: [Pass], after: [Pass]) -> Bool {
  if self is :shifted(was, now, _) {
    (any pass in before { pass.span() == was.span() })
      and any pass in after { pass.span() == now.span() }
  }
}

// Two passes are the same one if each is the other's nearest, and they're within reach.
pub fn pair_up(before: [Pass], after: [Pass], reach: Int) -> List<Change> {
  claim every pass in before { has_before(result, pass) }
  claim every pass in after { has_after(result, pass) }
  claim every change in result { change.is_among(before, after) }
  claim every change in result {
    if change is :shifted(was, now, since) {
      since == was.span() and time_between(was, now) <= reach
    }
  }

  claim keeps_pairs(result, before, after, reach)

  var changes = List<Change>(), is_paired = List.filled(before.size, false)
  for index, pass in after {
    invariant every i in 0..before.size {
      every j in 0..index {
        if is_same_pass(before, i, after, j, reach) { is_paired[i] }
      }
    }

    if nearest(pass, before) is some(match_index)
        and nearest(before[match_index], after) == index
        and gap(pass, before[match_index]) <= reach {
      is_paired[match_index] = true
      changes.push(:shifted(before[match_index], pass, before[match_index].span()))
    } else {
      changes.push(:added(pass))
    }
  }

  for index, pass in before {
    invariant every i in 0..before.size {
      if is_paired[i] or i < index { has_before(changes, before[i]) }
    }

    if not is_paired[index] { changes.push(:dropped(pass)) }
  }

  changes
}

fn nearest(pass: Pass, others: [Pass]) -> Int? {
  claim (result is none) == others.is_empty()
  claim if result is some(found) {
    0 <= found < others.size and every other in others {
      time_between(pass, others[found]) <= time_between(pass, other)
    }
  }

  others.find_min_by(other => gap(pass, other))
}

// The time between two passes, which is negative if they overlap. Their peaks would be a poor
// guide, since a long pass may have two humps, and a small change can make the other one the
// higher.
fn gap(a: Pass, b: Pass) -> Int { max(a.rise, b.rise) - min(a.set, b.set) }
