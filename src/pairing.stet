// Which of a new set's passes over a station are the same ones as an earlier set's. Times are in
// seconds.
import ./passes { Pass, Span }

// A matched pass may or may not have moved.
pub type Pairing = matched(before: Pass, after: Pass) | appeared(Pass) | vanished(Pass)

// The pass with its newest times, or its previous ones if it's gone.
pub fn Pairing.pass(self) -> Pass {
  match self {
    :matched(_, pass) | :appeared(pass) | :vanished(pass) => pass
  }
}

// A pass is the day's if either set has it there.
pub fn Pairing.is_due(self, day: Span) -> Bool {
  match self {
    :appeared(pass) | :vanished(pass) => pass.span().overlaps(day)
    :matched(was, now) => was.span().overlaps(day) or now.span().overlaps(day)
  }
}

pub spec fn is_during(pass: Pass, day: Span) -> Bool { pass.rise < day.to and pass.set > day.from }

// The time from the earlier set to the later rise. The claims don't use `gap`, which they check.
pub spec fn time_between(a: Pass, b: Pass) -> Int { max(a.rise, b.rise) - min(a.set, b.set) }

// Each of the two is nearer to the other than any other pass is, and they're within reach.
pub spec fn is_same_pass(before: [Pass], i: Int, after: [Pass], j: Int, reach: Int) -> Bool {
  0 <= i < before.size
    and 0 <= j < after.size
    and time_between(before[i], after[j]) <= reach
    and (every k, other in before {
      k == i or time_between(other, after[j]) > time_between(before[i], after[j])
    })
    and every k, other in after {
      k == j or time_between(before[i], other) > time_between(before[i], after[j])
    }
}

pub spec fn Pairing.is_from(self, pass: Pass) -> Bool {
  self is :matched(was, _) | :vanished(was) and was.span() == pass.span()
}

pub spec fn Pairing.is_to(self, pass: Pass) -> Bool {
  self is :matched(_, now) | :appeared(now) and now.span() == pass.span()
}

pub spec fn Pairing.is_among(self, before: [Pass], after: [Pass]) -> Bool {
  if self is :matched(was, now) {
    (any pass in before { pass.span() == was.span() })
      and any pass in after { pass.span() == now.span() }
  }
}

pub spec fn has_before(pairs: [Pairing], pass: Pass) -> Bool {
  any pair in pairs { pair.is_from(pass) }
}

pub spec fn has_after(pairs: [Pairing], pass: Pass) -> Bool {
  any pair in pairs { pair.is_to(pass) }
}

// Two passes that are the same one are paired with nothing but each other.
pub spec fn keeps_pairs(pairs: [Pairing], before: [Pass], after: [Pass], reach: Int) -> Bool {
  every i, was in before {
    every j, now in after {
      if is_same_pass(before, i, after, j, reach) {
        every pair in pairs { pair.is_from(was) == pair.is_to(now) }
      }
    }
  }
}

// Two passes are the same one if each is the other's nearest, and they're within reach.
pub fn pair_up(before: [Pass], after: [Pass], reach: Int) -> List<Pairing> {
  claim every pass in before { has_before(result, pass) }
  claim every pass in after { has_after(result, pass) }
  claim every pair in result { pair.is_among(before, after) }
  claim every pair in result {
    if pair is :matched(was, now) { time_between(was, now) <= reach }
  }

  claim keeps_pairs(result, before, after, reach)

  var pairs = List<Pairing>(), is_paired = List.filled(before.size, false)
  for index, pass in after {
    invariant every i in 0..before.size {
      every j in 0..index {
        if is_same_pass(before, i, after, j, reach) { is_paired[i] }
      }
    }

    if nearest(pass, before) is some(match_index)
        and nearest(before[match_index], after) == index
        and gap(pass, before[match_index]) <= reach {
      is_paired[match_index] = true
      pairs.push(:matched(before[match_index], pass))
    } else {
      pairs.push(:appeared(pass))
    }
  }

  for index, pass in before {
    invariant every i in 0..before.size {
      if is_paired[i] or i < index { has_before(pairs, before[i]) }
    }

    if not is_paired[index] { pairs.push(:vanished(pass)) }
  }

  pairs
}

fn nearest(pass: Pass, others: [Pass]) -> Int? {
  claim (result is none) == others.is_empty()
  claim if result is some(found) {
    0 <= found < others.size and every other in others {
      time_between(pass, others[found]) <= time_between(pass, other)
    }
  }

  others.find_min_by(other => gap(pass, other))
}

// The time between two passes, which is negative if they overlap. Their peaks would be a poor
// guide, since a long pass may have two humps, and a small change can make the other one the
// higher.
fn gap(a: Pass, b: Pass) -> Int { max(a.rise, b.rise) - min(a.set, b.set) }
