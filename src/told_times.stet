// The times that the operators have for one satellite's passes at one station.
import ./passes { Pass, Span }

// How far beyond the day a pass with told times is followed. Without a limit, setting the clock
// back by a year would have each update search that whole year.
pub const max_lead = 7 * 86_400

pub data Told {
  // The rise and set by the set that was last reported, which say what pass this is. The told times
  // couldn't, since a large threshold lets a pass get nearer to another's than to its own.
  pass: Span,
  // Those in the last line about it or, before any line, in the first schedule that listed it.
  times: Span,
}

pub fn Told.new(pass: Pass) -> Told { Told { pass: pass.span(), times: pass.span() } }

// This is none for a pass that the operators haven't heard of.
pub fn times_of(told: [Told], pass: Pass) -> Span? {
  told.first_where(known => known.pass == pass.span())?.times
}

// No pass has other told times than it had. One only loses them if it's over, and they're its own.
pub spec fn keeps_times(before: [Told], after: [Told], now: Int) -> Bool {
  (every known in before {
    after.has(known) or (known.pass.to <= now and known.times == known.pass)
  })
    and every known in after {
      before.has(known)
        or (known.times == known.pass
          and every other in before { other.pass != known.pass or other.times == known.times })
    }
}

// Adds a schedule's passes, apart from those that have told times already.
pub fn add_listed(edit told: List<Told>, listed: [Pass]) {
  claim every known in old told { told.has(known) }
  claim every known in told {
    (old told).has(known)
      or (known.times == known.pass and every other in old told { other.pass != known.pass })
  }

  claim every pass in listed {
    any known in told { known.pass == pass.span() }
  }

  for pass in listed {
    if times_of(told, pass) is none { told.push(Told(pass)) }
  }
}

// Takes the times in a line about the pass.
pub fn retell(edit told: List<Told>, pass: Pass) {
  claim times_of(told, pass) == pass.span()
  claim every known in old told { known.pass == pass.span() or told.has(known) }

  told.retain(known => known.pass != pass.span())
  told.push(Told(pass))
}
