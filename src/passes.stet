// Finds a satellite's passes over one station. Times are whole seconds since 1970.
import ./horizon { Look }

// The elevation is sampled this often. It can't both peak and bottom out in so short a time, so
// even a pass that falls between two samples is found, by its peak.
const step = 60

// A pass that lasts for longer than this is a long pass.
const max_short_pass = 48 * 3600

// How far a pass that's under way at either end of the span is followed. Some limit is needed,
// since a geostationary satellite never sets, and this one finds every pass that isn't long.
const max_overrun = max_short_pass

pub data Span { from: Int, to: Int }

pub fn Span.overlaps(self, other: Span) -> Bool { @from < other.to and other.from < @to }

pub fn Span.widened(self, by: Int) -> Span { Span { from: @from - by, to: @to + by } }

// `rise` is the last second before the satellite is above the horizon, and `set` the first after.
pub type Pass {
  pub readonly rise: Int,
  pub readonly peak: Int,
  pub readonly set: Int,
  pub readonly peak_elevation: F64,
}
  claim @rise < @peak < @set

pub fn Pass.span(self) -> Span {
  // The claims in shifts.stet tell passes apart by this.
  claim result.from == @rise and result.to == @set

  Span { from: @rise, to: @set }
}

// Such a pass may outlast the search, so at another hour or by another set it may only be a stay.
pub fn Pass.is_long(self) -> Bool { @set - @rise > max_short_pass }

pub fn Pass.printed_peak(self) -> Text { @peak_elevation.to_fixed(1) }

// A time in view whose rise or set is too far off to find. The span begins with its rise or ends
// with its set, if that was found, and otherwise where the search gave up.
pub data Stay { span: Span, found: Crossing }
pub type Crossing = rise | set | neither

pub data Sky {
  passes: List<Pass> = [],
  stays: List<Stay> = [],
  // When the search ended because the satellite had no position, if it did.
  lost_at: Int? = none,
}

// Whether a pass by another set is one of these stays.
pub fn Sky.has_as_stay(self, pass: Pass) -> Bool {
  pass.is_long() and @stays.any(stay => stay.span.overlaps(pass.span()))
}

// What a `look` function fails with if the satellite has no position at that time.
pub data Lost { time: Int }

data Sample { time: Int, look: Look }

fn Sample.is_up(self) -> Bool { @look.elevation > 0.0 }

type Search {
  sky: Sky,
  started: Int,
  last: Sample,
  // While the satellite is up, these are its rise, if that was seen, and its highest point so far.
  rise: Int?,
  highest: Sample,
}
  claim if @rise is some(rise) { rise < @highest.time <= @last.time }

// Returns every pass that overlaps the span, in order, and maybe one just outside it.
pub fn find(span: Span, look: fn(Int) -> Look fails Lost) -> Sky {
  first = first_sample(span.from, look) catch lost { return Sky { lost_at: lost.time } }
  var search = Search { sky: Sky {}, started: first.time, last: first, rise: none, highest: first }
  while search.last.time < span.to + if search.last.is_up() { max_overrun } else { 0 } {
    search.take_step(look) catch lost { return Sky { ..search.sky, lost_at: lost.time } }
  }

  if search.last.is_up() {
    search.sky.stays.push(Stay {
      span: Span { from: search.rise else search.started, to: search.last.time },
      found: if search.rise is none { :neither } else { :rise },
    })
  }

  search.sky
}

// Goes back to before any pass that's under way. Samples fall on whole minutes, so that a pass's
// times don't depend on when the search was made.
fn first_sample(from: Int, look: fn(Int) -> Look fails Lost) -> Sample {
  var sample = sample_at(from.floor_div(step) * step, look)
  while sample.is_up() and sample.time > from - max_overrun {
    sample = sample_at(sample.time - step, look)
  }

  sample
}

fn sample_at(time: Int, look: fn(Int) -> Look fails Lost) -> Sample {
  Sample { time, look: look(time) }
}

fn Search.take_step(edit self, look: fn(Int) -> Look fails Lost) {
  next = sample_at(@last.time + step, look)
  if next.look.is_climbing != @last.look.is_climbing {
    (before, after) = bisect(@last, next, sample => sample.look.is_climbing, look)
    @advance(before, look)
    @advance(after, look)
  }

  @advance(next, look)
}

// Moves on to a sample, given that the satellite crosses the horizon at most once on the way.
fn Search.advance(edit self, next: Sample, look: fn(Int) -> Look fails Lost) {
  if next.time <= @last.time { return }

  if next.is_up() != @last.is_up() {
    (before, after) = bisect(@last, next, sample => sample.is_up(), look)
    if next.is_up() {
      @rise = before.time
      @highest = next
    } else if @rise.take() is some(rise) {
      peak_elevation = @highest.look.elevation
      @sky.passes.push(Pass { rise, peak: @highest.time, set: after.time, peak_elevation })
    } else {
      @sky.stays.push(Stay { span: Span { from: @started, to: after.time }, found: :set })
    }
  } else if next.look.elevation > @highest.look.elevation {
    @highest = next
  }

  @last = next
}

// Returns the samples, a second apart, between which `holds` changes its answer.
fn bisect(
  from: Sample,
  to: Sample,
  holds: fn(Sample) -> Bool,
  look: fn(Int) -> Look fails Lost,
) -> (Sample, Sample) {
  require from.time < to.time
  claim if succeeds {
    from.time <= result.0.time and result.0.time + 1 == result.1.time <= to.time
  }

  var before = from, after = to
  while after.time - before.time > 1 {
    middle = sample_at(before.time + (after.time - before.time) / 2, look)
    if holds(middle) == holds(from) { before = middle } else { after = middle }
  }

  (before, after)
}
