// The newest element set for each satellite, and how far the operators have been told about it.
import ./passes { Pass }
import ./tle { CatalogNumber, ElementSet }
import ./told_times { Told }

pub data Entry {
  newest: ElementSet,
  // The set behind the latest schedule, which new passes are compared with. It's none until the
  // satellite's first forecast is out. While the satellite is left out, it's the newest set.
  reported: ElementSet?,
  // The name of the file that gave the newest set. An older catalog doesn't have it.
  source: Text? = none,
  // The told times at each station, by its name. An older catalog doesn't have these either.
  told: Map<Text, List<Told>>? = none,
  // The set that changes of booking are counted from. Their lines come after the reports on all the
  // sets that arrived together, so a stop can leave this behind `reported`.
  booking_baseline: ElementSet? = none,
}

// Where a set was read: the file's name, and all of its sets for that satellite.
pub data Origin { file: Str, sets: [ElementSet] }

pub type Catalog { pub readonly entries: Map<CatalogNumber, Entry> }
  // No satellite is forgotten, and its set never gives way to one with an earlier epoch.
  claim every method {
    every satellite, before in (old self).entries {
      @entries.get(satellite) is some(after)
        and (identical(after.newest, before.newest)
          or after.newest.epoch > before.newest.epoch
          or (after.newest.epoch == before.newest.epoch and before.source is not none))
    }
  }
  claim every satellite, entry in @entries { entry.newest.satellite == satellite }
  claim every _, entry in @entries {
    if entry.reported is some(set) { set.epoch <= entry.newest.epoch }
  }

// It has each of the other catalog's sets, or a later one for that satellite.
pub spec fn Catalog.is_no_older_than(self, other: Catalog) -> Bool {
  every satellite, entry in other.entries {
    @entries.get(satellite) is some(own) and own.newest.epoch >= entry.newest.epoch
  }
}

pub spec fn Catalog.has_caught_up_with(self, set: ElementSet) -> Bool {
  @entries.get(set.satellite) is some(entry) and entry.newest.epoch >= set.epoch
}

pub spec fn Catalog.has_reported_sets_of(self, other: Catalog) -> Bool {
  every satellite, entry in other.entries {
    if entry.reported is some(set) {
      @entries.get(satellite) is some(own) and own.newest.epoch >= set.epoch
    }
  }
}

// Only told times differ.
pub spec fn Catalog.has_same_sets(self, other: Catalog) -> Bool {
  @is_no_older_than(other)
    and other.is_no_older_than(self)
    and every satellite, before in other.entries {
      @entries.get(satellite) is some(after)
        and identical(after, Entry { ..before, told: after.told })
    }
}

// The operators have the times of every satellite's newest set, unless it's left out.
pub spec fn Catalog.is_all_reported(self) -> Bool {
  every _, entry in @entries { entry.is_reported() }
}

// They've also had a line for every change of booking that those sets make.
pub spec fn Catalog.are_rebookings_reported(self) -> Bool {
  every _, entry in @entries {
    entry.booking_baseline is some(set) and identical(set, entry.newest)
  }
}

pub spec fn Entry.is_reported(self) -> Bool {
  @reported is some(set)
    and set.epoch == @newest.epoch
    and set.line1 == @newest.line1
    and set.line2 == @newest.line2
}

// There's no move to report, and no change of booking.
pub spec fn Entry.is_settled(self) -> Bool {
  @reported is some(reported)
    and identical(reported, @newest)
    and @booking_baseline is some(baseline)
    and identical(baseline, @newest)
}

// The file that gave the held set no longer has it, and has this other one with the same epoch.
spec fn is_correction(held: Entry, set: ElementSet, origin: Origin?) -> Bool {
  origin is some(read)
    and held.source is some(source)
    and source == read.file
    and set.epoch == held.newest.epoch
    and set.elements != held.newest.elements
    and every other in read.sets {
      other.epoch != held.newest.epoch or other.elements != held.newest.elements
    }
}

// What became of a set that was offered. Each Moment is the epoch of the set that was held before.
pub type Verdict =
  | first
  | improves(Moment)    // It has a later epoch.
  | corrects            // It has the same epoch, and the held set's file now has it instead.
  | superseded(Moment)  // It has an earlier epoch.
  | same_epoch          // It has other elements, but isn't a correction.
  | duplicate

// Whether the set is now the one that's held.
pub fn Verdict.is_taken(self) -> Bool { self is :first | :improves(_) | :corrects }

pub fn Catalog.new() -> Catalog { Catalog { entries: Map() } }

pub fn Catalog.offer(edit self, set: ElementSet, origin: Origin? = none) -> Verdict {
  // A set is taken exactly when it's the satellite's first, is later than the one that's held, or
  // corrects it.
  claim result.is_taken()
    == ((old @entries).get(set.satellite) is not some(held)
      or set.epoch > held.newest.epoch
      or is_correction(held, set, origin))
  claim (result is :corrects)
    == ((old @entries).get(set.satellite) is some(held) and is_correction(held, set, origin))
  claim if result.is_taken() {
    identical(@entries[set.satellite].newest, set)
      and if origin is some(read) { @entries[set.satellite].source == read.file }
  } else {
    identical(self, old self)
  }

  claim every satellite, before in old @entries {
    identical(@entries[satellite].reported, before.reported)
      and identical(@entries[satellite].told, before.told)
      and identical(@entries[satellite].booking_baseline, before.booking_baseline)
  }

  claim every other, after in @entries {
    other == set.satellite or identical((old @entries).get(other), after)
  }

  claim if result is :first {
    @entries[set.satellite].reported is none and @entries[set.satellite].booking_baseline is none
  }

  source: Text? = origin?.file
  edit entry = @entries.get(set.satellite) else {
    @entries[set.satellite] = Entry { newest: set, reported: none, source }
    return :first
  }

  held_epoch = entry.newest.epoch
  if set.epoch < held_epoch { return :superseded(held_epoch) }
  if entry.is_repeated_by(set) { return :duplicate }
  if set.epoch == held_epoch and not entry.is_withdrawn(origin) { return :same_epoch }

  entry.newest = set
  entry.source = source
  if set.epoch == held_epoch { :corrects } else { :improves(held_epoch) }
}

fn Entry.is_repeated_by(self, set: ElementSet) -> Bool {
  set.epoch == @newest.epoch and set.elements == @newest.elements
}

// Only the file that gave a set can take it back, so files that disagree don't take turns.
fn Entry.is_withdrawn(self, origin: Origin?) -> Bool {
  origin is some(read) and @source == read.file and not read.sets.any(set => @is_repeated_by(set))
}

// Credits this file with each held set that it has and whose source isn't known. Returns whether
// there were any.
pub fn Catalog.learn_sources(edit self, file: Str, sets: [ElementSet]) -> Bool {
  claim @is_no_older_than(old self)
  claim every satellite, before in old @entries {
    @entries.get(satellite) is some(after)
      and identical(after, Entry { ..before, source: before.source else after.source })
  }

  var has_learned = false
  for set in sets {
    invariant every satellite, before in old @entries {
      @entries.get(satellite) is some(after)
        and identical(after, Entry { ..before, source: before.source else after.source })
    }

    edit entry = @entries.get(set.satellite) else continue
    if entry.source is none and entry.is_repeated_by(set) {
      entry.source = file
      has_learned = true
    }
  }

  has_learned
}

// Whether the satellite's elements have improved since the operators were last told about it.
pub fn Entry.is_pending(self) -> Bool { @reported is not some(set) or not @has_lines_of(set) }

// Whether they've improved since the last changes of booking were reported.
pub fn Entry.may_change_bookings(self) -> Bool {
  @booking_baseline is not some(set) or not @has_lines_of(set)
}

// The lines settle the epoch too, but the proofs don't know that.
fn Entry.has_lines_of(self, set: ElementSet) -> Bool {
  set.epoch == @newest.epoch and set.line1 == @newest.line1 and set.line2 == @newest.line2
}

pub fn Catalog.mark_reported(
  edit self,
  satellite: CatalogNumber,
  take told: Map<Text, List<Told>>?,
) {
  require @entries.has(satellite)
  claim @entries.keys() == (old @entries).keys()
  claim every other, before in old @entries {
    identical(
      @entries[other],
      if other == satellite {
        Entry { ..before, reported: before.newest, told: old told }
      } else {
        before
      },
    )
  }

  edit entry = @entries[satellite]
  entry.reported = entry.newest
  entry.told = told
}

// From now on, changes of booking are counted from each satellite's newest set.
pub fn Catalog.mark_rebookings_reported(edit self) {
  claim @entries.keys() == (old @entries).keys()
  claim every satellite, before in old @entries {
    identical(@entries[satellite], Entry { ..before, booking_baseline: before.newest })
  }

  for _, edit entry in @entries { entry.booking_baseline = entry.newest }
}

// Leaves nothing to report about the satellite, and no told times, so that it can start afresh.
pub fn Catalog.leave_out(edit self, satellite: CatalogNumber) {
  require @entries.has(satellite)
  claim @entries.keys() == (old @entries).keys()
  claim @entries[satellite].is_settled() and @entries[satellite].told?.size == 0
  claim every other, before in old @entries {
    if other == satellite {
      identical(@entries[other].newest, before.newest) and @entries[other].source == before.source
    } else {
      identical(@entries[other], before)
    }
  }

  edit entry = @entries[satellite]
  entry.reported = entry.newest
  entry.booking_baseline = entry.newest
  entry.told = Map()
}

// For a catalog that's being loaded.
pub fn Catalog.restore_booking_baseline(
  edit self,
  satellite: CatalogNumber,
  take set: ElementSet?,
) {
  @entries[satellite].booking_baseline = set
}

// For a schedule that's been renewed.
pub fn Catalog.set_told(edit self, satellite: CatalogNumber, take told: Map<Text, List<Told>>) {
  require @entries.has(satellite)
  claim @entries.keys() == (old @entries).keys()
  claim every other, before in old @entries {
    identical(
      @entries[other],
      if other == satellite { Entry { ..before, told: old told } } else { before },
    )
  }

  @entries[satellite].told = told
}

// For a pass that the agenda lists, which keeps any told times that it has.
pub fn Catalog.add_listed(edit self, satellite: CatalogNumber, station: Str, pass: Pass) {
  claim @has_same_sets(old self)

  edit told = @entries[satellite].told else panic("the satellite has a schedule")
  told_times.add_listed(edit told[station], [pass])
}

// For a pass that has had a line about its booking.
pub fn Catalog.retell(edit self, satellite: CatalogNumber, station: Str, pass: Pass) {
  claim @has_same_sets(old self)

  edit told = @entries[satellite].told else panic("the satellite has a schedule")
  told_times.retell(edit told[station], pass)
}
