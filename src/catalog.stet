// The newest element set for each satellite, and how far the operators have been told about it.
import ./tle { CatalogNumber, ElementSet }

pub data Entry {
  newest: ElementSet,
  // The set behind the times that the operators have, which new passes are compared with. It's none
  // until the satellite's first forecast is out.
  reported: ElementSet?,
}

pub type Catalog { pub readonly entries: Map<CatalogNumber, Entry> }
  // No satellite is forgotten, and its set only ever gives way to one with a later epoch.
  claim every method {
    every satellite, before in (old self).entries {
      @entries.get(satellite) is some(after)
        and (identical(after.newest, before.newest) or after.newest.epoch > before.newest.epoch)
    }
  }
  claim every satellite, entry in @entries { entry.newest.satellite == satellite }
  claim every _, entry in @entries {
    if entry.reported is some(set) {
      identical(set, entry.newest) or set.epoch < entry.newest.epoch
    }
  }

// It has each of the other catalog's sets, or a later one for that satellite.
pub spec fn Catalog.is_no_older_than(self, other: Catalog) -> Bool {
  every _, entry in other.entries { @has_caught_up_with(entry.newest) }
}

pub spec fn Catalog.has_caught_up_with(self, set: ElementSet) -> Bool {
  @entries.get(set.satellite) is some(entry) and entry.newest.epoch >= set.epoch
}

// The operators have the times of every satellite's newest set.
pub spec fn Catalog.is_all_reported(self) -> Bool {
  every _, entry in @entries { entry.is_reported() }
}

pub spec fn Entry.is_reported(self) -> Bool { @reported is some(set) and identical(set, @newest) }

// What became of a set that was offered. Each Moment is the epoch of the set that was held before.
pub type Verdict = first | improves(Moment) | superseded(Moment) | same_epoch | duplicate

pub fn Catalog.new() -> Catalog { Catalog { entries: Map() } }

pub fn Catalog.offer(edit self, set: ElementSet) -> Verdict {
  // A set is taken exactly when it's the satellite's first, or is later than the one that's held.
  claim (result is :first | :improves(_))
    == ((old @entries).get(set.satellite) is not some(held) or set.epoch > held.newest.epoch)
  claim if result is :first | :improves(_) {
    identical(@entries[set.satellite].newest, set)
  } else {
    identical(self, old self)
  }

  claim every satellite, before in old @entries {
    identical(@entries[satellite].reported, before.reported)
  }

  claim if result is :first { @entries[set.satellite].reported is none }

  edit entry = @entries.get(set.satellite) else {
    @entries[set.satellite] = Entry { newest: set, reported: none }
    return :first
  }

  held_epoch = entry.newest.epoch
  if set.epoch < held_epoch { return :superseded(held_epoch) }
  if set.epoch == held_epoch {
    return if set.elements == entry.newest.elements { :duplicate } else { :same_epoch }
  }

  entry.newest = set
  :improves(held_epoch)
}

// Whether the satellite's elements have improved since the operators were last told about it.
pub fn Entry.is_pending(self) -> Bool { @reported?.epoch != @newest.epoch }

pub fn Catalog.mark_reported(edit self, satellite: CatalogNumber) {
  require @entries.has(satellite)
  claim @entries.keys() == (old @entries).keys()
  claim every other, before in old @entries {
    identical(
      @entries[other],
      if other == satellite { Entry { ..before, reported: before.newest } } else { before },
    )
  }

  edit entry = @entries[satellite]
  entry.reported = entry.newest
}
