// What the operators have asked of one run.
import ./catalog { Catalog }
import ./forecast { Threshold }
import ./renewal { Starts }
import ./stations { Station }
import ./tle { CatalogNumber }
import ./wanted { Wanted }

pub data Plan {
  sites: List<Station>,
  threshold: Threshold,
  wanted: Wanted?,
  only: Set<CatalogNumber>? = none,  // If this is given, all other satellites are left out.
}

pub fn Plan.leaves_out(self, satellite: CatalogNumber) -> Bool {
  @only is some(satellites) and not satellites.has(satellite)
}

// A later run would have nothing to report about a satellite that this one leaves out.
pub spec fn Plan.has_settled(self, held: Catalog) -> Bool {
  every satellite, entry in held.entries {
    if @leaves_out(satellite) { entry.is_settled() }
  }
}

pub spec fn Plan.follows_all(self, satellites: [CatalogNumber]) -> Bool {
  every satellite in satellites { not @leaves_out(satellite) }
}

pub spec fn Plan.follows_all_in(self, starts: Starts) -> Bool {
  every satellite, _ in starts.schedules { not @leaves_out(satellite) }
}
