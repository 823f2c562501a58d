// The wording of the log's lines about element sets.
import logging
import ./catalog { Verdict }
import ./tle { CatalogNumber, ElementSet }
import ./tle_file { Rejection }
import ./wording { satellite_id }

pub fn verdict(set: ElementSet, given: Verdict) {
  if given.is_taken() { logging.info("accepted", fields(set)) }
  match given {
    :first => {}
    :improves(earlier) => superseded(set.satellite, earlier, by: set.epoch)
    :corrects => superseded(set.satellite, set.epoch, by: set.epoch)
    :superseded(later) => superseded(set.satellite, set.epoch, by: later)
    :same_epoch => logging.warn("ignored, since other elements have this epoch", fields(set))
    :duplicate => {}  // A nightly copy has many of these.
  }
}

fn superseded(satellite: CatalogNumber, epoch: Moment, by: Moment) {
  logging.info("superseded", [satellite_field(satellite), ("epoch", "{epoch}"), ("by", "{by}")])
}

pub fn damaged(rejection: Rejection) {
  reason = rejection.defect.message()
  logging.warn("rejected", [("line", "{rejection.line_number}"), ("reason", "{reason}")])
}

pub fn too_far_ahead(set: ElementSet) {
  [satellite, epoch] = fields(set)
  reason = "its epoch is more than seven days after the clock"
  logging.warn("rejected", [satellite, epoch, ("reason", "{reason}")])
}

pub fn file_totals(sets: Int, rejected: Int) {
  logging.info("read", [("sets", "{sets}"), ("rejected", "{rejected}")])
}

pub fn in_future(set: ElementSet) {
  logging.warn("this epoch is in the future, and outranks all sets until then", fields(set))
}

pub fn stale(set: ElementSet) {
  logging.warn("this epoch is more than 30 days old", fields(set))
}

pub fn no_position(set: ElementSet) {
  logging.warn("the elements give no position, so it may have come down", [
    satellite_field(set.satellite),
  ])
}

fn fields(set: ElementSet) -> [(LogLine, LogLine); 2] {
  [satellite_field(set.satellite), ("epoch", "{set.epoch}")]
}

fn satellite_field(satellite: CatalogNumber) -> (LogLine, LogLine) {
  ("satellite", "{satellite_id(satellite)}")
}
