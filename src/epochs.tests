import ./samples { element_set, moment, oscar, patched }

const epoch = moment("2027-01-14T12:00:00Z")

test "an epoch exactly seven days ahead isn't too far" {
  expect not is_too_far_ahead(oscar(epoch), epoch - 168h)
  expect is_too_far_ahead(oscar(epoch), epoch - 168h - 1us)
}

test "an epoch exactly a day ahead isn't in the future" {
  expect not is_in_future(oscar(epoch), epoch - 24h)
  expect is_in_future(oscar(epoch), epoch - 24h - 1us)
}

test "an epoch exactly 30 days old isn't stale" {
  expect not is_stale(oscar(epoch), epoch + 720h) and is_stale(oscar(epoch), epoch + 720h + 1us)
}

test "each set is due one warning, even if a correction brings it back" {
  first = oscar(epoch)
  corrected = element_set(first.line1, patched(first.line2, :mean_anomaly, "100"))
  retitled = element_set(first.line1, first.line2, "AO-7")
  var warnings = Warnings.new()
  expect [first, oscar(epoch, 1), corrected, retitled, corrected, oscar(epoch + 1h)].map(
    set => warnings.take_if_stale(set, epoch + 800h)
  ) == [true, true, true, false, false, true]
}
