import ./samples { element_set, moment, oscar, patched }

const epoch = moment("2027-01-14T12:00:00Z")

test "an epoch exactly 30 days old isn't stale" {
  expect not is_stale(oscar(epoch), epoch + 720h) and is_stale(oscar(epoch), epoch + 720h + 1us)
}

test "each set is due one warning, even if a correction brings it back" {
  first = oscar(epoch)
  corrected = element_set(first.line1, patched(first.line2, :mean_anomaly, "100"))
  retitled = element_set(first.line1, first.line2, "AO-7")
  var warnings = AgeWarnings.new()
  expect [first, oscar(epoch, 1), corrected, retitled, corrected, oscar(epoch + 1h)].map(
    set => warnings.take_due(set, epoch + 800h)
  ) == [true, true, true, false, false, true]
}
