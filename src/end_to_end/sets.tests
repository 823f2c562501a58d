// The files of element sets that the end-to-end tests copy in.
import /src/samples { beta, edited, example_newer, example_older, gamma, oscar }

// OSCAR's set for this epoch.
pub fn file_text(epoch: Moment, satellite: Int = 7530) -> Text {
  set = oscar(epoch, satellite)
  "{set.name}\n{set.line1}\n{set.line2}\n"
}

pub const trio: Text = "{example_newer}{beta}{gamma}"  // DEMOSAT, BETA and GAMMA
pub const pair: Text = "{example_older}{beta}"         // DEMOSAT's older set, and BETA

// newer.tle, or the given set, with another epoch and maybe another mean anomaly.
pub fn redated(epoch: Str, anomaly: Str = " 88.5000", set: Str = example_newer) -> Text {
  edited(edited(set, :epoch, epoch), :mean_anomaly, anomaly)
}

pub fn beta_at(epoch: Str) -> Text { redated(epoch, " 38.5000", beta) }

// Each of these runs 20 s later than the last.
pub const creeping: List<Text> = [
  "27007.00023148", "27007.00046296", "27007.00069444", "27007.00092593",
].map(epoch => redated(epoch))

// With this set, DEMOSAT's afternoon pass is too low.
pub const lowered: Text = redated("27007.00050000", " 92.0000")
