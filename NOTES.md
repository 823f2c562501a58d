# Notes

## Open questions
- **Moved since when?** A pass is compared with what the previous element set predicted. So several
  small moves, each within the threshold, aren't reported even if they add up to more than it.
- **Is a pass that appears or disappears a shift?** It has no old or no new times, so it isn't called
  one. Someone may have planned for it, though, so it's reported as `added` or `dropped`, whatever
  the threshold.
- **Which of two different sets with the same epoch wins?** The one that was seen first, since the
  other isn't an improvement.
- **Should an epoch far in the future be refused?** The spec sets no limit, so it's accepted with a
  warning. It then outranks every real set until an operator removes it.

## Rules that always hold
1. An element set never replaces one with a later epoch for the same satellite, even after a restart.
2. A set that fails its line checksums, is missing lines or is half-written is never used.
3. A shift is reported only when a rise or set time moves by more than the threshold.
4. Every pass of the next day that moves by more than the threshold is reported, even if the program
   is stopped before it gets there.
5. Every reported pass rises before its peak, and peaks before it sets.
