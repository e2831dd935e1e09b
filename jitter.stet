// Spreads jobs out in time, by amounts that never change.

import siphash
import ./policy { Leeway }

// Returns a delay that's less than `window`, or 0 if that's 0.
//
// Saved controllers depend on this formula, since a different one would move their runs. The hash
// only has to spread well, so its key needn't be secret.
pub fn delay(seed: u64, job: Str, scheduled: Moment, window: Leeway) -> Duration {
  claim if window == 0s { result == 0s } else { 0s <= result < window }

  if window == 0s { return 0s }

  var key: [u8; 16] = [0; 16]
  for i, byte in seed.le_bytes() { key[i] = byte }
  for i, byte in u64.wrap(scheduled.micros()).le_bytes() { key[8 + i] = byte }
  Int(siphash.siphash(key, job) % u64(window.micros())) * 1us
}
