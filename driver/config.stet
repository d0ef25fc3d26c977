// How a gauge is installed, and what its water can do.

import ./sound { Distance }
import ./track { Confirmations, Rate }

pub type Loss = u8 where 1 <= it

pub type TargetDistance = Int where 2000 <= it <= 10_000

pub data Config {
  // The level of the gauge's face, above the datum that levels are to be given in.
  elevation_mm: i32,
  // The farthest that the water can be from the gauge.
  range_mm: Distance = 40_000,
  // Nothing nearer is listened to, because the transducer is still ringing.
  dead_zone_mm: Distance = 400,
  // Water that's nearer than this gives no level. Keep it at three times the dead zone, so that
  // water in the dead zone is noticed by its bounces, and they aren't taken for a lower level.
  safety_mm: Distance = 1200,
  max_rate_mm_per_hour: Rate = 2000,
  // How much two readings may differ by waves alone, from a trough to a crest.
  ripple_mm: u16 = 100,
  // How many shots in a row have to see a jump, the first surface or a sudden correction.
  confirmations: Confirmations = 3,
  // A bounce is at least this much weaker than the trip before it. Leave a margin for flicker.
  bounce_loss_db: Loss = 6,
  // An echo that's more than this much weaker than a nearer one took a detour, by way of a wall.
  stray_loss_db: Loss = 12,
  // The surveyed distance of a plate under the gauge, whose echo corrects the speed of sound.
  target_mm: TargetDistance? = none,
}
  where dead_zone_mm < range_mm
    and safety_mm < range_mm
    and if target_mm is some(at_mm) { safety_mm < at_mm < range_mm }
