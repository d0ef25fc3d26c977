// The echoes that come from the target's plate. A bird can hide it at any time, so their coming
// back says nothing about where the water is.

import ./bounce { is_bounce }
import ./config { Loss }
import ./echo { Echo }

// The target's echo in a shot that heard it sounding as it last did beside a trusted level.
pub data Plate { echo: Echo, bounce_loss_db: Loss }

// Whether an echo in that shot is the plate's own, or one of its bounces.
pub fn Plate.explains(self, found: Echo) -> Bool {
  found == @echo or is_bounce(found, [@echo], @bounce_loss_db)
}
