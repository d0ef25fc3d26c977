// Recognizes double bounces. Part of a returning pulse reflects off the gauge's mounting and makes
// the trip again, so each reflector is also heard at two, three or more times its distance, and
// more faintly each time.

import ./config { Loss }
import ./echo { Echo }

// How far a clean echo's distance may be from its reflector's. A faint or overlapped one is the
// worst.
const slack_mm = 20

// Whether `found` is where a later trip of `parent` would be, and as faint as it would be.
pub fn is_bounce_of(found: Echo, parent: Echo, loss_db: Loss) -> Bool {
  if parent.distance_mm == 0 { return false }

  distance = Int(found.distance_mm)
  trips = (distance + parent.distance_mm / 2) / parent.distance_mm
  error_mm = (distance - trips * parent.distance_mm).abs()
  trips >= 2
    and error_mm <= trips * (slack_mm + Int(parent.blur_mm)) + found.blur_mm
    and found.strength_db + (trips - 1) * loss_db <= parent.strength_db
}

// Whether any of a shot's echoes explains `found`. They're in order of distance.
pub fn is_bounce(found: Echo, echoes: [Echo], loss_db: Loss) -> Bool {
  for parent in echoes {
    if 3 * Int(parent.distance_mm) > 2 * Int(found.distance_mm) { break }

    // This test comes first since it rules out nearly every parent, and needs no division.
    is_loud_enough = parent.strength_db >= Int(found.strength_db) + loss_db
    if is_loud_enough and is_bounce_of(found, parent, loss_db) { return true }
  }

  false
}
