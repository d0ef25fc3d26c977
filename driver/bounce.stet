// Recognizes double bounces. Part of a returning pulse reflects off the gauge's mounting and makes
// the trip again, so each reflector is also heard at two, three or more times its distance, and
// more faintly each time.

import ./config { Loss }
import ./echo { Echo }

// How far a clean echo's distance may be from its reflector's. A faint or overlapped one is the
// worst.
const slack_mm = 20

// The height of an echo that's this many decibels weaker than another, in thousandths of that
// one's. Anything weaker than the last is too little to count.
const thousandths: List<u16> = List.filled_by(25, db => {
  u16((1000.0 * F64(10).pow(-F64(db) / 20.0)).round().to_int_clamped(0, 1000))
})

// Whether later trips of a shot's other echoes could account for all of `found`. Several can land
// together and add up, as the bounces of evenly spaced rungs do.
pub fn is_bounce(found: Echo, echoes: [Echo], loss_db: Loss) -> Bool {
  claim every parent in echoes {
    if is_double(found, parent, loss_db) { result }
  }

  claim if result {
    any parent in echoes { could_be_parent(parent, found) }
  }

  claim if result and echoes is [parent] { Int(found.strength_db) + loss_db <= parent.strength_db }

  // Most bounces are the second trip of one echo, and this finds that one without trying them all.
  middle = echoes.partition_point(parent => parent.distance_mm < found.distance_mm / 2)
  for parent in echoes[max(middle - 1, 0)..min(middle + 1, echoes.size)] {
    if share(found, parent, loss_db) >= 1000 { return true }
  }

  var total = 0
  for parent in echoes {
    total += share(found, parent, loss_db)
    if total >= 1000 { return true }
  }

  false
}

// Whether a later trip of `parent` lands on `found`, and could have made it `gain_db` louder.
pub fn could_add_up(found: Echo, parent: Echo, gain_db: Int, loss_db: Loss) -> Bool {
  bounced = share(found, parent, loss_db)
  bounced > 0 and Int(bounced) + thousandths_left(gain_db) >= 1000
}

// The most of `found` that a later trip of `parent` could be, in thousandths.
fn share(found: Echo, parent: Echo, loss_db: Loss) -> u16 {
  claim if is_double(found, parent, loss_db) { result == 1000 }
  claim if result > 0 { could_be_parent(parent, found) }
  claim if result >= 1000 { Int(found.strength_db) + loss_db <= parent.strength_db }

  (distance, parent_distance) = (Int(found.distance_mm), Int(parent.distance_mm))
  if parent_distance == 0 or 2 * distance < 3 * parent_distance { return 0 }

  trips = (distance + parent_distance / 2) / parent_distance
  error_mm = (distance - trips * parent_distance).abs()
  if error_mm > trips * (slack_mm + Int(parent.blur_mm)) + found.blur_mm { return 0 }

  // This many trips is the one that `could_be_parent` looks for.
  prove (Int(found.distance_mm) - trips * parent.distance_mm).abs()
    <= trips * (20 + Int(parent.blur_mm)) + found.blur_mm
  thousandths_left(found.strength_db + (trips - 1) * loss_db - parent.strength_db)
}

fn thousandths_left(shortfall_db: Int) -> u16 {
  if shortfall_db < thousandths.size { thousandths[max(shortfall_db, 0)] } else { 0 }
}

// The plainest kind of bounce. Anything within 100 mm of the gauge is left out, as 40 mm from twice
// its distance could be nearer to another multiple.
pub spec fn is_double(found: Echo, parent: Echo, loss_db: Loss) -> Bool {
  parent.distance_mm >= 100
    and -40 <= Int(found.distance_mm) - 2 * Int(parent.distance_mm) <= 40
    and Int(found.strength_db) + loss_db <= parent.strength_db
}

// Whether some later trip of `parent` would land on `found`, however faint it would be by then.
pub spec fn could_be_parent(parent: Echo, found: Echo) -> Bool {
  2 * Int(found.distance_mm) >= 3 * Int(parent.distance_mm) and any trips in 2..60_001 {
    (Int(found.distance_mm) - trips * parent.distance_mm).abs()
      <= trips * (20 + Int(parent.blur_mm)) + found.blur_mm
  }
}
