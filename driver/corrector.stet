// Keeps the correction to the speed of sound, and makes a sudden change wait for confirmation. A
// bird on the plate moves its echo just as a wrong thermometer does, but not for long.

import ./config { Loss }
import ./echo { Echo }
import ./plate { Plate }
import ./sound { Factor, Shift, Speed, uncorrected }
import ./strength { is_as_loud }
import ./track { Confirmations }

// How long a correction is as good as new. The thermometer's error follows the sun.
const lifetime = 30m

pub data Correction {
  // The time of the shot that measured it.
  measured_at: MonotonicTime,
  // How much too high the thermometer then read, in tenths of a degree. Negative if too low.
  thermometer_error_tenths: Int,
}

// A sudden change, as the last shot measured it, and how many shots in a row have agreed.
data Change { factor: Factor, sightings: Int }

pub type Corrector {
  // None until the target has first been heard.
  pub readonly in_use: Correction? = none,
  pub readonly factor: Factor = uncorrected,
  change: Change? = none,
  // Whether the last level, or a request since, came from a shot that didn't hear the target. The
  // map may then have been learned by a wrong thermometer, and the next correction moves each
  // obstacle away from its place there.
  is_map_adrift: Bool = false,
  // That move, until there has been a level since.
  pub readonly shift: Shift? = none,
  // The target's strength in the last shot that heard it and gave a good or fair level. When the
  // level is poor, what's in the window may be the water.
  pub readonly plate_db: u8? = none,
}
  claim if @change is some(seen) { seen.sightings >= 1 and @in_use is not none }
  claim if @in_use is none { @factor == uncorrected and @shift is none }

pub fn Corrector.new() -> Corrector { Corrector {} }

// Takes in a shot that heard the target. `speed` is the thermometer's, and `map_scale` is how much
// of the thermometer's drift the map had made up for.
pub fn Corrector.note_heard(
  edit self,
  factor: Factor,
  speed: Speed,
  now: MonotonicTime,
  confirmations: Confirmations,
  map_scale: Factor,
) {
  // A factor is taken at once or when its shots agree, and otherwise only counted.
  spec is_sudden = old @in_use is not none and not is_within_limit(factor, old @factor)
  spec count = if (old @change) is some(seen) and is_within_limit(factor, seen.factor) {
    seen.sightings + 1
  } else {
    1
  }

  claim if is_sudden and count < confirmations {
    @change is some(seen)
      and seen.factor == factor
      and seen.sightings == count
      and identical(self, Corrector { ..old self, change: @change })
  } else {
    @change is none and @factor == factor and @in_use?.measured_at == now
  }

  earlier = if @change is some(seen) and is_near(factor, seen.factor) { seen.sightings } else { 0 }
  if @in_use is not none and not is_near(factor, @factor) and earlier < confirmations - 1 {
    @change = Change { factor, sightings: earlier + 1 }
    return
  }

  if @is_map_adrift {
    @shift = Shift { from: @factor * map_scale / uncorrected, to: factor }
  }

  (@factor, @change, @is_map_adrift) = (factor, none, false)
  @in_use = Correction {
    measured_at: now,
    thermometer_error_tenths: sound.thermometer_error(speed, factor),
  }
}

// Records any other shot, which breaks a run of confirmations.
pub fn Corrector.note_unheard(edit self) { @change = none }

// Takes in a shot that gave a level, and the target's echo if that shot heard it.
pub fn Corrector.note_level(edit self, target: Echo?, is_trusted: Bool) {
  (@is_map_adrift, @shift) = (target is none, none)
  if is_trusted and target is some(heard) { @plate_db = heard.strength_db }
}

// Records that a request has learned from a shot that didn't hear the target. A shift that the rest
// of the map still needs mustn't be replaced.
pub fn Corrector.note_learned_unheard(edit self) {
  if @shift is none { @is_map_adrift = true }
}

// What was heard as the target is the plate if it sounds as that did, however long it was away.
pub fn Corrector.recognize(self, target: Echo?, bounce_loss_db: Loss) -> Plate? {
  (echo, plate_db) = (try target, try @plate_db)
  if not is_as_loud(echo.strength_db, plate_db) { return none }
  Plate { echo, bounce_loss_db }
}

// Whether the last shot measured a sudden change that hasn't been taken yet.
pub fn Corrector.is_confirming(self) -> Bool { @change is not none }

pub fn Corrector.is_recent(self, now: MonotonicTime) -> Bool {
  @in_use is some(correction) and now - correction.measured_at <= lifetime
}

// Within 0.3%.
fn is_near(factor: Factor, earlier: Factor) -> Bool {
  1000 * (factor - earlier).abs() <= 3 * earlier
}

// The claims are written in terms of these, which are never compiled.

// Whether a factor is within 0.3% of an earlier one.
pub spec fn is_within_limit(factor: Int, earlier: Int) -> Bool {
  997 * earlier <= 1000 * factor <= 1003 * earlier
}

// The number of shots in a row, up to the last one, that have measured the same sudden change.
pub spec fn Corrector.sightings(self) -> Int {
  if @change is some(seen) { seen.sightings } else { 0 }
}
