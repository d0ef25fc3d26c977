// Keeps the correction to the speed of sound, from shot to shot.

import ./sound { Factor, Speed, uncorrected }

pub data Correction {
  // The time of the shot that measured it.
  measured_at: MonotonicTime,
  // How much too high the thermometer then read, in tenths of a degree. Negative if too low.
  thermometer_error_tenths: Int,
}

pub type Corrector {
  // None until the target has first been heard.
  pub readonly in_use: Correction? = none,
  pub readonly factor: Factor = uncorrected,
}

pub fn Corrector.new() -> Corrector { Corrector {} }

// Takes in a shot that heard the target. `speed` is the thermometer's.
pub fn Corrector.note_heard(edit self, factor: Factor, speed: Speed, now: MonotonicTime) {
  @factor = factor
  @in_use = Correction {
    measured_at: now,
    thermometer_error_tenths: sound.thermometer_error(speed, factor),
  }
}
