// The gauge's hardware, as the driver sees it: an ultrasonic transducer that points down at the
// water, a receiver with adjustable gain, and a thermometer.
//
// A shot's profile is the envelope of what the receiver hears. It begins with `noise_samples` from
// before the pulse, and the next sample is taken at the pulse's center. The receiver makes up for
// distance, so a reflector gives about the same height wherever it is.

pub module

pub const sample_us = 32
pub const noise_samples = 64

// How long the echo of one flat reflector lasts.
pub const pulse_us = 512

// The converter has 12 bits. A sample at or above this value was clipped.
pub const full_scale = 4095

pub const max_gain_db = 42

pub type Gain = Int where 0 <= it <= max_gain_db

pub port Transducer {
  // In tenths of a degree Celsius, or none if the thermometer doesn't answer.
  air_temperature() -> Int?

  // Applies from the next shot on.
  set_gain(gain_db: Gain)

  // Drops what's left of the last profile, sends a pulse and starts to record a new one. Returns
  // false if the gauge didn't fire.
  fire(sample_count: Size) -> Bool

  // Writes the profile's next samples at the start of the buffer, and says how many, which is at
  // least one. `:overrun` means that some were lost, so the rest would be at the wrong distances.
  transfer(edit buffer: [u16]) within 1s -> filled(Size) | overrun
}
