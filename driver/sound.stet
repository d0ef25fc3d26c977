// Converts between an echo's time of flight and its distance, at the air's temperature.

// Air absorbs ultrasound, and no gauge of this kind hears an echo from farther away.
pub const max_distance_mm = 60_000

pub type Distance = Int where 0 <= it <= max_distance_mm

// In tenths of a degree Celsius. A thermometer that reads outside this range is broken.
pub type Temperature = Int where -600 <= it <= 850

// In millimeters a second. This covers every Temperature.
pub type Speed = Int where 290_000 <= it <= 380_000

// In microseconds, out and back. Sound takes less than half of this to cover any Distance.
pub type Flight = Int where 0 <= it <= 1_000_000

const speed_at_freezing = 331_300
const freezing_centikelvin = 27_315

// The speed of sound in dry air goes with the square root of the absolute temperature.
pub fn speed_at(temperature: Temperature) -> Speed {
  claim never panics

  centikelvin = freezing_centikelvin + 10 * temperature
  (speed_at_freezing * speed_at_freezing * centikelvin / freezing_centikelvin).isqrt()
}

// Rounds to the nearest millimeter.
pub fn distance_mm(flight_us: Flight, speed: Speed) -> Int {
  (flight_us * speed + 1_000_000) / 2_000_000
}

// Rounds down to a whole microsecond.
pub fn flight_us(distance: Distance, speed: Speed) -> Flight { distance * 2_000_000 / speed }
