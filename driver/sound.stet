// Converts between an echo's time of flight and its distance, at the air's temperature.

// Air absorbs ultrasound, and no gauge of this kind hears an echo from farther away.
pub const max_distance_mm = 60_000

pub type Distance = Int where 0 <= it <= max_distance_mm

// In tenths of a degree Celsius. A thermometer that reads outside this range is broken.
pub type Temperature = Int where -600 <= it <= 850

// In millimeters a second. This covers every Temperature.
pub type Speed = Int where 290_000 <= it <= 380_000

// In microseconds, out and back. Sound takes less than half of this to cover any Distance.
pub type Flight = Int where 0 <= it <= 1_000_000

// What the thermometer's speed is multiplied by, in millionths. A target can call for just over 2%.
pub type Factor = Int where min_factor <= it <= 1_021_000

pub const uncorrected = 1_000_000
pub const min_factor = 979_000

// One factor on top of another.
type Product = Int where 950_000 <= it <= 1_050_000

// A change of factor, which moves every echo at once.
pub data Shift { from: Product, to: Factor }

// A distance by the thermometer, which may be beyond any Distance until it's corrected.
pub type Earshot = Int where 0 <= it <= 61_300

const speed_at_freezing = 331_300
const freezing_centikelvin = 27_315

// The speed of sound in dry air goes with the square root of the absolute temperature.
pub fn speed_at(temperature: Temperature) -> Speed {
  claim never panics

  centikelvin = freezing_centikelvin + 10 * temperature
  (speed_at_freezing * speed_at_freezing * centikelvin / freezing_centikelvin).isqrt()
}

// Rounds to the nearest millimeter.
pub fn distance_mm(flight_us: Flight, speed: Speed, factor: Factor = uncorrected) -> Int {
  (flight_us * speed * factor / uncorrected + 1_000_000) / 2_000_000
}

// Rounds to the nearest millimeter. Anything beyond the longest range counts as at its end.
pub fn scaled(distance: Distance, scale: Factor) -> Distance {
  min((distance * scale + uncorrected / 2) / uncorrected, max_distance_mm)
}

// Rounds down to a whole microsecond.
pub fn flight_us(distance: Earshot, speed: Speed) -> Flight { distance * 2_000_000 / speed }

// The farthest that the thermometer can put an echo which some correction brings within range.
pub fn earshot_mm(range_mm: Distance) -> Earshot { range_mm * uncorrected / min_factor }

// The factor that puts an echo at this distance. The thermometer has to have it within 2% of that.
pub fn factor_for(flight_us: Flight, speed: Speed, distance: Distance) -> Factor {
  proved require distance >= 2000
  proved require 50 * (distance_mm(flight_us, speed) - distance).abs() <= distance
  claim distance_mm(flight_us, speed, result) == distance

  distance * 2_000_000 * uncorrected / (flight_us * speed)
}

// How much too high a thermometer reads if its speed needs this factor, in tenths of a degree.
pub fn thermometer_error(speed: Speed, factor: Factor) -> Int {
  tenths_at(speed, uncorrected) - tenths_at(speed, factor)
}

// The temperature at which sound has the corrected speed, to the nearest tenth of a degree.
fn tenths_at(speed: Speed, factor: Factor) -> Int {
  corrected = speed * factor / uncorrected
  centikelvin =
    corrected * corrected * freezing_centikelvin / (speed_at_freezing * speed_at_freezing)
  (centikelvin - freezing_centikelvin + 5).floor_div(10)
}
