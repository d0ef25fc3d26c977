// What one shot heard. Its echoes are kept as times, so that their distances can be worked out once
// the whole profile is in.

import ./config { TargetDistance }
import ./echo { Echo, Echoes, max_echoes }
import ./sound { Distance, Factor, Speed, uncorrected }

// An Echo that hasn't been given its distance yet. Its blur is too coarse to need correcting.
pub data Arrival { flight_us: u32, blur_mm: u16, strength_db: u8, margin_db: u8 }
  where flight_us <= 1_000_000

const silence = Arrival { flight_us: 0, blur_mm: 0, strength_db: 0, margin_db: 0 }

pub type Scan {
  // The speed of sound, by the thermometer.
  pub readonly speed: Speed,
  // Whether some echoes didn't fit in the list.
  pub readonly is_crowded: Bool = false,
  // The height of the highest echo, or the threshold if there was none.
  pub peak: Size = 0,
  items: [Arrival; max_echoes] = [silence; max_echoes],
  count: Size = 0,
} where count <= max_echoes

pub fn Scan.new(speed: Speed) -> Scan { Scan { speed } }

// The earliest comes first.
pub fn Scan.arrivals(self) -> [Arrival] { @items[..@count] }

pub fn Scan.add(edit self, arrival: Arrival) {
  if @count == max_echoes {
    @is_crowded = true
    return
  }

  @items[@count] = arrival
  @count += 1
}

// The target's window is within 2% of its distance. That goes by the thermometer alone, so that no
// run of corrections can lead it away.
pub fn Scan.is_in_window(
  self,
  arrival: Arrival,
  target_mm: TargetDistance,
  slack_mm: Size = 0,
) -> Bool {
  (sound.distance_mm(arrival.flight_us, @speed) - target_mm).abs() - slack_mm <= target_mm / 50
}

// The echoes that are within range, at their corrected distances.
pub fn Scan.echoes(
  self,
  range_mm: Distance,
  target_mm: TargetDistance? = none,
  factor: Factor = uncorrected,
) -> Echoes {
  claim every found in result.all() {
    found.distance_mm <= range_mm and any arrival in @arrivals() {
      found.distance_mm == sound.distance_mm(arrival.flight_us, @speed, factor)
        and found.is_in_window == @is_near_target(arrival, target_mm)
        and if found.is_in_window { found.reaches_window }
        and if target_mm is none { not found.reaches_window }
    }
  }

  var echoes = Echoes.new()
  for arrival in @arrivals() {
    distance = sound.distance_mm(arrival.flight_us, @speed, factor)
    if distance > range_mm { continue }

    echoes.add(Echo {
      distance_mm: u16(distance),
      blur_mm: arrival.blur_mm,
      strength_db: arrival.strength_db,
      margin_db: arrival.margin_db,
      is_in_window: target_mm is some(at_mm) and @is_in_window(arrival, at_mm),
      reaches_window: target_mm is some(at_mm) and @is_in_window(arrival, at_mm, arrival.blur_mm),
    })
  }

  echoes
}

// Whether the thermometer puts an echo within 2% of a target.
pub spec fn Scan.is_near_target(self, arrival: Arrival, target_mm: TargetDistance?) -> Bool {
  target_mm is some(at_mm)
    and 98 * at_mm <= 100 * sound.distance_mm(arrival.flight_us, @speed) <= 102 * at_mm
}
