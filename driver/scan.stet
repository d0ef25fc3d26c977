// What one shot heard. Its echoes are kept as times, so that their distances can be worked out once
// the whole profile is in.

import ../transducer { sample_us }
import ./config { TargetDistance }
import ./echo { Echo, Echoes, max_echoes }
import ./sound { Distance, Factor, Speed, uncorrected }

// An Echo that hasn't been given its distance yet.
pub data Arrival { flight_us: u32, blur_samples: u16, strength_db: u8, margin_db: u8 }
  where flight_us <= 1_000_000 and blur_samples <= 15_000

const silence = Arrival { flight_us: 0, blur_samples: 0, strength_db: 0, margin_db: 0 }

pub type Scan {
  // The speed of sound, by the thermometer.
  pub readonly speed: Speed,
  // Whether some echoes didn't fit in the list.
  pub readonly is_crowded: Bool = false,
  // The height of the highest echo, or the threshold if there was none.
  pub peak: Size = 0,
  items: [Arrival; max_echoes] = [silence; max_echoes],
  count: Size = 0,
} where count <= max_echoes

pub fn Scan.new(speed: Speed) -> Scan { Scan { speed } }

// The earliest comes first.
pub fn Scan.arrivals(self) -> [Arrival] { @items[..@count] }

pub fn Scan.add(edit self, arrival: Arrival) {
  if @count == max_echoes {
    @is_crowded = true
    return
  }

  @items[@count] = arrival
  @count += 1
}

// The target's window is within 2% of its distance. That goes by the thermometer alone, so that no
// run of corrections can lead it away.
pub fn Scan.is_in_window(
  self,
  arrival: Arrival,
  target_mm: TargetDistance,
  slack_mm: Size = 0,
) -> Bool {
  (sound.distance_mm(arrival.flight_us, @speed) - target_mm).abs() - slack_mm <= target_mm / 50
}

// The echoes that are within range, at their corrected distances.
pub fn Scan.echoes(
  self,
  range_mm: Distance,
  target_mm: TargetDistance? = none,
  factor: Factor = uncorrected,
) -> Echoes {
  var echoes = Echoes.new()
  for arrival in @arrivals() {
    distance = sound.distance_mm(arrival.flight_us, @speed, factor)
    if distance > range_mm { continue }

    blur_mm = sound.distance_mm(Int(arrival.blur_samples) * sample_us, @speed, factor)
    echoes.add(Echo {
      distance_mm: u16(distance),
      blur_mm: u16(blur_mm),
      strength_db: arrival.strength_db,
      margin_db: arrival.margin_db,
      is_in_window: target_mm is some(at_mm) and @is_in_window(arrival, at_mm),
      reaches_window: target_mm is some(at_mm) and @is_in_window(arrival, at_mm, blur_mm),
    })
  }

  echoes
}
