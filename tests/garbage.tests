// The driver against hardware that answers with nonsense.

import echogauge { Config, Gauge }
import random
import ../transducer { Gain, Transducer }

// Sends runs of random lengths and heights, which include heights that no converter gives.
type Babbler { rng: random.Rng, height_bits: Int, height: Int = 0 }

Babbler is Transducer {
  fn air_temperature(edit self) -> Int? { @rng.between(-650, 900) }

  fn set_gain(self, _gain_db: Gain) {}

  fn fire(self, _sample_count: Size) -> Bool { true }

  fn transfer(edit self, edit buffer: [u16]) -> Transducer.transfer {
    count = 1 + @rng.below(buffer.size)
    for edit sample in buffer[..count] {
      if @rng.below(40) == 0 { @height = @rng.below(1 << @rng.below(@height_bits + 1)) }
      sample = u16(@height)
    }

    :filled(count)
  }
}

test "any profile and any settings give a reading within range" (config: Config, seed: u32) {
  var gauge = Gauge.new(config), now = MonotonicTime.distant_past()
  with Transducer = Babbler { rng: random.new(seed), height_bits: 10 + seed % 7 } {
    for _ in 0..10 {
      now += 1h
      if gauge.measure(now) is :fresh(fresh) {
        expect 0 <= Int(config.elevation_mm) - fresh.level_mm <= config.range_mm
      }
    }
  }
}

test "a request after any profile answers with just what it adds to the map" (
  config: Config,
  seed: u32,
) {
  var gauge = Gauge.new(config), now = MonotonicTime.distant_past(), rng = random.new(seed)
  with Transducer = Babbler { rng: random.new(seed), height_bits: 10 + seed % 3 } {
    for _ in 0..10 {
      now += 1h
      _ = gauge.measure(now)
      known = gauge.fixed_echoes()
      learned = gauge.learn_obstacles(rng.between(-100, config.range_mm + 100)) catch _ { [] }
      expect gauge.fixed_echoes() == (known + learned).sorted_by(fixed => fixed.distance_mm)
      expect learned == learned.sorted_by(fixed => fixed.distance_mm)
    }
  }
}

// With no provider, the port's answers are generated, and include late and failed ones.
test "any answers from the port give a reading" (config: Config) {
  var gauge = Gauge.new(config)
  expect gauge.measure(MonotonicTime.distant_past()) is :unknown(_)
}
