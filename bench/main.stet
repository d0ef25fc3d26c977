// Times the driver by itself, on recorded profiles of the longest range.

import echogauge { Config, Gauge, TargetDistance }
import ../simulator { Simulator }
import ../transducer { Gain, Transducer }

const shot_count = 50_000

// Gives the same profile for every shot.
type Recording { profile: List<u16>, sent: Size = 0 }

Recording is Transducer {
  fn air_temperature(self) -> Int? { 200 }

  fn set_gain(self, _gain_db: Gain) {}

  fn fire(edit self, _sample_count: Size) -> Bool {
    @sent = 0
    true
  }

  fn transfer(edit self, edit buffer: [u16]) -> Transducer.transfer {
    buffer.copy_from(@profile[@sent..@sent + buffer.size])
    @sent += buffer.size
    :filled(buffer.size)
  }
}

// At this gain the water's echo is on target, so the driver leaves the gain alone.
fn record(take site: Simulator) -> Recording {
  var profile = List.filled(12_000, u16(0))
  site.burst = profile.size
  with Transducer = take site {
    Transducer.set_gain(20)
    _ = Transducer.fire(profile.size)
    _ = Transducer.transfer(edit profile)
  }

  Recording { profile }
}

fn time_shots(name: Str, water_mm: Int, rung_count: Size, target_mm: TargetDistance? = none) {
  var site = Simulator.new(60_000, water_mm)
  site.add_ladder(58_000, rung_count, 100.0)
  var recording = record(site)
  var gauge = Gauge.new(Config { elevation_mm: 60_000, range_mm: 60_000, target_mm })
  var fresh_count = 0
  start = Clock.monotonic()
  for _ in 0..shot_count {
    reading = with Transducer = edit recording { gauge.measure(start) }
    fresh_count += Int(reading is :fresh(_))
  }

  micros = (Clock.monotonic() - start).float_seconds() * 1e6 / shot_count
  Console.print("{name}: {micros.to_fixed(1)} us a shot, {fresh_count} of {shot_count} fresh")
}

fn main() {
  time_shots("open water at 59 m", 1000, 0)
  time_shots("190 rungs, water at 59 m", 850, 190)
  time_shots("the same, with the top rung as a target", 850, 190, target_mm: 2000)
  time_shots("95 rungs and their bounces, water at 30 m", 29_650, 95)
}
