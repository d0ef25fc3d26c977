// Obstacles that the gauge doesn't know, and that are so loud that the water beside them sounds
// like a stray.

import random
import ../simulator { Obstacle }
import ./station { Station }

test "falling water is followed past a loud beam that it uncovers" {
  var station = Station.new(173_000)
  station.site.obstacles = [Obstacle { level_mm: 172_500, height: 1200.0 }]
  station.settle()
  for _ in 0..100 {
    station.site.water_mm -= 10
    _ = station.shoot(1m)
  }

  station.expect_water(within_mm: 3, pause: 10s)
  expect station.gauge.fixed_echoes().size == 1
}

test "a loud new obstacle doesn't take the level, even if the water could have reached it" {
  var station = Station.new(172_000)
  station.settle()
  station.site.obstacles = [Obstacle { level_mm: 173_000, height: 1500.0 }]
  for _ in 0..5 { station.expect_water(within_mm: 3, pause: 1h) }
}

test "a beam that has taken the level stays poor when foam hides the water" {
  var station = Station.new(172_600)
  station.site.obstacles = [Obstacle { level_mm: 172_500, height: 2000.0 }]
  station.settle()

  // Rain starts just as the beam is uncovered, so the water no longer sounds as it did.
  station.site.clarity = 0.4
  station.site.water_mm -= each(200, 500)
  _ = station.shoot(1h)
  station.site.water_height = 0.0
  for _ in 0..5 {
    expect station.shoot(10s) is :fresh(fresh) and fresh.grade == :poor
  }
}

test "one loud shot doesn't leave the water sounding faint" {
  var station = Station.new(172_000)
  station.settle()
  station.site.water_height = 1000.0
  station.expect_water(within_mm: 3, pause: 10s)
  station.site.water_height = 200.0
  expect station.shoot(10s) is :fresh(fresh) and fresh.grade == :good
}

// The beam is from 1.5 to 15 times as loud as the water, once `emerging_mm` of it is uncovered.
// The water falls until it's a meter under it. Expects any level that isn't the water's to be poor.
fn fall_past_beam(seed: u32, emerging_mm: Int, step_mm: Int, pause: Duration) -> Station {
  var rng = random.new(seed)
  var station = Station.new(173_000 + rng.below(500), seed)
  height = 300.0 + 2700.0 * rng.float()
  station.settle()
  while station.site.water_mm > 171_800 {
    station.site.water_mm -= step_mm
    share = F64((172_800 - station.site.water_mm).clamp(0, emerging_mm)) / F64(emerging_mm)
    station.site.obstacles = [Obstacle { level_mm: 172_800, height: height * share }]
    station.expect_water_or_doubt(within_mm: 70, pause)
  }

  station
}

type SlowStep = Int where 5 <= it <= 15
type Step = Int where 5 <= it <= 400
type Emergence = Int where 1 <= it <= 100

test "the water is found again under a beam of any loudness" (seed: u32, step_mm: Step) {
  var station = fall_past_beam(seed, emerging_mm: 1, step_mm, pause: 5s * step_mm)
  station.expect_water(within_mm: 3, pause: 10s)
}

test "a beam that falling water uncovers by degrees is never trusted" (
  seed: u32,
  emerging_mm: Emergence,
  step_mm: SlowStep,
) {
  _ = fall_past_beam(seed, emerging_mm, step_mm, pause: 30s)
}

test "still water is followed, whatever appears above it" (seed: u32, is_hourly: Bool) {
  var rng = random.new(seed)
  var station = Station.new(172_000, seed)
  station.settle()

  // It's too far from the gauge for its bounces to land on the water.
  level_mm = 172_150 + rng.below(3500)
  station.site.obstacles = [Obstacle { level_mm, height: 20.0 + 2980.0 * rng.float() }]
  for _ in 0..10 {
    station.expect_water(within_mm: 3, pause: if is_hourly { 1h } else { 1m })
  }
}
