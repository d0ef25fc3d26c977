// Generated sites with a target, in which every reading is compared with the simulator's truth.

import echogauge { Config }
import random
import ../simulator { Obstacle }
import ./station { Station, expect_near_or_doubt }

// The plate is 2 to 6 m down, from a sixth to twice as loud as the water, and 400 mm above a
// ladder.
fn station_with_random_target(edit rng: random.Rng, depth_mm: Int, range_mm: Int) -> Station {
  target_mm = rng.between(2000, 6000)
  level_mm = 185_000 - target_mm
  setup = Config { elevation_mm: 185_000, range_mm, target_mm }
  var station = Station.new(level_mm - depth_mm, rng.below(1000), setup)
  station.site.obstacles = [Obstacle { level_mm, height: 33.0 + 367.0 * rng.float() }]
  station.site.add_ladder(level_mm - 400, rng.below(100), 20.0 + 60.0 * rng.float())
  station.site.bounce = 0.4 * rng.float()
  station.site.thermometer_error = 10.0 * rng.float() - 5.0
  station.run(20)
  station
}

test "a flood passes the plate and falls again, while the thermometer drifts" (seed: u32) {
  var rng = random.new(seed)
  var station = station_with_random_target(edit rng, 1150, range_mm: 8000)
  plate_mm = station.site.obstacles[0].level_mm
  step_mm = rng.between(8, 15)
  drift = 0.01 * rng.float() - 0.005
  shot_count = 1800 / step_mm
  var trusted_count = 0
  for shot in 0..2 * shot_count {
    station.site.water_mm += if shot < shot_count { step_mm } else { -step_mm }
    station.site.thermometer_error += drift
    reading = station.shoot(1m)
    expect_near_or_doubt(reading, station.site.water_mm, within_mm: 50)
    if reading is :fresh(fresh) and fresh.grade != :poor {
      expect (fresh.level_mm - plate_mm).abs() > 20
      trusted_count += 1
    }

    if station.has_heard_target() {
      expect station.site.water_mm < plate_mm
      station.expect_error((10.0 * station.site.thermometer_error).to_int_clamped(-80, 80))
    }
  }

  expect trusted_count >= shot_count
}

// The map has followed the thermometer meanwhile, so the whole ladder seems to move at once.
fn lose_the_plate(seed: u32, is_foamy: Bool) {
  var rng = random.new(seed)
  var station = station_with_random_target(edit rng, 10_150 + 300 * rng.below(40), range_mm: 30_000)
  height = replace(edit station.site.obstacles[0].height, 0.0)
  drift = 0.1 * rng.float() - 0.05
  for _ in 0..60 {
    station.site.thermometer_error += drift
    station.run(1)
  }

  station.site.obstacles[0].height = height
  if is_foamy { station.site.water_height = 0.0 }
  mapped = station.fixed_near_water()
  for _ in 0..30 { station.expect_water_or_doubt(within_mm: 50) }

  expect station.fixed_near_water().all(fixed => mapped.has(fixed))
}

test "no wrong level is trusted when the plate comes back after the thermometer has drifted" (
  seed: u32,
  is_foamy: Bool,
) {
  lose_the_plate(seed, is_foamy)
}

test "no rung is trusted when the plate comes back, in the scenes that once went wrong" {
  lose_the_plate(each(432, 574_238_542), is_foamy: true)
}

// Open water that's deep enough for the plate's loud bounces to be in front of it, and clear of
// them. Foam and surges give the gauge reasons to watch for new echoes, and the plate is hidden
// before, during or after each, sometimes for long enough to be forgotten.
test "whenever the plate and open water both echo, the target is heard and the level is trusted" (
  seed: u32,
) {
  var rng = random.new(seed)
  target_mm = rng.between(2000, 6000)
  middle_mm = 185_000 - target_mm * 9 / 2
  var station = Station.with_target(middle_mm, target_mm, seed)
  plate_height = 33.0 + 367.0 * rng.float()
  (station.site.obstacles[0].height, station.site.bounce) = (plate_height, 0.4 * rng.float())
  drift = 0.02 * rng.float() - 0.01
  station.run(rng.between(3, 20))

  var hidden_count = 0
  for _ in 0..6 {
    (is_foamy, hidden_from) = (rng.chance(0.5), rng.below(12))
    if rng.chance(0.5) { station.site.water_mm = middle_mm + rng.between(-400, 400) }
    water_height = 100.0 + 200.0 * rng.float()
    for shot in 0..16 {
      if shot == hidden_from {
        hidden_count += rng.between(1, if rng.chance(0.2) { 50 } else { 4 })
      }

      station.site.obstacles[0].height = if hidden_count > 0 { 0.0 } else { plate_height }
      station.site.water_height = if is_foamy and shot < 3 { 0.0 } else { water_height }
      station.site.thermometer_error += drift

      // A surge needs three shots of the water.
      if hidden_count > 0 or shot < if is_foamy { 5 } else { 2 } {
        station.run(1)
      } else {
        expect station.grade_of_water(within_mm: 11) != :poor and station.has_heard_target()
      }

      hidden_count = max(hidden_count - 1, 0)
    }
  }
}

test "water that's heard rising in front of a stray is never taken for the plate" (seed: u32) {
  var rng = random.new(seed)
  var station = Station.with_target(181_000 - rng.between(200, 1200), seed: seed)
  station.site.obstacles[0].height = 33.0 + 367.0 * rng.float()
  station.site.bounce = 0.4 * rng.float()
  station.run(20)
  station.site.strays = [Obstacle { level_mm: rng.between(150_000, 175_000), height: 150.0 }]
  station.flood_plate_with_stray(step_mm: rng.between(5, 30))
}
