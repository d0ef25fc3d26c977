// A thermometer that drifts, and so moves every echo, with no target to correct it.

import random
import ../simulator { Obstacle }
import ./station { Station, expect_near_or_doubt }

fn station_under(level_mm: Int, height: F64, seed: Int = 0) -> Station {
  var station = Station.reservoir(155_000, seed)
  station.site.obstacles = [Obstacle { level_mm, height }]
  station.run(300)
  station
}

test "sun during foam doesn't make a known bracket the level" {
  set_time_limit(120s)
  (drift, level_mm) = each((0.025, 154_847), (-0.025, 155_154))
  var station = station_under(170_000, 100.0, each(0..10))
  station.site.water_height = 0.0
  for minute in 1..=120 {
    station.site.thermometer_error += drift
    expect station.stale_at(155_000, within_mm: 11).age == minute * 1m
  }

  station.site.water_height = 200.0
  station.run(2)
  for _ in 0..58 { expect station.grade_at(level_mm, within_mm: 11) != :poor }
}

test "water that comes back from long foam just under a known bracket is trusted" {
  set_time_limit(120s)
  var station = station_under(170_000, 100.0, each(0..10))
  station.site.water_height = 0.0
  station.run(600)

  (station.site.water_mm, station.site.water_height) = (169_500, 200.0)
  station.run(2)
  for _ in 0..20 { expect station.grade_of_water(within_mm: 11) != :poor }
}

test "after a sunny day, the level is the water's and not that of the rung above it" {
  set_time_limit(120s)
  (rung_mm, degrees) = each((155_300, 6.0), (155_150, 3.0))
  var station = station_under(rung_mm, 200.0, each(0..10))
  for minute in 1..=634 {
    station.site.thermometer_error = degrees * F64(min(minute, 600 - minute).clamp(0, 120)) / 120.0
    :fresh(fresh) = station.shoot(1m) else continue
    expect fresh.grade == :poor or fresh.level_mm <= 155_011
  }

  for _ in 0..566 { expect station.grade_of_water(within_mm: 11) != :poor }
}

type Steel = bracket | ladder | wall

// Still water at 155 m, under learned steel whose bounces are out of range.
fn station_under_steel(edit rng: random.Rng, steel: Steel) -> Station {
  var station = Station.reservoir(155_000, rng.below(1000))
  foot_mm = 155_000 + rng.between(160, if rng.chance(0.5) { 450 } else { 5000 })
  (count, height) = (rng.between(2, 14), 30.0 + 300.0 * rng.float())
  match steel {
    :bracket => station.site.add_ladder(foot_mm, 1, height)
    :ladder => station.site.add_ladder(foot_mm + 300 * (count - 1), count, height)
    :wall => station.add_wall(foot_mm, count, rng.between(20, 60), height / 2.0)
  }

  station.run(30)
  station
}

// The error may come from the thermometer, from air that it lags behind, or from both.
table Air | degrees_per_error: F64 {
  steady  | 0.0
  warming | 1.5
  cooling | -1.0
}

fn Station.add_error(edit self, degrees: F64, air: Air = :steady) {
  @site.thermometer_error += degrees
  @site.air_celsius += degrees * air.degrees_per_error
}

// The water's level, by a thermometer with the site's error.
fn Station.apparent_mm(self) -> Int {
  stretch = (1.0 + @site.thermometer_error / (273.15 + @site.air_celsius)).sqrt()
  185_000 - (F64(185_000 - @site.water_mm) * stretch).to_int_clamped(0, 60_000)
}

test "learned steel is never trusted, however the thermometer drifts and foam comes and goes" (
  seed: u32,
  steel: Steel,
  air: Air,
) {
  set_time_limit(120s)
  var rng = random.new(seed)
  var station = station_under_steel(edit rng, steel)
  for goal in [12.0 * rng.float() - 6.0, 12.0 * rng.float() - 6.0, 0.0] {
    station.site.water_height = if rng.chance(0.5) { 0.0 } else { 200.0 }
    drift = (goal - station.site.thermometer_error) / 60.0
    for _ in 0..60 {
      station.add_error(drift, air)
      expect_near_or_doubt(station.shoot(5m), station.apparent_mm(), within_mm: 11)
    }
  }

  // A piece of a wall can be a poor level, as README.md says, which leaves the water in doubt.
  station.site.water_height = 200.0
  station.run(2)
  expect station.grade_of_water(within_mm: 11) != :poor or steel == :wall
}

type Spell = hourly_shots | fault | restart | rain

test "no rung is trusted when the thermometer's error grows between two shots, or in rain" (
  seed: u32,
  is_ladder: Bool,
  spell: Spell,
) {
  var rng = random.new(seed)
  var station = station_under_steel(edit rng, if is_ladder { :ladder } else { :bracket })
  station.site.water_height = 0.0
  if spell == :rain { station.site.clarity = 0.5 }
  if spell == :fault { station.site.fault = :misfire }
  if spell == :restart { station.restart() }

  drift = 2.0 * rng.float() - 1.0
  for hour in 0..12 {
    if hour < 6 { station.add_error(drift) } else { station.site.fault = none }
    if hour < 6 and spell == :restart { continue }

    // Rain can pass off a rung that's near the last level as the water, but only as poor.
    expect station.shoot(1h) is not :fresh(fresh) or (spell == :rain and fresh.grade == :poor)
  }
}

test "a ladder isn't the level while the plate is hidden, or when it comes back" {
  var station = Station.with_target()
  station.site.add_ladder(158_150, 11, 200.0)
  station.run(30)

  (station.site.obstacles[0].height, station.site.water_height) = (0.0, each(0.0, 200.0))
  drift = each(0.05, -0.05, 0.025)
  for _ in 0..120 {
    station.add_error(drift)
    expect station.shoot(1m) is not :fresh(fresh)
      or (fresh.level_mm - station.apparent_mm()).abs() <= 11
  }

  (station.site.obstacles[0].height, station.site.water_height) = (100.0, 0.0)
  for _ in 0..20 { expect station.shoot(1m) is :stale(_) }

  station.site.water_height = 200.0
  for _ in 0..20 { expect station.grade_of_water(within_mm: 11) != :poor }
}

test "an obstacle that's learned in the sun is listed at its true distance, and known at night" {
  var station = station_under(160_000, 100.0)
  for _ in 0..60 {
    station.add_error(0.1)
    station.run(1)
  }

  station.site.obstacles.push(Obstacle { level_mm: 163_000, height: 100.0 })
  station.run(1)
  if each(false, true) { _ = station.gauge.learn_obstacles(23_000) } else { station.run(5) }
  expect station.knows(163_000)

  station.site.water_height = 0.0
  for _ in 0..60 {
    station.add_error(-0.1)
    expect station.shoot(1m) is :stale(_)
  }
}

test "the water isn't taken for the rung when one step of the thermometer puts it there" {
  (rung_mm, degrees) = each((155_300, -6.0), (155_150, -3.0))
  var station = station_under(rung_mm, 200.0)
  station.add_error(degrees)
  _ = station.shoot(6h)
  for _ in 0..10 {
    expect station.grade_at(station.apparent_mm(), within_mm: 11) != :poor
  }
}

test "a rung that rain has made the level isn't trusted when the thermometer moves it" {
  var station = station_under(155_140, 200.0)
  (station.site.water_height, station.site.clarity) = (0.0, 0.5)
  drift = each(0.05, -0.05)
  for _ in 0..120 {
    station.add_error(drift)
    station.expect_untrusted()
  }
}

// This is a limit that README.md warns of. It sounds just like the bracket, in air that's warming.
test "water that jumps onto a lone bracket and creeps up is stale until it's well clear" {
  var station = station_under(155_500, 200.0)
  for level_mm in 155_510..=156_300 by 10 {
    station.site.water_mm = level_mm
    if level_mm < 156_100 { expect station.shoot(1m) is :stale(_) } else { station.run(1) }
  }

  for _ in 0..10 { expect station.grade_of_water(within_mm: 11) != :poor }
}
