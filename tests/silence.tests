// Doubts that come from an echo behind the level, and what happens when that echo goes unheard.

import random
import ../simulator { Obstacle }
import ./station { Station }

fn station_under_beam(water_mm: Int, seed: Int) -> Station {
  var station = Station.reservoir(water_mm, seed)
  station.site.obstacles = [Obstacle { level_mm: 178_000, height: 2000.0 }]
  station
}

test "a beam that was taken on a first start isn't trusted in foam" {
  var station = station_under_beam(155_000, each(0..10))
  for _ in 0..20 { station.expect_untrusted() }
  station.site.water_height = 0.0
  for _ in 0..300 { station.expect_untrusted() }
}

test "a beam that was taken on a first start isn't trusted as the water crosses its bounce" {
  var station = station_under_beam(170_500, each(0..10))
  for shot in 0..220 {
    if shot >= 20 { station.site.water_mm += 5 }
    station.expect_water_or_doubt(within_mm: 11)
  }
}

test "a bracket that foam uncovered stays poor after one clear shot of the water" {
  var station = Station.reservoir(170_100, each(0..10))
  station.site.obstacles = [Obstacle { level_mm: 170_000, height: 100.0 }]
  station.run(20)
  station.site.water_height = 0.0
  for _ in 0..120 {
    station.site.water_mm -= 15
    station.run(1)
  }

  station.site.water_height = 200.0
  station.run(1)
  station.site.water_height = 0.0
  for _ in 0..20 { station.expect_untrusted() }
}

test "open water is trusted again after a faint stray" {
  var station = Station.reservoir(155_000, each(0..10))
  station.run(20)
  station.site.strays = [Obstacle { level_mm: 153_000, height: 5.0 }]
  station.run(10)
  station.site.strays = []
  station.run(34)
  for _ in 0..20 { expect station.grade_of_water(within_mm: 11) != :poor }
}

// The water passes for the stray of a loud beam, or for the bounce of a higher one.
test "no beam that's poor from the start is trusted, however the water comes and goes" (
  seed: u32,
  is_on_bounce: Bool,
  is_hourly: Bool,
) {
  var rng = random.new(seed)
  var station = Station.new(170_000, seed)
  height = if is_on_bounce { 300.0 } else { 1000.0 + 2000.0 * rng.float() }
  station.site.obstacles = [Obstacle { level_mm: 170_000 + rng.between(120, 4500), height }]
  if is_on_bounce {
    station.site.obstacles.push(Obstacle { level_mm: 175_000, height: 700.0 })
  }

  station.site.bounce = 0.05

  pause = if is_hourly { 1h } else { 1m }
  for _ in 0..rng.between(3, 20) { station.expect_untrusted(pause) }
  for _ in 0..4 {
    station.site.water_height = if rng.chance(0.7) { 0.0 } else { 200.0 * rng.float() }
    station.site.fault = if rng.chance(0.2) { :misfire } else { none }
    for _ in 0..rng.between(1, 40) { station.expect_untrusted(pause) }
  }
}

// This is a limit that README.md warns of. It sounds just like a beam with the water behind it.
test "water that had a faint stray from the first start is poor until it has moved" {
  var station = Station.new(172_000)
  station.site.strays = [Obstacle { level_mm: 170_500, height: 25.0 }]
  station.run(10)
  station.site.strays = []
  for _ in 0..50 { expect station.grade_of_water(within_mm: 20) == :poor }

  station.site.water_mm += 160
  expect station.grade_of_water(within_mm: 20, pause: 10m) == :good
}
