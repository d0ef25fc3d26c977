// The wait that a stray or waves start, and how calm water ends it.

import echogauge { FixedEcho, Gauge }
import random
import ../simulator { Obstacle }
import ./station { Station, config }

// Expects the water's level for all of `shot_count` shots, poor for the first 30 and then good.
fn Station.expect_wait(edit self, shot_count: Size) {
  for shot in 0..shot_count {
    expect @grade_of_water(within_mm: 20) == if shot < 30 { :poor } else { :good }
  }
}

fn Station.expect_learning(edit self) {
  @site.obstacles.push(Obstacle { level_mm: 175_000, height: 60.0 })
  @run(5)
  expect @knows(175_000)
}

test "still water is good again 30 levels after a stray that took the track" {
  var station = Station.reservoir()
  station.run(20)
  station.site.strays = [Obstacle { level_mm: 168_000, height: 100.0 }]
  station.run(10)

  station.site.strays = []
  for _ in 0..2 { expect station.shoot(1m) is :stale(_) }
  station.expect_wait(598)
  station.expect_learning()
}

test "still water is good again 30 levels after one shot of a faint stray just behind it" {
  var station = Station.reservoir()
  station.run(20)
  station.site.strays = [Obstacle { level_mm: 169_850, height: 40.0 }]
  station.run(1)

  station.site.strays = []
  station.expect_wait(600)
}

test "still water is good again after an hour of waves under a rung" {
  var station = Station.reservoir()
  station.site.add_ladder(170_100 + 29 * 300, 30, 60.0)
  station.run(20)
  first_wave_mm = each(-45, 45)
  for shot in 0..60 {
    station.site.water_mm = 170_000 + if shot % 2 == 0 { first_wave_mm } else { -first_wave_mm }
    station.run(1)
  }

  station.site.water_mm = 170_000
  station.run(34)
  for _ in 34..600 { expect station.grade_of_water(within_mm: 20) == :good }
}

test "a stray that stays is never trusted, in foam or out of it" {
  var station = Station.reservoir()
  station.run(20)
  station.site.strays = [Obstacle { level_mm: 168_000, height: 100.0 }]
  for (shot_count, water_height) in [(300, 200.0), (100, 0.0), (100, 200.0)] {
    station.site.water_height = water_height
    for _ in 0..shot_count { station.expect_untrusted() }
  }

  expect station.gauge.fixed_echoes() == []
}

// Still water at 172 m that's trusted. It may have fallen there, which leaves doubts of its own.
fn trusted_station(seed: u32, has_fallen: Bool, obstacles: List<Obstacle> = []) -> Station {
  var station = Station.new(if has_fallen { 173_000 } else { 172_000 }, seed)
  station.site.obstacles = obstacles
  station.run(10)
  station.site.water_mm = 172_000
  station.run(5)
  station
}

// Adds a stray, half the time a near one. If it comes in foam, that clears while it's there.
fn Station.add_stray(edit self, edit rng: random.Rng, height: F64, is_in_foam: Bool) {
  depth_mm = 85 + rng.below(if rng.below(2) == 0 { 150 } else { 3000 })
  @site.strays = [Obstacle { level_mm: @site.water_mm - depth_mm, height }]
  if is_in_foam {
    @site.water_height = 0.0
    @run(1 + rng.below(40))
    @site.water_height = 200.0
  }
}

test "calm water ends the wait after any stray" (seed: u32, has_fallen: Bool, is_in_foam: Bool) {
  var rng = random.new(seed)
  var station = trusted_station(seed, has_fallen)
  station.add_stray(edit rng, 20.0 + 230.0 * rng.float(), is_in_foam)
  station.run(1 + rng.below(40))

  station.site.strays = []
  station.site.water_mm += rng.between(-30, 70)
  station.run(32)
  for _ in 0..5 { expect station.grade_of_water(within_mm: 20) == :good }
  if not has_fallen { station.expect_learning() }
}

test "calm water ends the wait after any waves or foam under a rung" (seed: u32, is_foam: Bool) {
  var rng = random.new(seed)
  rung = Obstacle { level_mm: 172_000 + rng.between(85, 145), height: 30.0 + 500.0 * rng.float() }
  var station = trusted_station(seed, has_fallen: false, [rung])
  expect station.grade_of_water(within_mm: 20) != :poor

  wave_mm = if is_foam { 0 } else { rng.between(20, 48) }
  station.site.water_height = if is_foam { 0.0 } else { 200.0 }
  for shot in 0..2 + rng.below(25) {
    station.site.water_mm = 172_000 + if shot % 2 == 0 { wave_mm } else { -wave_mm }
    station.run(1)
  }

  station.site.water_height = 200.0
  station.run(1)
  station.site.water_mm = 172_000 - rng.below(45)
  station.run(32)
  for _ in 0..5 { expect station.grade_of_water(within_mm: 20) != :poor }
}

test "waiting never makes a stray's level trusted" (seed: u32, has_fallen: Bool, is_in_foam: Bool) {
  var rng = random.new(seed)
  var station = trusted_station(seed, has_fallen)
  station.add_stray(edit rng, 150.0 + 100.0 * rng.float(), is_in_foam)
  for _ in 0..3 { station.expect_water_or_doubt(within_mm: 20) }

  // The stray sounds like the water, and may creep up to where that was trusted. It stays short of
  // the 150 mm that would end the wait by moving.
  for _ in 0..4 {
    station.site.water_height = if rng.below(2) == 0 { 0.0 } else { 200.0 }
    station.move_both(rng.between(-10, 35))
    for _ in 0..1 + rng.below(50) { station.expect_water_or_doubt(within_mm: 20) }
  }

  expect station.gauge.fixed_echoes() == []
}

// The water's 20th level since a stray has just been taken.
fn waiting_station() -> Station {
  var station = trusted_station(0, has_fallen: false)
  station.site.strays = [Obstacle { level_mm: 171_000, height: 100.0 }]
  station.run(5)
  station.site.strays = []
  station.run(22)
  station
}

type Upset = fault | foam | louder | fainter | higher | lower | stray | faint_stray

test "any reading but the calm water's starts the count of calm levels again" {
  var station = waiting_station()
  calm = copy station.site
  match each(Upset.all) {
    :fault => station.site.fault = :misfire
    :foam => station.site.water_height = 0.0
    :louder => station.site.water_height = 350.0
    :fainter => station.site.water_height = 115.0
    :higher => station.site.water_mm += 90
    :lower => station.site.water_mm -= 90
    :stray => station.site.strays = [Obstacle { level_mm: 171_000, height: 100.0 }]
    :faint_stray => station.site.strays = [Obstacle { level_mm: 171_000, height: 20.0 }]
  }

  station.run(1)
  station.site = calm
  station.expect_wait(35)
}

test "water that rests 90 mm from where it was last trusted stays poor until it has moved" {
  var station = waiting_station()
  station.site.water_mm += 90
  for _ in 0..100 { expect station.grade_of_water(within_mm: 20) == :poor }
  station.site.water_mm += 90
  expect station.grade_of_water(within_mm: 20) == :good
}

test "a far bounce that comes and goes doesn't start the count of calm levels again" {
  var station = waiting_station()
  for shot in 0..10 {
    station.site.obstacles = if shot == 5 {
      [Obstacle { level_mm: 175_000, height: 350.0 }]
    } else {
      []
    }

    station.run(1)
  }

  expect station.grade_of_water(within_mm: 20) == :good
}

test "an obstacle that comes during a wait doesn't lengthen it, and is learned after it" {
  var station = waiting_station()
  station.site.obstacles = [Obstacle { level_mm: 172_500, height: each(60.0, 300.0) }]
  station.run(10)
  for _ in 0..5 { expect station.grade_of_water(within_mm: 20) == :good }
  expect station.knows(172_500)
}

test "calm water doesn't undo a landing on a known obstacle" {
  var station = Station.new(171_900)
  station.gauge = Gauge.new(config, [FixedEcho { distance_mm: 8000, strength_db: 70 }])
  station.settle()
  station.site.water_mm = 172_000
  expect station.grade_of_water(within_mm: 20) == :fair

  station.site.strays = [Obstacle { level_mm: 171_000, height: 100.0 }]
  station.run(5)
  station.site.strays = []
  for _ in 0..100 { station.expect_untrusted() }
}

test "a rung that sounds like the water stays poor in long foam, if it's over 80 mm away" {
  var station =
    trusted_station(0, has_fallen: false, [Obstacle { level_mm: 172_090, height: 200.0 }])
  station.site.water_height = 0.0
  for _ in 0..100 { station.expect_untrusted() }
}
