// Scenes in which the gauge is known to be wrong or needlessly doubtful. README.md warns of each,
// so if one of these tests fails because the gauge has got better, change README.md too.

import echogauge { Config, FixedEcho, Gauge, Grade, Loss }
import ../simulator { Obstacle }
import ./station { Station }

// Expects two stale readings of the old level, and then the new one, as fair and then as good.
fn Station.expect_trusted_jump(edit self, from_mm: Int, to_mm: Int, good_count: Size) {
  for _ in 0..2 {
    expect @stale_at(from_mm, within_mm: 11).reason == :unconfirmed
  }

  expect @grade_at(to_mm, within_mm: 11) == :fair
  for _ in 0..good_count { expect @grade_at(to_mm, within_mm: 11) == :good }
}

test "a plate that's been knocked is believed, and the reported error gives it away" {
  var station = Station.with_target(seed: each(0..10))
  station.run(20)
  station.site.obstacles[0].level_mm = 180_960
  for _ in 0..2 {
    expect station.stale_at(155_000, within_mm: 11).reason == :unconfirmed_correction
  }

  station.expect_trusted_jump(from_mm: 155_000, to_mm: 155_297, good_count: 55)
  station.expect_error(58)
}

test "a bird in foam is a trusted level, and stale readings repeat it until the foam clears" {
  var station = Station.reservoir(155_000, each(0..10))
  station.run(20)
  station.site.water_height = 0.0
  station.run(10)
  station.site.obstacles = [Obstacle { level_mm: 180_000, height: 100.0 }]
  station.expect_trusted_jump(from_mm: 155_000, to_mm: 180_000, good_count: 2)

  station.site.obstacles = []
  for _ in 0..10 {
    expect station.stale_at(180_000, within_mm: 11).reason == :no_echo
  }

  station.site.water_height = 200.0
  station.expect_trusted_jump(from_mm: 180_000, to_mm: 155_000, good_count: 97)
}

// The water has just fallen by 300 mm, far under a bracket.
fn station_fallen_under_bracket(seed: Int, surveyed: [FixedEcho]) -> Station {
  var station = Station.reservoir(155_000, seed)
  station.gauge = Gauge.new(station.gauge.config, surveyed)
  station.site.obstacles = [Obstacle { level_mm: 178_000, height: 100.0 }]
  station.run(300)
  station.site.water_mm -= 300
  station
}

test "still water stays poor after a sudden fall, under a bracket that was surveyed" {
  var station = station_fallen_under_bracket(each(0..10), [FixedEcho { distance_mm: 7000 }])
  for _ in 0..2 {
    expect station.stale_at(155_000, within_mm: 11).reason == :unconfirmed
  }

  for _ in 0..298 { expect station.grade_of_water(within_mm: 11) == :poor }
}

test "still water is trusted after a sudden fall, under a bracket that was learned" {
  var station = station_fallen_under_bracket(each(0..10), surveyed: [])
  station.expect_trusted_jump(from_mm: 155_000, to_mm: 154_700, good_count: 297)
}

test "the faintest stray keeps still water poor for as long as it's heard" {
  var station = Station.reservoir(155_000, each(0..10))
  station.run(20)
  station.site.strays = [Obstacle { level_mm: 153_000, height: 5.0 }]
  for _ in 0..300 { expect station.grade_of_water(within_mm: 11) == :poor }
}

test "still water stays poor after a fall in rain, under a learned bracket, until it has moved" {
  var station = station_fallen_under_bracket(seed: 0, surveyed: [])
  station.site.clarity = 0.5
  station.run(10)
  station.site.clarity = 1.0
  for _ in 0..100 { expect station.grade_of_water(within_mm: 11) == :poor }

  for rise_mm in 20..=160 by 20 {
    station.site.water_mm += 20
    expect station.grade_of_water(within_mm: 11) == if rise_mm <= 150 { :poor } else { :good }
  }
}

test "a bracket at about half the target's distance spoils good levels, or hides the target" {
  (bracket_mm, level_mm, expected) =
    each((183_010, 154_965, Grade.good), (183_020, 154_848, :fair), (183_130, 155_000, :good))
  var station = Station.with_target()
  station.site.obstacles.push(Obstacle { level_mm: bracket_mm, height: 100.0 })
  if expected == :fair { station.site.thermometer_error = 3.0 }
  station.run(20)
  for _ in 0..100 { expect station.grade_at(level_mm, within_mm: 5) == expected }
}

// The most that any good or fair level of 300 is out by.
fn worst_error_in_noise(take station: Station) -> Int {
  station.run(20)
  station.site.noise = 15.0
  var worst_mm = 0
  for _ in 0..300 {
    if station.shoot(1m) is :fresh(fresh) and fresh.grade != :poor {
      worst_mm = max(worst_mm, (fresh.level_mm - station.site.water_mm).abs())
    }
  }

  worst_mm
}

test "noise costs trusted levels 31 mm with a target, and 2 mm without one" {
  expect worst_error_in_noise(Station.with_target()) == 31
  expect worst_error_in_noise(Station.low_water()) == 2
}

test "a faint stray is good after foam that came by degrees, and gets the water learned" {
  var station = Station.low_water()
  station.run(20)
  for _ in 0..8 {
    station.site.water_height /= 2.0
    station.run(1)
  }

  station.site.water_height = 0.0
  for _ in 0..60 {
    station.site.water_mm += 15
    station.run(1)
  }

  station.site.strays = [Obstacle { level_mm: 155_650, height: 20.0 }]
  station.run(10)
  for n in reverse 0..=60 {
    station.site.water_height = 200.0 * F64(0.9).powi(n)
    station.run(1)
  }

  for _ in 0..60 { expect station.grade_at(155_650, within_mm: 11) == :good }
  expect station.knows(155_900)
}

test "a request on a bracket's third shot doesn't make it last, so it's trusted in foam" {
  var station = Station.low_water()
  station.run(20)
  station.site.obstacles = [Obstacle { level_mm: 176_000, height: 100.0 }]
  station.run(3)
  station.expect_learned(10_000, [])

  station.site.obstacles[0].height = 0.0
  station.run(1)
  (station.site.obstacles[0].height, station.site.water_height) = (100.0, 0.0)
  station.expect_trusted_jump(from_mm: 155_000, to_mm: 176_000, good_count: 7)
}

// Brings foam, and expects an obstacle to be confirmed as a poor level.
fn Station.expect_poor_in_foam(edit self, obstacle_mm: Int) {
  @site.water_height = 0.0
  @run(2)
  for _ in 0..10 { expect @grade_at(obstacle_mm, within_mm: 11) == :poor }
}

test "a request misses a new bracket where the map has an old one's bounce" {
  var station = Station.low_water()
  station.site.obstacles = [Obstacle { level_mm: 180_500, height: 60.0 }]
  station.run(300)
  station.site.obstacles.push(Obstacle { level_mm: 176_000, height: 100.0 })
  station.run(1)
  station.expect_learned(10_000, [])
  station.expect_poor_in_foam(176_000)
}

test "a beam that's learned on request before the first correction has to be asked for again" {
  var station = Station.with_target()
  station.site.obstacles.push(Obstacle { level_mm: 181_400, height: 2000.0 })
  (station.site.thermometer_error, station.site.water_height) = (8.0, 0.0)
  station.run(1)
  _ = station.gauge.learn_obstacles(5000)
  station.site.water_height = 200.0
  station.run(3)

  var unasked = copy station
  unasked.expect_poor_in_foam(181_400)

  _ = station.gauge.learn_obstacles(5000)
  station.site.water_height = 0.0
  for _ in 0..10 {
    expect station.stale_at(155_000, within_mm: 11).reason == :no_echo
  }
}

test "noise makes the map forget a faint bracket that's still there, even a surveyed one" {
  var station = Station.low_water()
  if each(false, true) {
    station.gauge = Gauge.new(station.gauge.config, [FixedEcho { distance_mm: 9000 }])
  }

  station.site.obstacles = [Obstacle { level_mm: 176_000, height: 20.0 }]
  station.run(20)
  noise = replace(edit station.site.noise, 8.0)
  station.run(300)
  expect station.gauge.fixed_echoes() == []

  station.site.noise = noise
  station.expect_poor_in_foam(176_000)
}

// The mounting loses 6 dB, but flicker can make that over 2 dB less.
fn station_with_loud_bounce(bounce_loss_db: Loss) -> Station {
  var station = Station.new(170_000, setup: Config { elevation_mm: 185_000, bounce_loss_db })
  (station.site.bounce, station.site.flicker) = (0.5, 0.15)
  station
}

test "a double bounce is a good level if bounce_loss_db has no margin for flicker" {
  var station = station_with_loud_bounce(bounce_loss_db: 6)
  var good_count = 0
  for _ in 0..300 {
    if station.shoot(1m) is :fresh(fresh) and fresh.grade == :good {
      expect (fresh.level_mm - 155_000).abs() <= 11
      good_count += 1
    }
  }

  expect good_count > 0 and station.knows(170_000)
}

test "a margin of 3 dB in bounce_loss_db keeps a flickering bounce from being the level" {
  var station = station_with_loud_bounce(bounce_loss_db: 3)
  station.run(3)
  for _ in 0..300 { expect station.grade_of_water(within_mm: 11) == :good }
}
