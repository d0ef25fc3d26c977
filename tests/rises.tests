// Strays that take the track without a plain fall, because the water moves as they come.

import random
import ../simulator { Obstacle }
import ./station { Station }

// Takes a shot, and expects it neither to trust a stray nor to learn anything.
fn Station.expect_unfooled(edit self, pause: Duration) {
  @expect_water_or_doubt(within_mm: 11, pause)
  expect @gauge.fixed_echoes() == []
}

// The water rises as a stray comes. Returns two shots after that has gone.
fn station_after_stray(
  water_mm: Int,
  stray_mm: Int,
  shot_count: Size,
  pause: Duration,
  seed: Int,
) -> Station {
  var station = Station.reservoir(155_000, seed)
  for _ in 0..20 { station.expect_unfooled(pause) }

  station.site.water_mm = water_mm
  station.site.strays = [Obstacle { level_mm: stray_mm, height: 150.0 }]
  for _ in 0..shot_count { station.expect_unfooled(pause) }

  station.site.strays = []
  for _ in 0..2 { station.expect_unfooled(pause) }
  station
}

test "water that rises as a stray comes just behind it isn't learned, and is trusted again" {
  var station = station_after_stray(155_050, 154_930, 10, 1m, each(0..10))
  for shot in 3..=60 {
    expect station.grade_of_water(within_mm: 11) != :poor or shot < 35
    expect station.gauge.fixed_echoes() == []
  }
}

test "water isn't learned when it rises a meter in an hour, as a stray takes its old place" {
  var station = station_after_stray(156_000, 155_000, 6, 1h, each(0..10))
  for _ in 3..=24 {
    station.expect_water(within_mm: 11, pause: 1h)
    expect station.gauge.fixed_echoes() == []
  }
}

// How far behind the water a stray may come. The nearest run together with it.
table Depth | least_mm: Int | most_mm: Int {
  mixed     | 20            | 100
  near      | 100           | 250
  far       | 250           | 2000
}

test "water that keeps to the rate isn't learned, however it moves as a stray comes" (
  seed: u32,
  depth: Depth,
  is_hourly: Bool,
) {
  var rng = random.new(seed)
  var station = Station.reservoir(160_000, seed)
  (pause, most_mm, moving_count) = if is_hourly {
    (1h, rng.between(100, 1000), 10)
  } else {
    (1m, 30, 40)
  }

  station.run(10)
  before_mm = rng.between(-most_mm, most_mm) / 2
  for _ in 0..rng.below(8) {
    station.site.water_mm += before_mm
    station.expect_unfooled(pause)
  }

  station.site.water_mm += rng.between(-most_mm - 60, most_mm + 60)
  level_mm = station.site.water_mm - rng.between(depth.least_mm, depth.most_mm)
  height = 55.0 + 170.0 * rng.float()
  station.site.strays = [Obstacle { level_mm, height }]

  // These two sound just like water that has uncovered a rung, as README.md says.
  may_be_trusted = depth == :mixed or (before_mm < -75 and height > 140.0)
  after_mm = if rng.chance(0.5) { 0 } else { rng.between(-most_mm, most_mm) / 3 }
  is_stray_fixed = after_mm > 0 and rng.chance(0.5)
  for shot in 0..50 {
    if may_be_trusted { _ = station.shoot(pause) } else { station.expect_unfooled(pause) }
    expect station.gauge.fixed_echoes() == []
    if shot >= moving_count { continue }
    if is_stray_fixed { station.site.water_mm += after_mm } else { station.move_both(after_mm) }
  }
}

test "water isn't learned when it rises by degrees from a stray that was mixed with it" {
  var station = Station.reservoir()
  station.run(20)
  station.site.strays = [Obstacle { level_mm: 170_000 - each(30, 45, 70), height: 170.0 }]
  step_mm = each(2, 10, 25)
  for _ in 0..150 {
    station.run(1)
    station.site.water_mm = min(station.site.water_mm + step_mm, 170_200)
    expect station.gauge.fixed_echoes() == []
  }

  station.expect_untrusted()
}

test "water isn't learned when a stray like it comes with the last of many quick falls" {
  var station = Station.reservoir()
  station.run(20)
  for hour in 1..=20 {
    if hour <= 6 { station.site.water_mm -= 200 }
    if hour == 6 {
      station.site.strays = [Obstacle { level_mm: 168_000, height: 200.0 }]
    }

    _ = station.shoot(1h)
    expect station.gauge.fixed_echoes() == []
  }
}
