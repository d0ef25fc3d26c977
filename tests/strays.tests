// Lasting echoes from behind the water, which take the track from it.

import echogauge { Config }
import random
import ../simulator { Obstacle }
import ./station { Station }

// Takes away the strays, and expects the water back within a jump's three shots.
fn Station.expect_recovery(edit self, pause: Duration) {
  @site.strays = []
  @run(2, pause)
  @expect_water(within_mm: 3, pause)
  expect @gauge.fixed_echoes() == []
}

test "water that a stray has taken the track from isn't learned, and is found again" {
  var station = Station.new(170_000, setup: Config { elevation_mm: 185_000 })
  station.run(6)

  station.site.strays = [Obstacle { level_mm: 168_000, height: 100.0 }]
  for _ in 0..each(6, 300) { station.expect_water_or_doubt(within_mm: 20) }
  station.expect_recovery(1m)
}

test "water is found again after a stray that was within reach, and needed no jump" {
  (depth_mm, pause) = each((95, 1m), (125, 1m), (1900, 1h))
  var station = Station.new(172_000)
  station.settle()
  station.site.strays = [Obstacle { level_mm: 172_000 - depth_mm, height: 100.0 }]
  for _ in 0..20 { station.expect_water_or_doubt(within_mm: 20, pause) }
  station.expect_recovery(pause)
}

test "water is found again after a stray that came in foam" {
  var station = Station.new(172_000)
  station.settle()
  station.site.strays = [Obstacle { level_mm: 170_000, height: 100.0 }]
  station.site.water_height = 0.0
  pause = each(1m, 1h)
  station.run(10, pause)

  station.site.water_height = 200.0
  for _ in 0..20 { station.expect_water_or_doubt(within_mm: 20, pause) }
  station.expect_recovery(pause)
}

test "water that rises or falls is found again after a stray that stays or goes with it" {
  (step_mm, stray_step_mm) = each((4, 0), (4, 4), (-4, 0), (-4, -4))
  var station = Station.new(172_000)
  station.settle()
  for shot in 0..150 {
    station.site.water_mm += step_mm
    station.site.strays = [Obstacle { level_mm: 170_500 + shot * stray_step_mm, height: 100.0 }]
    station.expect_water_or_doubt(within_mm: 20)
  }

  station.expect_recovery(1m)
}

// Still water at 172 m, whose track a stray a meter behind it has taken.
fn station_on_stray() -> Station {
  var station = Station.new(172_000)
  station.settle()
  station.site.strays = [Obstacle { level_mm: 171_000, height: 100.0 }]
  for _ in 0..5 { station.expect_water_or_doubt(within_mm: 20) }
  station
}

test "water that rises a long way between two shots is found again after a stray" {
  var station = station_on_stray()
  station.site.water_mm += 300
  for _ in 0..10 { station.expect_water_or_doubt(within_mm: 20, pause: 1h) }
  station.expect_recovery(1h)
}

test "water that falls quickly, and takes its stray along, is found again" {
  var station = station_on_stray()
  for shot in 0..15 {
    if shot < 6 { station.move_both(-100) }
    station.expect_water_or_doubt(within_mm: 20, pause: 5m)
  }

  station.expect_recovery(5m)
}

test "water that takes its stray past a ladder isn't learned, and the stray isn't trusted" {
  var station = station_on_stray()
  station.site.add_ladder(171_850, 10, 200.0)
  for _ in 0..100 {
    station.move_both(-6)
    station.expect_water_or_doubt(within_mm: 20)
  }

  expect station.gauge.fixed_echoes().all(fixed => (fixed.distance_mm - 8600).abs() > 50)
}

test "water is found again after a stray that came just behind it in foam" {
  var station = Station.new(172_000)
  station.settle()
  station.site.strays = [Obstacle { level_mm: 171_880, height: 100.0 }]
  station.site.water_height = 0.0
  _ = station.shoot(1m)

  station.site.water_height = 200.0
  for _ in 0..10 { station.expect_water_or_doubt(within_mm: 20) }
  station.expect_recovery(1m)
}

test "water that falls in steps of a third of its stray's depth, or over it, is found again" {
  (depth_mm, step_mm, pause) = each((200, 300, 1h), (100, 36, 5m))
  var station = Station.new(172_000)
  station.settle()
  station.site.strays = [Obstacle { level_mm: 172_000 - depth_mm, height: 100.0 }]
  for shot in 0..20 {
    if 4 <= shot < 10 { station.move_both(-step_mm) }
    station.expect_water_or_doubt(within_mm: 20, pause)
  }

  station.expect_recovery(pause)
}

test "water is found again after a stray that came as it stopped rising or falling" {
  (step_mm, depth_mm, height) = each((30, 105, 100.0), (30, 105, 200.0), (-200, 1000, 100.0))
  var station = Station.new(172_000)
  station.settle()
  for shot in 0..5 {
    station.site.water_mm += step_mm
    if shot == 4 {
      station.site.strays = [Obstacle { level_mm: station.site.water_mm - depth_mm, height }]
    }

    station.expect_water_or_doubt(within_mm: 20, pause: 1h)
  }

  for _ in 0..10 { station.expect_water_or_doubt(within_mm: 20, pause: 1h) }
  station.expect_recovery(1h)
}

test "the water is never learned, however its strays come and go" (seed: u32, is_hourly: Bool) {
  var rng = random.new(seed)
  var station = Station.new(172_000, seed)
  station.settle()
  pause = if is_hourly { 1h } else { 1m }
  wave_mm = rng.below(40)
  levels = List.filled_by(3, n => 171_700 - 1000 * n - rng.below(700))
  var is_present = [false; 3]
  for _ in 0..100 {
    if rng.below(4) == 0 {
      which = rng.below(3)
      is_present[which] = not is_present[which]
    }

    station.site.water_mm = 172_000 + rng.between(-wave_mm, wave_mm)
    station.site.strays = []
    for n, level_mm in levels {
      if is_present[n] {
        station.site.strays.push(Obstacle { level_mm, height: 100.0 })
      }
    }

    station.expect_water_or_doubt(within_mm: 20, pause)
  }

  station.expect_recovery(pause)
}

test "the water is never learned, however it moves, with its stray or without" (
  seed: u32,
  is_stray_fixed: Bool,
) {
  var rng = random.new(seed)
  var station = Station.new(173_000, seed)
  station.settle()
  station.site.strays = [Obstacle { level_mm: 171_900 - rng.below(500), height: 100.0 }]
  most_mm = 1 + rng.below(400)
  for _ in 0..60 {
    step_mm = (station.site.water_mm + rng.between(-most_mm, most_mm)).clamp(172_200, 173_800)
      - station.site.water_mm
    if is_stray_fixed { station.site.water_mm += step_mm } else { station.move_both(step_mm) }
    for _ in 0..1 + rng.below(4) { station.expect_water_or_doubt(within_mm: 20, pause: 1h) }
  }

  station.expect_recovery(1h)
}

fn take_stray_past_ladder(seed: u32, is_rising: Bool) {
  var rng = random.new(seed)
  var station = Station.new(172_000 + rng.below(3000), seed)
  station.add_random_ladder(edit rng)
  (depth_mm, height) = (200 + rng.below(1500), 70.0 + 100.0 * rng.float())
  step_mm = rng.between(1, 15) * if is_rising { 1 } else { -1 }

  // The stray comes once there's a level. One that's there from the start is tested below.
  station.run(9, pause: 10s)
  while station.shoot(10s) is not :fresh(_) { station.site.water_mm += step_mm }

  station.site.strays = [Obstacle { level_mm: station.site.water_mm - depth_mm, height }]
  for _ in 0..100 {
    station.move_both(step_mm)
    mapped = station.fixed_near_water()
    _ = station.shoot(30s)
    expect station.fixed_near_water() == mapped
  }
}

test "the water is never learned as it takes a stray past any ladder" (seed: u32, is_rising: Bool) {
  take_stray_past_ladder(seed, is_rising)
}

test "the water isn't learned as it takes a stray past the ladders that once went wrong" {
  take_stray_past_ladder(each(1104, 1630, 3_646_228_813), is_rising: true)
}

test "a rung that the track has left is learned once the water has moved without it" {
  var station = Station.new(171_000)
  station.site.obstacles = [Obstacle { level_mm: 172_000, height: 200.0 }]
  station.site.water_height = 0.0
  station.run(10, pause: 10s)

  station.site.water_height = 200.0
  station.settle()
  for _ in 0..14 {
    station.site.water_mm += 10
    expect station.shoot(1m) is :fresh(fresh) and fresh.grade == :poor
    expect station.gauge.fixed_echoes() == []
  }

  station.site.water_mm += 20
  for _ in 0..3 {
    expect station.shoot(1m) is :fresh(fresh) and fresh.grade == :good
  }

  expect station.gauge.fixed_echoes().size == 1
}

test "water that moves a long way between shots isn't taken for a string of strays" {
  var station = Station.new(175_150)
  station.site.add_ladder(175_000, 20, 40.0)
  station.settle()
  step_mm = each(100, 300)
  for shot in 0..3000 / step_mm {
    station.site.water_mm -= step_mm
    expect station.shoot(1h) is :fresh(fresh) and (fresh.grade != :poor or shot < 3)
  }

  expect station.gauge.fixed_echoes().size >= 7
}

test "a faint stray isn't trusted while the water is hidden in a rung" {
  var station = Station.new(172_000)
  station.site.obstacles = [Obstacle { level_mm: 172_400, height: 600.0 }]
  station.site.strays = [Obstacle { level_mm: 171_000, height: 25.0 }]
  station.settle()
  for _ in 0..120 {
    station.site.water_mm += 5
    station.expect_water_or_doubt(within_mm: 20)
  }
}

test "a faint stray is never trusted, however long foam lasts" (seed: u32, is_hourly: Bool) {
  var rng = random.new(seed)
  var station = Station.new(172_000, seed)
  station.site.strays = [
    Obstacle { level_mm: 171_900 - rng.below(1500), height: 8.0 + 30.0 * rng.float() },
  ]

  station.settle()
  step_mm = rng.between(-15, 15)
  foam_shots = 1 + rng.below(40)
  pause = if is_hourly { 1h } else { 1m }
  for shot in 0..60 {
    station.site.water_mm += step_mm
    station.site.strays[0].level_mm += step_mm
    station.site.water_height = if 5 <= shot < 5 + foam_shots { 0.0 } else { 200.0 }
    station.expect_water_or_doubt(within_mm: 20, pause)
  }

  station.expect_water(within_mm: 3, pause)
}

// This is a limit that README.md warns of. It sounds just like water that's behind a rung.
test "a stray from the first start leaves the readings stale until the water moves" {
  var station = Station.new(172_000)
  station.site.strays = [Obstacle { level_mm: 170_000, height: 100.0 }]
  station.run(10, pause: 10s)

  station.site.strays = []
  for _ in 0..10 { expect station.shoot(10s) is :stale(_) }
  station.site.water_mm += 100
  station.settle()
}

// The stray is 9 dB fainter than the water.
fn station_with_new_stray(seed: Int, setup: Config) -> Station {
  var station = Station.new(155_000, seed, setup)
  station.run(20)
  station.site.strays = [Obstacle { level_mm: 153_000, height: 70.0 }]
  station
}

test "a stray that's fainter than the configured loss allows leaves the water its track" {
  var station =
    station_with_new_stray(each(0..10), Config { elevation_mm: 185_000, stray_loss_db: 6 })
  for _ in 0..20 { expect station.grade_of_water(within_mm: 11) == :poor }

  station.site.strays = []
  for _ in 0..40 { expect station.grade_of_water(within_mm: 11) == :good }
  expect station.gauge.fixed_echoes() == []
}

test "a stray that's within the default loss takes the track, and leaves a wait when it goes" {
  var station = station_with_new_stray(each(0..10), Config { elevation_mm: 185_000 })
  for _ in 0..2 { expect station.grade_of_water(within_mm: 11) == :poor }
  for _ in 0..18 { expect station.grade_at(153_000, within_mm: 11) == :poor }

  station.site.strays = []
  for _ in 0..2 {
    expect station.stale_at(153_000, within_mm: 11).reason == :unconfirmed
  }

  for _ in 0..30 { expect station.grade_of_water(within_mm: 11) == :poor }
  for _ in 0..8 { expect station.grade_of_water(within_mm: 11) == :good }
  expect station.gauge.fixed_echoes() == []
}
