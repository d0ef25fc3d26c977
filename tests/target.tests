// Hearing the target, and the levels that its correction gives.

import echogauge { Config, Fresh, Gauge, TargetDistance }
import ../simulator { Obstacle }
import ./station { Station, expect_near_or_doubt }

test "a thermometer that's out is corrected from the first level, and its error is reported" {
  (tenths, water_mm, limit_mm) = each((30, 155_000, 11), (-80, 155_000, 11), (50, 145_050, 13))
  var station = Station.with_target(water_mm)
  station.site.thermometer_error = F64(tenths) / 10.0
  expect station.gauge.correction() is none
  expect station.hears_target()
  station.run(2)
  for _ in 4..=20 {
    expect station.grade_of_water(within_mm: limit_mm) == :good
    station.expect_error(tenths)
  }
}

test "with no target set, the gauge goes by the thermometer" {
  var station = Station.with_target()
  station.gauge = Gauge.new(Config { elevation_mm: 185_000 })
  station.site.thermometer_error = 3.0
  station.run(3)

  // These are the readings from before there were targets. Noise decides the last millimeter.
  for shot in 4..=20 {
    level_mm = if shot is 6 | 11 | 13 | 15 | 20 { 154_847 } else { 154_848 }
    expect station.shoot(1m) == :fresh(Fresh { level_mm, grade: :good })
  }

  expect station.gauge.correction() is none
}

type Depth = Int where 510 <= it <= 57_950
type Air = Int where -520 <= it <= 770
type Error = Int where -80 <= it <= 80

test "open water is right to 3 mm and its distance over the target's, in any air" (
  target_mm: TargetDistance,
  depth_mm: Depth,
  air: Air,
  error: Error,
  seed: u32,
) {
  distance_mm = min(target_mm + depth_mm, 59_950)
  setup = Config { elevation_mm: 200_000, range_mm: 60_000, target_mm }
  var station = Station.new(200_000 - distance_mm, seed, setup)
  station.site.obstacles = [Obstacle { level_mm: 200_000 - target_mm, height: 100.0 }]
  (station.site.air_celsius, station.site.thermometer_error) = (F64(air) / 10.0, F64(error) / 10.0)

  // Water isn't in the open where its echo runs together with the plate's double bounce.
  is_open = (distance_mm - 2 * target_mm).abs() > 100
  station.run(2)
  for _ in 0..3 {
    station.expect_water(within_mm: if is_open { 3 + distance_mm / target_mm } else { 20 })
    station.expect_error(error)
  }
}

test "water that runs together with the plate's double bounce is right to 20 mm" {
  var station = Station.with_target(water_mm: 181_000 - each(-100..=100), target_mm: 2000)
  station.run(2)
  for _ in 0..3 { station.expect_water(within_mm: 20) }
}

test "the range goes by corrected distances" {
  range_mm = each(12_000, 60_000)
  (beyond_mm, error) = (each(-20, 20), each(8.0, -8.0))
  var station = Station.with_target(water_mm: 185_000 - range_mm - beyond_mm)
  station.gauge = Gauge.new(Config { elevation_mm: 185_000, range_mm, target_mm: 4000 })
  station.site.thermometer_error = error
  station.run(2)
  if beyond_mm < 0 {
    station.expect_water(within_mm: 11)
  } else {
    expect station.shoot(1m) == :unknown(:no_echo)
  }
}

test "the safety distance goes by corrected distances" {
  (distance_mm, error) = (each(1195, 1205), each(8.0, -8.0))
  var station = Station.with_target(water_mm: 179_000)
  station.site.thermometer_error = error
  station.run(5)
  station.site.water_mm = 185_000 - distance_mm
  station.run(2)
  if distance_mm > 1200 {
    station.expect_water(within_mm: 3)
  } else {
    expect station.shoot(1m) is :stale(stale) and stale.reason == :too_close
  }
}

test "a ladder stays put while the thermometer drifts all day, even through foam" {
  set_time_limit(120s)
  var station = Station.with_target(water_mm: 154_900)
  station.site.add_ladder(181_750, 100, 60.0)
  for shot in 1..=1440 {
    station.site.thermometer_error = 5.0 * F64(720 - (shot - 720).abs()) / 720.0
    station.site.water_height = if shot is 701..=760 { 0.0 } else { 200.0 }
    match shot {
      1..=20 => station.run(1)
      701..=760 => expect station.shoot(1m) is :stale(_)
      else => expect station.grade_of_water(within_mm: 11) != :poor
    }
  }
}

test "the target isn't heard beside another echo in the window, or run together with one" {
  (above_mm, is_heard) = each((30, false), (-45, false), (75, false), (-75, false), (130, true))
  var station = Station.with_target()
  station.site.obstacles.push(Obstacle { level_mm: 181_000 + above_mm, height: 100.0 })
  for _ in 0..10 { expect station.hears_target() == is_heard }
}

test "the target is only heard with an echo at least 500 mm behind it" {
  (water_mm, is_heard) = each((180_502, false), (180_498, true))
  var station = Station.with_target(water_mm)
  station.site.thermometer_error = each(8.0, -8.0)
  expect station.hears_target() == is_heard
}

test "water in the window, or its bounce, isn't taken for the target" {
  var station = Station.with_target(water_mm: each(181_040, 182_980))
  station.site.thermometer_error = each(0.0, 3.0)
  station.run(20)
  expect station.gauge.correction() is none
}

test "the target isn't heard until the last level is 500 mm below it" {
  var station = Station.with_target(water_mm: 180_550)
  station.settle()
  station.site.water_mm = 180_450
  expect not station.hears_target()
  expect station.hears_target()
}

test "water is followed up past the target and down again, and never sets the correction" {
  var station = Station.with_target(water_mm: 179_000)
  station.site.thermometer_error = 3.0
  station.run(20)
  for shot in 0..1400 {
    station.site.water_mm += if shot < 700 { 5 } else { -5 }
    reading = station.shoot(1m)
    expect_near_or_doubt(reading, station.site.water_mm, within_mm: 20)
    if reading is :fresh(fresh) and fresh.grade != :poor {
      expect fresh.level_mm is not 180_950..=181_050
    } else {
      expect (station.site.water_mm - 181_000).abs() <= 500
    }

    station.expect_error(30)
  }
}

// The water is followed up to this level, and then a stray comes from behind it.
fn with_stray(water_mm: Int, behind_mm: Int, height: F64) -> Station {
  var station = Station.with_target(water_mm: 180_400)
  station.run(20)
  while station.site.water_mm < water_mm {
    station.site.water_mm += 5
    station.run(1)
  }

  station.site.strays = [Obstacle { level_mm: water_mm - behind_mm, height }]
  station
}

test "water that's followed in the window doesn't set the correction, whatever is behind it" {
  var station = with_stray(181_040, behind_mm: 1500, height: each(30.0, 150.0))
  for _ in 0..20 { expect not station.hears_target() }
}

test "water in the window sets no correction and isn't learned while a stray has the track" {
  var station = with_stray(each(181_005, 180_700), each(5500, 12_500), 150.0)
  stray_step_mm = each(0, 4)
  station.run(5)
  known = station.gauge.fixed_echoes()
  for _ in 0..100 {
    station.site.water_mm += 4
    station.site.strays[0].level_mm += stray_step_mm
    station.expect_water_or_doubt(within_mm: 20)
    expect station.gauge.fixed_echoes() == known
    if station.site.water_mm >= 181_000 { expect not station.has_heard_target() }
  }
}

test "water that lost the track over 500 mm below the target sets no correction as it rises" {
  var station = with_stray(180_400, 21_000, 150.0)
  station.site.bounce = each(0.0, 0.3)
  station.flood_plate_with_stray(step_mm: 5)
}

test "water that lost the track during another wait sets no correction as it rises" {
  var station = with_stray(180_900, 21_000, 0.0)
  station.site.water_height = 400.0
  station.run(5)
  (station.site.water_mm, station.site.water_height) = (180_700, 200.0)
  station.run(5)
  station.site.strays[0].height = 150.0
  station.flood_plate_with_stray(step_mm: 5)
}

test "a plate that a sudden fall uncovers is heard, if it doesn't sound like the water" {
  var station = Station.with_target(water_mm: 182_000)
  station.site.obstacles[0].height = each(100.0, 400.0)
  station.run(20)
  station.site.water_mm = 179_500
  station.run(3)
  expect station.hears_target()
}

test "a restart keeps the map, and not the correction" {
  var station = Station.with_target()
  station.site.thermometer_error = 5.0
  station.run(20)
  station.restart()
  expect station.knows(181_000) and station.gauge.correction() is none
  expect station.hears_target()
}
