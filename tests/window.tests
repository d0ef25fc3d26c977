// The target's setting, and the window in which an echo may be the target's and not the water's.

import echogauge { Config }
import sim
import tasks
import ./station { Station }

fn is_accepted(target_mm: Int, range_mm: Int = 40_000, safety_mm: Int = 1200) -> Bool {
  _ = tasks.isolated(() => Config {
    elevation_mm: 185_000,
    range_mm,
    safety_mm,
    target_mm,
  }) catch _ {
    return false
  }

  true
}

test "a target is from 2 to 10 m away, beyond the safety distance and short of the range" {
  sim.allow_panics(4)
  expect not is_accepted(1999) and not is_accepted(10_001)
  expect not is_accepted(5000, range_mm: 5000) and not is_accepted(2500, safety_mm: 2500)
  expect is_accepted(2000) and is_accepted(10_000)
  expect is_accepted(5000, range_mm: 5001, safety_mm: 4999)
}

test "the plate is no level for a gauge that starts in foam" {
  var station = Station.with_target()
  (station.site.water_height, station.site.thermometer_error) = (0.0, each(8.0, 0.0, -8.0))
  for _ in 0..50 { expect station.shoot(1m) == :unknown(:no_echo) }
}

test "water that starts in the window gives no level, and nor do its bounces" {
  var station = Station.with_target(water_mm: 181_040)
  for _ in 0..20 { expect station.shoot(1m) == :unknown(:no_echo) }
}

test "the window ends 2% from the target" {
  (distance_mm, is_inside) = each((3918, false), (3921, true), (4079, true), (4082, false))
  var station = Station.with_target(water_mm: 185_000 - distance_mm)
  station.site.obstacles = []
  station.run(2)
  expect (station.shoot(1m) is :unknown(_)) == is_inside
}

test "an echo in the window is a poor level within 150 mm of the last one, and otherwise none" {
  step_mm = each(148, -148, 153, -153)
  var station = Station.with_target(water_mm: 181_000 - step_mm)
  station.site.obstacles = []
  station.settle()
  station.site.water_mm = 181_000
  for _ in 0..50 {
    if step_mm.abs() <= 150 {
      expect station.grade_of_water(within_mm: 20, pause: 1h) == :poor
    } else {
      expect station.shoot(1h) is :stale(stale) and stale.reason == :no_echo
    }
  }
}

test "a plate that's far louder than the water doesn't make it a stray" {
  var station = Station.with_target()
  station.site.obstacles[0].height = 2000.0
  station.run(3)
  for _ in 0..10 { expect station.grade_of_water(within_mm: 20) != :poor }
}

test "a plate isn't trusted when water just under it pulls its echo out of the window" {
  var station = Station.with_target(water_mm: 183_000 - each(20, 30, 40, 50), target_mm: 2000)
  station.site.obstacles[0].height = 400.0
  (station.site.air_celsius, station.site.thermometer_error) = (-20.0, 8.0)
  for _ in 0..10 { station.expect_untrusted() }
}
