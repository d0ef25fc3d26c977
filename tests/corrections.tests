// How the correction changes, and what happens while the target isn't heard.

import echogauge { Config, Gauge, Grade }
import ../simulator { Fault }
import ./station { Station }

fn Station.expect_waiting(edit self, shot_count: Size) {
  before = @gauge.correction()
  for _ in 0..shot_count {
    expect @shoot(1m) is :stale(stale) and stale.reason == :unconfirmed_correction
    expect @gauge.correction() == before
  }
}

fn Station.expect_corrected(edit self, tenths: Int) {
  for _ in 0..20 {
    expect @grade_of_water(within_mm: 11) != :poor
    @expect_error(tenths)
  }
}

test "a thermometer that's suddenly out is corrected on the third shot" {
  var station = Station.with_target()
  station.run(20)
  station.site.thermometer_error = 3.0
  for shot in 1..=2 {
    stale = station.stale_at(155_000, within_mm: 11)
    expect stale.reason == :unconfirmed_correction and stale.age == shot * 1m
  }

  station.expect_corrected(30)
}

test "a sudden correction is taken after the configured number of shots" {
  var station = Station.with_target()
  confirmations = each(2, 6)
  station.gauge = Gauge.new(Config { ..station.gauge.config, confirmations })
  station.run(20)
  station.site.thermometer_error = -3.0
  station.expect_waiting(confirmations - 1)
  station.expect_corrected(-30)
}

test "a bird that sits on the plate for two shots changes nothing" {
  var station = Station.with_target()
  station.run(20)
  station.site.obstacles[0].level_mm = 181_050
  station.expect_waiting(2)
  station.site.obstacles[0].level_mm = 181_000
  station.expect_corrected(0)
}

test "a fault or a silent target restarts a correction's count, and changes no correction" {
  var station = Station.with_target()
  station.run(20)
  before = station.gauge.correction()
  station.site.thermometer_error = 3.0
  station.expect_waiting(2)

  fault: Fault? = each(none, some(Fault.no_thermometer), some(Fault.overrun))
  station.site.fault = fault
  if fault is none { station.site.obstacles[0].height = 0.0 }
  reading = station.shoot(1m)
  if fault is none {
    // The last correction stays in use, though it's now 3 degrees out.
    expect reading is :fresh(fresh) and (fresh.level_mm - 154_847).abs() <= 3
  } else {
    expect reading is :stale(stale) and stale.reason is :fault(_)
  }

  expect station.gauge.correction() == before

  (station.site.fault, station.site.obstacles[0].height) = (none, 100.0)
  station.expect_waiting(2)
  station.expect_corrected(30)
}

test "a thermometer that drifts during foam doesn't make the plate a level" {
  var station = Station.with_target()
  station.run(20)
  station.site.water_height = 0.0
  for shot in 1..=100 {
    station.site.thermometer_error = 8.0 * F64(shot) / 100.0
    expect station.shoot(1m) is :stale(stale) and stale.reason == :no_echo
  }

  station.site.water_height = 200.0
  station.expect_waiting(2)
  station.expect_corrected(80)
}

test "levels are good for 30 minutes without the target, and then fair until it's back" {
  var station = Station.with_target()
  station.site.thermometer_error = 3.0
  station.run(20)
  heard_at = station.now
  plates = replace(edit station.site.obstacles, [])
  for minute in 1..=60 {
    expect station.grade_of_water(within_mm: 11) == if minute <= 30 { :good } else { :fair }
    expect station.gauge.correction()?.measured_at == heard_at
  }

  station.site.obstacles = plates
  expect station.grade_of_water(within_mm: 11) == :good
}

test "a correction's 30 minutes are counted to the microsecond" {
  (pause, expected) = each((30m, Grade.good), (30m + 1us, Grade.fair))
  var station = Station.with_target()
  station.run(20)
  station.site.obstacles = []
  expect station.grade_of_water(within_mm: 20, pause) == expected
}

test "a gauge that starts in a flood goes by the thermometer, and its levels are fair" {
  var station = Station.with_target(water_mm: 182_980)
  station.run(2)
  for _ in 3..=20 { expect station.grade_of_water(within_mm: 3) == :fair }
  expect station.gauge.correction() is none
}

test "a ladder that was learned by the thermometer isn't the water when a correction moves it" {
  var station = Station.with_target(water_mm: 154_900)
  station.site.add_ladder(181_750, 100, 60.0)
  station.site.obstacles[0].height = 0.0
  station.site.thermometer_error = each(1.0, -1.0, 3.0, -3.0, 8.0, -8.0)
  station.run(20)

  (station.site.obstacles[0].height, station.site.water_height) = (100.0, 0.0)
  for _ in 0..20 {
    expect station.shoot(1m) is :stale(stale) and stale.reason == :no_echo
  }

  station.site.water_height = 200.0
  station.run(2)
  station.expect_water(within_mm: 11)
}
