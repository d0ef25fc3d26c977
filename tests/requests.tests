// Requests to learn the obstacles down to a distance.

import echogauge { Config, FixedEcho, Gauge }
import ../simulator { Obstacle }
import ./station { Station }

const beam = Obstacle { level_mm: 178_000, height: 2000.0 }

// They're 5,000, 5,300 and 5,600 mm from the gauge.
fn station_with_rungs() -> Station {
  var station = Station.low_water()
  station.site.add_ladder(180_000, 3, 40.0)
  station
}

// The last shot was the first to hear it.
fn station_with_new_bracket() -> Station {
  var station = Station.low_water()
  station.run(20)
  station.site.obstacles = [Obstacle { level_mm: 176_000, height: 100.0 }]
  station.run(1)
  station
}

fn Station.expect_trusted_from_third_shot(edit self) {
  @run(2)
  for _ in 3..=20 { expect @grade_of_water(within_mm: 11) != :poor }
}

test "a first start under a beam finds the water once the beam is learned" {
  var station = Station.low_water()
  station.site.obstacles = [beam]
  station.run(each(1, 2))
  var unasked = copy station
  station.expect_learned(10_000, [7000])
  station.expect_trusted_from_third_shot()

  unasked.run(2)
  for _ in 3..=20 { expect unasked.grade_at(178_000, within_mm: 11) == :poor }
}

test "a first start in foam waits for the water once the rungs are learned" {
  var station = station_with_rungs()
  station.site.water_height = 0.0
  station.run(1)
  station.expect_learned(6000, [5000, 5300, 5600])
  for _ in 0..20 { expect station.shoot(1m) == :unknown(:no_echo) }

  station.site.water_height = 200.0
  station.expect_trusted_from_third_shot()
}

test "a request answers with only the obstacles that are new" {
  var station = station_with_rungs()
  station.run(1)
  station.expect_learned(4000, [])
  station.expect_learned(5450, [5000, 5300])
  station.expect_learned(5450, [])
  station.expect_learned(6000, [5600])
  expect station.gauge.fixed_echoes().size == 3
  expect [180_000, 179_700, 179_400].all(level_mm => station.knows(level_mm))
}

test "a new bracket that's learned isn't the level when foam comes" {
  var station = station_with_new_bracket()
  station.site.water_height = 0.0
  var unasked = copy station
  station.expect_learned(10_000, [9000])
  for minute in 1..=10 {
    expect station.stale_at(155_000, within_mm: 11).age == minute * 1m
  }

  unasked.run(2)
  for _ in 3..=10 { expect unasked.grade_at(176_000, within_mm: 11) == :poor }
}

test "an obstacle that's learned on request is forgotten like one that was there for long" {
  var station = station_with_new_bracket()
  station.expect_learned(10_000, [9000])
  station.site.water_height = 0.0
  station.run(10)

  (station.site.water_height, station.site.obstacles) = (200.0, [])
  station.run(200)
  expect station.knows(176_000)
  station.run(60)
  expect station.gauge.fixed_echoes() == []
}

test "an obstacle that's learned on request is kept over a restart" {
  var station = Station.low_water()
  station.site.obstacles = [beam]
  station.run(1)
  station.expect_learned(10_000, [7000])
  station.restart()
  station.expect_trusted_from_third_shot()
}

test "with a target, a request goes by corrected distances" {
  var station = Station.with_target()
  station.site.obstacles.push(Obstacle { level_mm: 178_000, height: 60.0 })
  station.site.thermometer_error = 8.0
  station.run(1)
  before = station.gauge.correction()
  station.expect_learned(7050, [4000, 7000])
  expect before is not none and station.gauge.correction() == before
  station.expect_trusted_from_third_shot()
}

test "a request learns an obstacle's bounces with it" {
  var station = Station.low_water()
  station.site.obstacles = [beam]
  station.run(1)
  station.expect_learned(22_000, [7000, 14_000, 21_000])
  station.expect_trusted_from_third_shot()
}

test "a request leaves a known obstacle's strength alone, however it sounds now" {
  var station = station_with_rungs()
  known = FixedEcho { distance_mm: 5296, strength_db: each(50, 74, 255) }
  station.gauge = Gauge.new(station.gauge.config, [known])
  station.run(1)
  station.expect_learned(6000, [5000, 5600])
  expect station.gauge.fixed_echoes()[1] == known
}

test "a request only learns an echo just beside a known obstacle if it's louder" {
  (strength_db, is_new) = each((60, true), (74, false), (255, false))
  var station = station_with_rungs()
  known = FixedEcho { distance_mm: 4976, strength_db: u8(strength_db) }
  station.gauge = Gauge.new(station.gauge.config, [known])
  station.run(1)
  expect station.gauge.learn_obstacles(5100).size == Int(is_new)
  expect station.gauge.fixed_echoes()[0] == known
}

test "a request is refused before the first shot, and after a fault" {
  var station = station_with_rungs()
  expect station.gauge.learn_obstacles(6000) fails :no_shot

  station.run(1)
  station.site.fault = :misfire
  station.run(1)
  expect station.gauge.learn_obstacles(6000) fails :fault(:misfire)
  expect station.gauge.fixed_echoes() == []

  station.site.fault = none
  station.run(1)
  station.expect_learned(6000, [5000, 5300, 5600])
}

test "a request is refused while a correction waits to be confirmed" {
  var station = Station.with_target()
  station.run(20)
  station.site.obstacles.push(Obstacle { level_mm: 178_000, height: 60.0 })
  station.site.thermometer_error = 3.0
  for _ in 0..2 {
    station.run(1)
    expect station.gauge.learn_obstacles(7050) fails :unconfirmed_correction
  }

  station.run(1)
  station.expect_learned(7050, [7000])
}

test "a loud bracket inside the safety distance can be learned" {
  var station = Station.reservoir(182_150)
  station.run(20)
  station.site.obstacles = [Obstacle { level_mm: 184_200, height: each(260.0, 500.0) }]
  for _ in 0..60 {
    expect station.shoot(1m) is :stale(stale) and stale.reason == :too_close
  }

  station.expect_learned(1000, [800])
  station.expect_trusted_from_third_shot()
}

test "a beam that's learned in foam isn't new when the water is back, and nor is its bounce" {
  var station = Station.reservoir(180_000)
  station.run(20)
  station.site.water_height = 0.0
  station.site.obstacles = [Obstacle { level_mm: 183_500, height: 800.0 }]
  station.run(1)
  station.expect_learned(2000, [1500])
  station.run(120)

  station.site.water_height = each(200.0, 120.0)
  for _ in 0..20 { expect station.grade_of_water(within_mm: 11) != :poor }
}

test "a beam that's learned on request is still known when the first correction moves it" {
  var station = Station.with_target()
  station.site.obstacles.push(Obstacle { level_mm: 181_400, height: 2000.0 })
  (station.site.thermometer_error, station.site.water_height) = (each(8.0, -8.0), 0.0)
  station.run(1)
  expect station.gauge.correction() is none and station.gauge.learn_obstacles(5000).size == 2

  station.site.water_height = 200.0
  station.expect_trusted_from_third_shot()
}

test "the most echoes that a shot can have are learned, at the longest range" {
  var station = Station.new(50, setup: Config { elevation_mm: 60_000, range_mm: 60_000 })
  station.site.bounce = 0.0
  station.site.obstacles =
    List.filled_by(499, n => Obstacle { level_mm: 58_700 - 116 * n, height: 15.0 })
  station.run(1)
  expect station.gauge.learn_obstacles(59_500).size == 499
  station.run(2)
  expect station.grade_of_water(within_mm: 11) != :poor
}

fn Station.refusal_text(edit self, down_to_mm: Int) -> Text {
  learned = @gauge.learn_obstacles(down_to_mm) catch refusal { return "{refusal}" }
  panic("learned {learned}")
}

test "each refusal of a request says what's wrong" {
  var station = Station.with_target(seed: each(0..10))
  expect station.refusal_text(35_000) == "the gauge hasn't taken a shot yet"

  station.run(20)
  station.site.fault = :misfire
  station.run(1)
  expect station.refusal_text(35_000) == "the last shot had a fault: misfire"

  (station.site.fault, station.site.thermometer_error) = (none, 3.0)
  station.run(1)
  expect station.refusal_text(35_000) == "the last shot was waiting to confirm a correction"

  station.run(5)
  text = station.refusal_text(35_000)
  expect any mm in 30_000 - 11..=30_000 + 11 { text == "the echo at {mm} mm could be the water" }
}
