// Requests that reach an echo which could be the water.

import echogauge { Gauge }
import ../simulator { Obstacle }
import ./station { Station }

// Expects a request for everything to be refused for the echo at this level, and returns how far
// away the gauge has that.
fn Station.expect_refused(edit self, level_mm: Int) -> Int {
  known = @gauge.fixed_echoes()
  learned = @gauge.learn_obstacles(60_000) catch :could_be_water(distance_mm) {
    expect (@site.elevation_mm - distance_mm - level_mm).abs() <= 11
    expect @gauge.fixed_echoes() == known
    return distance_mm
  }

  panic("learned {learned}")
}

test "a request that reaches the water is refused, and one that's a millimeter short isn't" {
  var station = Station.low_water()
  station.run(20)
  station.site.obstacles = [Obstacle { level_mm: 155_200, height: 100.0 }]
  station.run(1)
  water_mm = station.expect_refused(155_000)
  expect station.gauge.learn_obstacles(water_mm) fails :could_be_water(_)
  station.expect_learned(water_mm - 1, [29_800])
  expect station.corrected_grade() == :good
}

test "nor is one that goes past silent water" {
  var station = Station.low_water()
  station.run(20)
  station.site.obstacles = [Obstacle { level_mm: 160_000, height: 100.0 }]
  station.site.water_height = 0.0
  station.run(1)
  station.expect_learned(Int.max_value(), [25_000])
}

test "water that's poor for a faint stray isn't learned" {
  var station = Station.low_water()
  (station.site.water_mm, station.site.water_height) = (178_000, 2000.0)
  station.site.strays = [Obstacle { level_mm: 155_000, height: 200.0 }]
  station.run(20)
  expect station.corrected_grade() == :poor
  _ = station.expect_refused(178_000)
}

test "a beam that has become the level sounds just the same, so it needs a restart" {
  var station = Station.low_water()
  station.site.obstacles = [Obstacle { level_mm: 178_000, height: 2000.0 }]
  station.run(20)
  _ = station.expect_refused(178_000)

  station.gauge = Gauge.new(station.gauge.config, station.gauge.fixed_echoes())
  station.run(1)
  station.expect_learned(10_000, [7000])
  station.run(2)
  expect station.corrected_grade() != :poor
}

test "water that a stray has taken the track from isn't learned" {
  var station = Station.low_water()
  station.run(20)
  station.site.strays = [Obstacle { level_mm: 153_000, height: 100.0 }]
  for _ in 0..20 {
    station.run(1)
    _ = station.expect_refused(155_000)
  }
}

test "nor is water that has jumped, and waits to be confirmed" {
  var station = Station.low_water()
  station.run(20)
  station.site.water_mm += each(500, 20_000, -500)
  for _ in 0..2 {
    expect station.shoot(1m) is :stale(_)
    _ = station.expect_refused(station.site.water_mm)
  }
}

test "nor is water that has come too close, however it sounds" {
  var station = Station.reservoir(183_750)
  station.run(20)
  (station.site.water_mm, station.site.water_height) = (184_000, each(100.0, 200.0, 400.0))
  expect station.shoot(10m) is :stale(stale) and stale.reason == :too_close
  _ = station.expect_refused(184_000)
}

test "a bracket that sounds like the water is learned if the two have been heard together" {
  var station = Station.low_water()
  station.run(20)
  station.site.obstacles = [Obstacle { level_mm: 176_000, height: 200.0 }]
  station.run(1)
  station.site.water_height = 0.0
  station.run(each(0, 1))
  station.expect_learned(10_000, [9000])
}

// This is a limit that README.md warns of. It sounds just like the lowest rung over foam.
test "before the first level, a request that reaches the water learns it" {
  var station = Station.low_water()
  station.run(1)
  station.expect_learned(35_000, [30_000])
  for _ in 0..10 { expect station.shoot(1m) == :unknown(:no_echo) }
  station.site.water_mm += 100
  station.settle()
}
