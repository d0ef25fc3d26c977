// Requests that reach an echo which could be the water.

import random
import ../simulator { Obstacle }
import ./station { Station }

// Expects a request for everything to be refused for the echo at this level, and returns how far
// away the gauge has that.
fn Station.expect_refused(edit self, level_mm: Int) -> Int {
  known = @gauge.fixed_echoes()
  learned = @gauge.learn_obstacles(60_000) catch :could_be_water(distance_mm) {
    expect (@site.elevation_mm - distance_mm - level_mm).abs() <= 11
    expect @gauge.fixed_echoes() == known
    return distance_mm
  }

  panic("learned {learned}")
}

test "a request that reaches the water is refused, and one that's a millimeter short isn't" {
  var station = Station.low_water()
  station.run(20)
  station.site.obstacles = [Obstacle { level_mm: 155_200, height: 100.0 }]
  station.run(1)
  water_mm = station.expect_refused(155_000)
  expect station.gauge.learn_obstacles(water_mm) fails :could_be_water(_)
  station.expect_learned(water_mm - 1, [29_800])
  expect station.grade_of_water(within_mm: 11) == :good
}

test "a request that goes past silent water is granted" {
  var station = Station.low_water()
  station.run(20)
  station.site.obstacles = [Obstacle { level_mm: 160_000, height: 100.0 }]
  station.site.water_height = 0.0
  station.run(1)
  station.expect_learned(Int.max_value(), [25_000])
}

test "a request doesn't learn water that's poor for a faint stray" {
  var station = Station.low_water()
  (station.site.water_mm, station.site.water_height) = (178_000, 2000.0)
  station.site.strays = [Obstacle { level_mm: 155_000, height: 200.0 }]
  station.run(20)
  expect station.grade_of_water(within_mm: 11) == :poor
  _ = station.expect_refused(178_000)
}

test "a beam that has become the level can only be learned on request after a restart" {
  var station = Station.low_water()
  station.site.obstacles = [Obstacle { level_mm: 178_000, height: 2000.0 }]
  station.run(20)
  _ = station.expect_refused(178_000)

  station.restart()
  station.run(1)
  station.expect_learned(10_000, [7000])
  station.run(2)
  expect station.grade_of_water(within_mm: 11) != :poor
}

test "a request doesn't learn water that a stray has taken the track from" {
  var station = Station.low_water()
  station.run(20)
  station.site.strays = [Obstacle { level_mm: 153_000, height: 100.0 }]
  for _ in 0..20 {
    station.run(1)
    _ = station.expect_refused(155_000)
  }
}

test "a request doesn't learn water that has jumped, and waits to be confirmed" {
  var station = Station.low_water()
  station.run(20)
  station.site.water_mm += each(145, 500, 20_000, -500)
  for _ in 0..2 {
    expect station.shoot(10s) is :stale(_)
    _ = station.expect_refused(station.site.water_mm)
  }
}

test "a request doesn't learn water that has come too close, however it sounds" {
  var station = Station.reservoir(183_750)
  station.run(20)
  (station.site.water_mm, station.site.water_height) = (184_000, each(100.0, 200.0, 400.0))
  expect station.shoot(10m) is :stale(stale) and stale.reason == :too_close
  _ = station.expect_refused(184_000)
}

test "a request learns a bracket that sounds like the water, if the two were heard together" {
  var station = Station.low_water()
  station.run(20)
  station.site.obstacles = [Obstacle { level_mm: 176_000, height: 200.0 }]
  station.run(1)
  station.site.water_height = 0.0
  station.run(each(0, 1))
  station.expect_learned(10_000, [9000])
}

test "a request learns a bracket that's high above water which a stray has displaced" {
  var station = Station.low_water()
  station.run(20)
  station.site.strays = [Obstacle { level_mm: 153_000, height: 100.0 }]
  station.run(60)
  station.site.obstacles = [Obstacle { level_mm: 176_000, height: each(40.0, 100.0, 600.0) }]
  station.run(each(1, 5))
  station.expect_learned(10_000, [9000])
}

// The wait that this fall began lasts until the water moves.
fn station_waiting_after_fall() -> Station {
  var station = Station.low_water()
  station.run(20)
  station.site.water_mm -= 300
  station.run(60)
  station
}

test "a request learns a faint bracket after a sudden fall, and the wait goes on" {
  var station = station_waiting_after_fall()
  station.site.obstacles = [Obstacle { level_mm: 176_000, height: 100.0 }]
  station.run(1)
  station.expect_learned(10_000, [9000])
  for _ in 0..20 { expect station.grade_of_water(within_mm: 11) == :poor }
}

test "a request is refused for a loud bracket after a sudden fall, since it could be water" {
  var station = station_waiting_after_fall()
  station.site.obstacles = [Obstacle { level_mm: 176_000, height: 400.0 }]
  station.run(1)
  _ = station.expect_refused(176_000)
}

// Asks a copy of the gauge for as much as it will grant, and expects that to leave the water out.
fn Station.expect_request_spares_water(self) {
  if @site.water_height == 0.0 { return }

  var asked = copy self
  _ = asked.gauge.learn_obstacles(60_000) catch :could_be_water(distance_mm) {
    asked.gauge.learn_obstacles(distance_mm - 1)
  }

  expect asked.fixed_near_water() == @fixed_near_water()
}

// A stray takes the track, in foam or not. The water then drifts, surges, goes silent and changes
// its strength, while the stray stays put or drifts with it.
fn ask_through_stray(seed: u32, pause: Duration, has_ladder: Bool) {
  var rng = random.new(seed)
  var station = Station.new(172_000, seed)
  if has_ladder {
    station.site.add_ladder(176_050 + rng.below(50), 24, 20.0 + 50.0 * rng.float())
  }

  station.settle()

  height = 70.0 + 40.0 * rng.float()
  station.site.strays = [Obstacle { level_mm: 171_840 - rng.below(1500), height }]
  if rng.below(2) == 0 { station.site.water_height = 0.0 }
  for _ in 0..4 {
    _ = station.shoot(pause)
    station.expect_request_spares_water()
  }

  for _ in 0..6 {
    (drift_mm, is_stray_fixed) = (rng.between(-30, 30), rng.below(2) == 0)
    station.site.water_height = [0.0, 120.0, 200.0][rng.below(3)]
    for _ in 0..1 + rng.below(15) {
      if rng.below(10) == 0 {
        station.site.water_mm = min(station.site.water_mm + rng.below(1500), 179_000)
      }

      lowest_mm = if is_stray_fixed { station.site.strays[0].level_mm + 160 } else { 170_000 }
      move_mm =
        min(max(station.site.water_mm + drift_mm, lowest_mm), 179_000) - station.site.water_mm
      if is_stray_fixed { station.site.water_mm += move_mm } else { station.move_both(move_mm) }
      _ = station.shoot(pause)
      station.expect_request_spares_water()
    }
  }
}

test "no request learns displaced water, wherever it goes" (
  seed: u32,
  is_hourly: Bool,
  has_ladder: Bool,
) {
  ask_through_stray(seed, if is_hourly { 1h } else { 1m }, has_ladder)
}

test "no request learns water that had the track again, and then surged and faded" {
  (seed, has_ladder) = each((1207, false), (792, true))
  ask_through_stray(u32(seed), 1m, has_ladder)
}

test "no request learns water that comes back after a faint stray has had the level" {
  var station = Station.low_water()
  station.site.strays = [Obstacle { level_mm: 154_000, height: 30.0 }]
  station.run(20)
  station.site.water_height = 0.0
  station.move_both(1000)
  station.run(5)
  station.site.water_height = each(200.0, 400.0)
  station.run(1)
  _ = station.expect_refused(156_000)
}

// This is a limit that README.md warns of. It sounds just like a bracket that has come in foam.
test "a request learns an echo that's out of the water's reach and doesn't sound like it" {
  var station = Station.low_water()
  station.run(20)
  if each(true, false) {
    (station.site.water_mm, station.site.water_height) = (176_000, 100.0)
  } else {
    station.site.water_height = 0.0
    station.site.obstacles = [Obstacle { level_mm: 176_000, height: 100.0 }]
  }

  station.run(1)
  station.expect_learned(10_000, [9000])
}

// This is a limit that README.md warns of. It sounds just like the lowest rung over foam.
test "before the first level, a request that reaches the water learns it" {
  var station = Station.low_water()
  station.run(1)
  station.expect_learned(35_000, [30_000])
  for _ in 0..10 { expect station.shoot(1m) == :unknown(:no_echo) }
  station.site.water_mm += 100
  station.settle()
}
