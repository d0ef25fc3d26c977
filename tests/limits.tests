// Scenes in which the gauge is known to be wrong or needlessly doubtful. README.md warns of each,
// so if one of these tests fails because the gauge has got better, change README.md too.

import echogauge { FixedEcho, Gauge }
import ../simulator { Obstacle }
import ./station { Station }

// Expects two stale readings of the old level, and then the new one, as fair and then as good.
fn Station.expect_trusted_jump(edit self, from_mm: Int, to_mm: Int, good_count: Size) {
  for _ in 0..2 {
    expect @stale_at(from_mm, within_mm: 11).reason == :unconfirmed
  }

  expect @grade_at(to_mm, within_mm: 11) == :fair
  for _ in 0..good_count { expect @grade_at(to_mm, within_mm: 11) == :good }
}

test "a plate that's been knocked is believed, and the reported error gives it away" {
  var station = Station.with_target(seed: each(0..10))
  station.run(20)
  station.site.obstacles[0].level_mm = 180_960
  for _ in 0..2 {
    expect station.stale_at(155_000, within_mm: 11).reason == :unconfirmed_correction
  }

  station.expect_trusted_jump(from_mm: 155_000, to_mm: 155_297, good_count: 55)
  station.expect_error(58)
}

test "a bird in foam is a trusted level, and stale readings repeat it until the foam clears" {
  var station = Station.reservoir(155_000, each(0..10))
  station.run(20)
  station.site.water_height = 0.0
  station.run(10)
  station.site.obstacles = [Obstacle { level_mm: 180_000, height: 100.0 }]
  station.expect_trusted_jump(from_mm: 155_000, to_mm: 180_000, good_count: 2)

  station.site.obstacles = []
  for _ in 0..10 {
    expect station.stale_at(180_000, within_mm: 11).reason == :no_echo
  }

  station.site.water_height = 200.0
  station.expect_trusted_jump(from_mm: 180_000, to_mm: 155_000, good_count: 97)
}

// The water has just fallen by 300 mm, far under a bracket.
fn station_fallen_under_bracket(seed: Int, surveyed: [FixedEcho]) -> Station {
  var station = Station.reservoir(155_000, seed)
  station.gauge = Gauge.new(station.gauge.config, surveyed)
  station.site.obstacles = [Obstacle { level_mm: 178_000, height: 100.0 }]
  station.run(300)
  station.site.water_mm -= 300
  station
}

test "still water stays poor after a sudden fall, under a bracket that was surveyed" {
  var station = station_fallen_under_bracket(each(0..10), [FixedEcho { distance_mm: 7000 }])
  for _ in 0..2 {
    expect station.stale_at(155_000, within_mm: 11).reason == :unconfirmed
  }

  for _ in 0..298 { expect station.grade_of_water(within_mm: 11) == :poor }
}

test "still water is trusted after a sudden fall, under a bracket that was learned" {
  var station = station_fallen_under_bracket(each(0..10), surveyed: [])
  station.expect_trusted_jump(from_mm: 155_000, to_mm: 154_700, good_count: 297)
}

test "the faintest stray keeps still water poor for as long as it's heard" {
  var station = Station.reservoir(155_000, each(0..10))
  station.run(20)
  station.site.strays = [Obstacle { level_mm: 153_000, height: 5.0 }]
  for _ in 0..300 { expect station.grade_of_water(within_mm: 11) == :poor }
}
