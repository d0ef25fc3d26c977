// Levels that land on a known obstacle, which may only be louder than when it was learned.

import echogauge { FixedEcho, Gauge, Grade }
import random
import ../simulator { Obstacle }
import ./station { Station, config }

test "a rung that was learned in mist isn't trusted when foam comes with clear air" {
  var station = Station.reservoir()
  station.site.obstacles = [Obstacle { level_mm: 171_500, height: 60.0 }]
  station.site.clarity = 0.25
  station.run(20)

  station.site.water_height = 0.0
  station.run(each(0, 60))
  station.site.clarity = 1.0
  for _ in 0..100 { station.expect_untrusted() }

  station.site.water_height = 200.0
  station.run(2)
  for _ in 0..20 { station.expect_water(within_mm: 20) }
}

test "no known obstacle is trusted in foam, however loud it has become" (
  seed: u32,
  is_restarted: Bool,
  is_hourly: Bool,
) {
  var rng = random.new(seed)
  var station = Station.new(170_000, seed)
  level_mm = 170_170 + rng.below(4000)
  station.site.obstacles = [Obstacle { level_mm, height: 10.0 + 50.0 * rng.float() }]
  station.run(20)
  expect station.knows(level_mm)

  if is_restarted { station.restart() }

  station.site.water_height = 0.0
  for _ in 0..60 {
    if rng.below(10) == 0 {
      station.site.obstacles[0].height = 10.0 + 600.0 * rng.float()
    }

    station.site.fault = if rng.below(10) == 0 { :misfire } else { none }
    station.expect_untrusted(if is_hourly { 1h } else { 1m })
  }
}

test "water that lands on a faint rung is poor until it leaves, unless it came by a small step" {
  (step_mm, expected) = each((145, Grade.fair), (155, :poor), (-145, :fair), (-155, :poor))
  var station = Station.new(172_000 - step_mm)
  station.gauge = Gauge.new(config, [FixedEcho { distance_mm: 8000, strength_db: 70 }])
  station.settle()
  station.site.water_mm = 172_000
  for _ in 0..50 {
    expect station.grade_of_water(within_mm: 20, pause: 1h) == expected
  }

  station.site.water_mm += 70
  expect station.grade_of_water(within_mm: 20) == :good
  station.site.water_mm -= 70
  expect station.grade_of_water(within_mm: 20) == :fair
}
