// Obstacles that the gauge doesn't know, and that are so loud that the water beside them sounds
// like a stray.

import ../simulator { Obstacle }
import ./station { Station }

test "falling water is followed past a loud beam that it uncovers" {
  var station = Station.new(173_000)
  station.site.obstacles = [Obstacle { level_mm: 172_500, height: 1200.0 }]
  station.settle()
  for _ in 0..100 {
    station.site.water_mm -= 10
    _ = station.shoot(1m)
  }

  station.expect_water()
  expect station.gauge.fixed_echoes().size == 1
}

test "a loud new obstacle doesn't take the level, even if the water could have reached it" {
  var station = Station.new(172_000)
  station.settle()
  station.site.obstacles = [Obstacle { level_mm: 173_000, height: 1500.0 }]
  for _ in 0..5 { station.expect_water(1h) }
}

test "one loud shot doesn't leave the water sounding faint" {
  var station = Station.new(172_000)
  station.settle()
  station.site.water_height = 1000.0
  station.expect_water()
  station.site.water_height = 200.0
  expect station.shoot() is :fresh(fresh) and fresh.grade == :good
}
