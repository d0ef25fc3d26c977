// Doubts that come from an echo behind the level, and what happens when that echo goes unheard.

import ../simulator { Obstacle }
import ./station { Station }

fn station_under_beam(water_mm: Int, seed: Int) -> Station {
  var station = Station.reservoir(water_mm, seed)
  station.site.obstacles = [Obstacle { level_mm: 178_000, height: 2000.0 }]
  station
}

test "a beam that was taken on a first start isn't trusted in foam" {
  var station = station_under_beam(155_000, each(0..10))
  for _ in 0..20 { station.expect_untrusted() }
  station.site.water_height = 0.0
  for _ in 0..300 { station.expect_untrusted() }
}

test "nor is it while the water crosses its bounce" {
  var station = station_under_beam(170_500, each(0..10))
  for shot in 0..220 {
    if shot >= 20 { station.site.water_mm += 5 }
    :fresh(fresh) = station.shoot(1m) else continue
    expect fresh.grade == :poor or (fresh.level_mm - station.site.water_mm).abs() <= 11
  }
}

test "a bracket that foam uncovered stays poor after one clear shot of the water" {
  var station = Station.reservoir(170_100, each(0..10))
  station.site.obstacles = [Obstacle { level_mm: 170_000, height: 100.0 }]
  station.run(20)
  station.site.water_height = 0.0
  for _ in 0..120 {
    station.site.water_mm -= 15
    station.run(1)
  }

  station.site.water_height = 200.0
  station.run(1)
  station.site.water_height = 0.0
  for _ in 0..20 { station.expect_untrusted() }
}

test "open water is trusted again after a faint stray" {
  var station = Station.reservoir(155_000, each(0..10))
  station.run(20)
  station.site.strays = [Obstacle { level_mm: 153_000, height: 5.0 }]
  station.run(10)
  station.site.strays = []
  station.run(34)
  station.expect_trusted(155_000, 20)
}
