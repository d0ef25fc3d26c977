// A thermometer that drifts, and so moves every echo, with no target to correct it.

import ../simulator { Obstacle }
import ./station { Station }

fn station_under(level_mm: Int, height: F64, seed: Int = 0) -> Station {
  var station = Station.reservoir(155_000, seed)
  station.site.obstacles = [Obstacle { level_mm, height }]
  station.run(300)
  station
}

test "sun during foam doesn't make a known bracket the level" {
  set_time_limit(120s)
  (drift, level_mm) = each((0.025, 154_847), (-0.025, 155_154))
  var station = station_under(170_000, 100.0, each(0..10))
  station.site.water_height = 0.0
  for minute in 1..=120 {
    station.site.thermometer_error += drift
    station.expect_stale(minute * 1m)
  }

  station.site.water_height = 200.0
  station.run(2)
  station.expect_trusted(level_mm, 58)
}

test "water that comes back from long foam just under that bracket is trusted" {
  set_time_limit(120s)
  var station = station_under(170_000, 100.0, each(0..10))
  station.site.water_height = 0.0
  station.run(600)

  (station.site.water_mm, station.site.water_height) = (169_500, 200.0)
  station.run(2)
  station.expect_trusted(169_500, 20)
}

test "after a sunny day, the level is the water's and not that of the rung above it" {
  set_time_limit(120s)
  (rung_mm, degrees) = each((155_300, 6.0), (155_150, 3.0))
  var station = station_under(rung_mm, 200.0, each(0..10))
  for minute in 1..=634 {
    station.site.thermometer_error = degrees * F64(min(minute, 600 - minute).clamp(0, 120)) / 120.0
    :fresh(fresh) = station.shoot(1m) else continue
    expect fresh.grade == :poor or fresh.level_mm <= 155_011
  }

  station.expect_trusted(155_000, 566)
}
