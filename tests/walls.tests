// Rough walls, whose echo breaks up differently on each shot.

import ./station { Station }

fn station_under_wall(seed: Int) -> Station {
  var station = Station.reservoir(170_000, seed)
  station.add_wall(174_850, ledge_count: 6, gap_mm: 30, height: 60.0)
  station.run(300)
  station
}

test "a wall that has always been there gives no level in foam" {
  var station = station_under_wall(each(0..10))
  station.site.water_height = 0.0
  for minute in 1..=120 { station.expect_stale(minute * 1m) }

  station.site.water_height = 200.0
  station.run(2)
  station.expect_trusted(170_000, 58)
}

test "water that rises past it is trusted on both sides" {
  var station = station_under_wall(each(0..10))
  for level_mm in 170_010..=176_000 by 10 {
    station.site.water_mm = level_mm
    if 174_500 < level_mm < 175_400 { station.run(1) } else { station.expect_trusted(level_mm, 1) }
  }
}
