// Rough walls, whose echo breaks up differently on each shot.

import random
import ./station { Station }

fn station_under_wall(seed: Int) -> Station {
  var station = Station.reservoir(170_000, seed)
  station.add_wall(174_850, ledge_count: 6, gap_mm: 30, height: 60.0)
  station.run(300)
  station
}

test "a wall that has always been there gives no level in foam" {
  var station = station_under_wall(each(0..10))
  station.site.water_height = 0.0
  for minute in 1..=120 {
    expect station.stale_at(170_000, within_mm: 11).age == minute * 1m
  }

  station.site.water_height = 200.0
  station.run(2)
  for _ in 0..58 { expect station.grade_of_water(within_mm: 11) != :poor }
}

test "water that rises past a wall is trusted below it and above it" {
  var station = station_under_wall(each(0..10))
  for level_mm in 170_010..=176_000 by 10 {
    station.site.water_mm = level_mm
    if 174_500 < level_mm < 175_400 {
      station.run(1)
    } else {
      expect station.grade_of_water(within_mm: 11) != :poor
    }
  }
}

type Learning = by_shots | before_restart | on_request

// The wall is up to 900 mm long, and from 200 mm to 8 m above the water.
test "no wall is trusted in foam, however it was learned, and the water is afterward" (
  seed: u32,
  learning: Learning,
) {
  var rng = random.new(seed)
  var station = Station.reservoir(155_000, seed)
  station.add_wall(
    155_000 + rng.between(200, if rng.chance(0.5) { 600 } else { 8000 }),
    ledge_count: rng.between(2, 16),
    gap_mm: rng.between(20, 60),
    height: 20.0 + 160.0 * rng.float(),
  )

  station.run(if learning == :on_request { 1 } else { 30 })
  if learning == :on_request { _ = station.gauge.learn_obstacles(29_900) }
  if learning == :before_restart { station.restart() }

  station.site.water_height = 0.0
  for minute in 1..=60 {
    if learning == :by_shots {
      expect station.stale_at(155_000, within_mm: 11).age == minute * 1m
    } else {
      station.expect_untrusted()
    }
  }

  station.site.water_height = 200.0
  if learning == :by_shots {
    for _ in 0..20 { expect station.grade_of_water(within_mm: 11) != :poor }
  }
}
