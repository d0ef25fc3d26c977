import echogauge { Config, FixedEcho, Gauge }
import ../simulator { Obstacle }
import ./station { Station, config }

// Ten rungs, from 175 m down to 172.3 m.
fn station_with_ladder(water_mm: Int, rung_height: F64) -> Station {
  var station = Station.new(water_mm)
  station.site.add_ladder(175_000, 10, rung_height)
  station.settle()
  station
}

// Moves the water 10 mm a shot. Expects each level to be near it, and any gap to be short.
fn move_water(edit station: Station, to_mm: Int) {
  var gap = 0
  while station.site.water_mm != to_mm {
    station.site.water_mm += 10 * (to_mm - station.site.water_mm).sign()
    if station.shoot(30s) is :fresh(fresh) {
      expect (fresh.level_mm - station.site.water_mm).abs() <= 60
      gap = 0
    } else {
      gap += 1
      expect gap <= 12
    }
  }
}

test "every rung is learned, and nothing else" {
  station = station_with_ladder(171_000, each(30.0, 350.0))
  known = station.gauge.fixed_echoes()
  expect known.size == 10
  for rung, fixed in known { expect (fixed.distance_mm - (5000 + 300 * rung)).abs() <= 17 }
}

test "when foam hides the water, no rung is taken for it" {
  var station = station_with_ladder(172_150, each(30.0, 200.0, 350.0))
  station.site.water_height = 0.0
  for _ in 0..10 {
    expect station.shoot(1h) is :stale(stale) and stale.reason == :no_echo
  }

  station.site.water_height = 200.0
  station.expect_water(within_mm: 3, pause: 10s)
}

test "the water is followed up past the rungs, and down again" {
  var station = station_with_ladder(172_150, each(40.0, 200.0, 600.0))
  move_water(edit station, 173_050)
  station.expect_water(within_mm: 3, pause: 10s)
  move_water(edit station, 172_150)
  station.expect_water(within_mm: 3, pause: 10s)
}

test "falling water is followed past rungs that were never seen" {
  var station = station_with_ladder(175_150, each(40.0, 200.0, 600.0))
  move_water(edit station, 174_250)
  station.expect_water(within_mm: 3, pause: 10s)
  expect station.gauge.fixed_echoes().size >= 3
}

test "water that rests just over a rung is still measured" {
  var station = station_with_ladder(172_200, each(40.0, 600.0))
  move_water(edit station, 172_310)
  for _ in 0..20 { station.expect_water(within_mm: 3, pause: 10s) }
}

test "still water is never learned" {
  var station = Station.new(172_000)
  station.settle()
  for _ in 0..300 { station.expect_water(within_mm: 3, pause: 1h) }
  expect station.gauge.fixed_echoes() == []
}

test "water that has jumped isn't learned while it waits to be confirmed" {
  var station = Station.new(171_000, setup: Config { ..config, confirmations: 8 })
  station.settle()
  station.site.water_mm = 173_000
  for _ in 0..7 { expect station.shoot(10s) is :stale(_) }
  station.expect_water(within_mm: 3, pause: 10s)
  expect station.gauge.fixed_echoes() == []
}

test "a loud new obstacle is learned, and the water isn't lost" {
  var station = Station.new(171_000)
  station.settle()
  station.site.obstacles = [Obstacle { level_mm: 173_000, height: 1500.0 }]
  for _ in 0..5 { station.expect_water(within_mm: 3, pause: 10s) }
  expect station.gauge.fixed_echoes().size == 1
}

test "a gauge that starts in foam leaves the ladder once it hears the water" {
  var station = Station.new(171_000)
  station.site.add_ladder(175_000, 10, 300.0)
  station.site.water_height = 0.0
  station.run(10, pause: 10s)

  station.site.water_height = 200.0
  station.settle()

  // The lowest rung was the surface, and could still be the water until the new surface has moved.
  expect station.gauge.fixed_echoes().size == 9
  for _ in 0..20 {
    station.site.water_mm -= 10
    station.expect_water(within_mm: 3)
  }

  expect station.gauge.fixed_echoes().size == 10
}

test "a ladder doesn't become the water when rain starts or stops over foam" {
  var station = station_with_ladder(171_000, 100.0)
  station.site.clarity = 0.3
  for _ in 0..30 { station.expect_water(within_mm: 3, pause: 10s) }

  station.site.water_height = 0.0
  for clarity in [0.3, 1.0] {
    station.site.clarity = clarity
    for _ in 0..5 { expect station.shoot(1h) is :stale(_) }
  }
}

test "a gauge that restarts in foam with its old map waits for the water" {
  var station = station_with_ladder(171_000, 300.0)
  station.restart()
  station.site.water_height = 0.0
  for _ in 0..10 { expect station.shoot(10s) == :unknown(:no_echo) }

  station.site.water_height = 200.0
  station.settle()
}

test "a surveyed beam doesn't drown out the water" {
  var station = Station.new(171_000)
  station.site.obstacles = [Obstacle { level_mm: 173_000, height: 3000.0 }]
  station.gauge = Gauge.new(config, [FixedEcho { distance_mm: 7000 }])
  station.settle()
}

test "a faint stray that outlasts the foam doesn't get the water learned" {
  var station = Station.new(172_000)
  station.site.strays = [Obstacle { level_mm: 171_000, height: 25.0 }]
  station.settle()
  station.site.water_height = 0.0
  for _ in 0..50 { station.expect_untrusted(pause: 10s) }

  station.site.water_height = 200.0
  station.settle()
  expect station.gauge.fixed_echoes() == []
}
