import echogauge { Config, FixedEcho, Gauge }
import ../simulator { Obstacle }
import ./station { Station, config }

test "the water is found in front of its bounces" {
  var station = Station.new(each(178_500, 176_000, 174_100))
  station.site.bounce = 0.4
  station.settle()

  // After a day, every bounce is within reach of the last level.
  station.expect_water(within_mm: 3, pause: 24h)
}

test "a beam's bounce isn't taken for water that's behind the real water" {
  var station = Station.new(173_000)
  station.site.obstacles = [Obstacle { level_mm: 175_500, height: 400.0 }]
  station.settle()
  station.expect_water(within_mm: 3, pause: 24h)
}

test "water at twice the distance of a rung isn't a bounce" {
  var station = Station.new(172_000)
  station.site.obstacles = [Obstacle { level_mm: 176_000, height: each(50.0, 300.0) }]
  station.settle()
}

test "a mounting that reflects more needs a smaller loss" {
  var station = Station.new(176_000, setup: Config { ..config, bounce_loss_db: 2 })
  station.site.bounce = 0.65
  station.settle()
}

test "water in the dead zone is too close, and its bounces aren't a fall" {
  var station = Station.new(178_700)
  station.site.bounce = 0.4
  station.settle()
  station.site.water_mm = each(179_000, 179_590, 179_650, 179_800)
  for _ in 0..5 {
    expect station.shoot(1h) is :stale(stale) and stale.reason == :too_close
  }

  station.site.water_mm = 178_600
  station.expect_water(within_mm: 3, pause: 10s)
}

test "a flood in the dead zone isn't a trusted fall when rungs hide its loudest bounces" {
  var station = Station.new(178_000)
  station.site.bounce = 0.4
  station.site.add_ladder(179_520, 5, 100.0)
  station.settle()
  while station.site.water_mm < 180_000 {
    station.site.water_mm += 10
    station.expect_water_or_doubt(within_mm: 50)
  }
}

test "a flood in the dead zone isn't trusted when its fifth bounce lands on the last level" {
  var station = Station.new(178_750)
  station.site.bounce = 0.4
  station.gauge =
    Gauge.new(config, [FixedEcho { distance_mm: 500 }, FixedEcho { distance_mm: 750 }])
  station.settle()
  station.site.water_mm = 179_000
  expect station.shoot(1h) is :stale(stale) and stale.reason == :too_close

  station.site.water_mm = 179_750
  for _ in 0..5 { station.expect_untrusted(pause: 1h) }
}

test "the water's bounce is still a bounce when a beam's lands on it" {
  var station = Station.new(175_200)
  station.site.bounce = 0.4
  station.site.obstacles = [Obstacle { level_mm: 176_800, height: 400.0 }]
  station.settle()
  for _ in 0..10 { station.expect_water(within_mm: 3, pause: 10s) }
}

test "the bounces of a ladder's rungs don't add up to water" {
  var station = Station.new(173_750)
  station.site.bounce = 0.4
  station.site.add_ladder(177_900, 13, 100.0)
  station.settle()
  station.site.water_height = 0.0
  for _ in 0..10 { expect station.shoot(10s) is :stale(_) }
}

// This is a limit that README.md warns of.
test "water at two, three or four times the distance of a much louder beam gives no level" {
  var station = Station.new(171_000)
  station.settle()
  station.site.obstacles = [Obstacle { level_mm: 178_000, height: 3000.0 }]
  station.settle()

  station.site.water_mm = 180_000 - 2000 * each(2, 3, 4)
  for _ in 0..10 { expect station.shoot(1h) is :stale(_) }
  station.site.water_mm += 100
  station.expect_water(within_mm: 3, pause: 1h)
}
