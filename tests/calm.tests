// The wait that a stray or waves start, and how calm water ends it.

import ../simulator { Obstacle }
import ./station { Station }

// Expects the water's level for all of `shot_count` shots, poor for the first 30 and then good.
fn Station.expect_wait(edit self, shot_count: Size) {
  for shot in 0..shot_count {
    expect @grade_of_water() == if shot < 30 { :poor } else { :good }
  }
}

fn Station.expect_learning(edit self) {
  @site.obstacles.push(Obstacle { level_mm: 175_000, height: 60.0 })
  @run(5)
  expect @knows(175_000)
}

test "still water is good again 30 levels after a stray that took the track" {
  var station = Station.reservoir()
  station.run(20)
  station.site.strays = [Obstacle { level_mm: 168_000, height: 100.0 }]
  station.run(10)

  station.site.strays = []
  for _ in 0..2 { expect station.shoot(1m) is :stale(_) }
  station.expect_wait(598)
  station.expect_learning()
}

test "so it is after one shot of a faint stray just behind it" {
  var station = Station.reservoir()
  station.run(20)
  station.site.strays = [Obstacle { level_mm: 169_850, height: 40.0 }]
  station.run(1)

  station.site.strays = []
  station.expect_wait(600)
}

test "so it is after an hour of waves under a rung" {
  var station = Station.reservoir()
  station.site.add_ladder(170_100 + 29 * 300, 30, 60.0)
  station.run(20)
  first_wave_mm = each(-45, 45)
  for shot in 0..60 {
    station.site.water_mm = 170_000 + if shot % 2 == 0 { first_wave_mm } else { -first_wave_mm }
    station.run(1)
  }

  station.site.water_mm = 170_000
  station.run(34)
  for _ in 34..600 { expect station.grade_of_water() == :good }
}

test "a stray that stays is never trusted, in foam or out of it" {
  var station = Station.reservoir()
  station.run(20)
  station.site.strays = [Obstacle { level_mm: 168_000, height: 100.0 }]
  for (shot_count, water_height) in [(300, 200.0), (100, 0.0), (100, 200.0)] {
    station.site.water_height = water_height
    for _ in 0..shot_count { station.expect_untrusted() }
  }

  expect station.gauge.fixed_echoes() == []
}
