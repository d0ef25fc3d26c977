// Strays that take the track without a plain fall, because the water moves as they come.

import ../simulator { Obstacle }
import ./station { Station }

// Takes a shot. Nothing is learned, and a trusted level is within 11 mm of the water.
fn Station.expect_unfooled(edit self, pause: Duration) {
  if @shoot(pause) is :fresh(fresh) {
    expect fresh.grade == :poor or (fresh.level_mm - @site.water_mm).abs() <= 11
  }

  expect @gauge.fixed_echoes() == []
}

// The water rises as a stray comes. Returns two shots after that has gone.
fn station_after_stray(
  water_mm: Int,
  stray_mm: Int,
  shot_count: Size,
  pause: Duration,
  seed: Int,
) -> Station {
  var station = Station.reservoir(155_000, seed)
  for _ in 0..20 { station.expect_unfooled(pause) }

  station.site.water_mm = water_mm
  station.site.strays = [Obstacle { level_mm: stray_mm, height: 150.0 }]
  for _ in 0..shot_count { station.expect_unfooled(pause) }

  station.site.strays = []
  for _ in 0..2 { station.expect_unfooled(pause) }
  station
}

test "water that rises as a stray comes just behind it isn't learned, and is trusted again" {
  var station = station_after_stray(155_050, 154_930, 10, 1m, each(0..10))
  for shot in 3..=60 {
    expect station.corrected_grade() != :poor or shot < 35
    expect station.gauge.fixed_echoes() == []
  }
}

test "nor is water that rises a meter in an hour, as a stray takes its old place" {
  var station = station_after_stray(156_000, 155_000, 6, 1h, each(0..10))
  for _ in 3..=24 {
    expect station.shoot(1h) is :fresh(fresh) and (fresh.level_mm - 156_000).abs() <= 11
    expect station.gauge.fixed_echoes() == []
  }
}
