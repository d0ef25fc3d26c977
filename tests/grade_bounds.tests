// How wrong a level of each grade can be, on water that falls or rises past a ladder in any
// weather.

import echogauge { Config, Fresh }
import random
import ./station { Station, expect_near_or_doubt }

// In these scenes a poor level may be that of a rung, but not of one that's over two rungs above
// the water. That isn't a promise, as this file's last test shows.
fn expect_within_grade(fresh: Fresh, water_mm: Int) {
  error_mm = (fresh.level_mm - water_mm).abs()
  match fresh.grade {
    :good => expect error_mm <= 20
    :fair => expect error_mm <= 50
    :poor => expect error_mm <= 600
  }
}

data Weather { has_waves: Bool, has_rain: Bool, has_foam: Bool }

// The water moves by 1 to 15 mm a shot, and the gauge has never heard the rungs that it uncovers.
fn follow_water(seed: u32, is_rising: Bool, weather: Weather) {
  var rng = random.new(seed)
  var mean_mm = (if is_rising { 169_000 } else { 171_000 }) + rng.below(6000)
  var station = Station.new(mean_mm, rng.below(1000))
  station.add_random_ladder(edit rng)
  station.run(10, pause: 10s)

  step_mm = rng.between(1, 15) * if is_rising { 1 } else { -1 }
  wave_mm = if weather.has_waves { rng.between(10, 40) } else { 0 }
  var heard_mm = mean_mm, close_count = 0
  for shot in 0..150 {
    is_foamy = weather.has_foam and shot % 50 >= 45
    mean_mm += step_mm
    station.site.water_mm = mean_mm + rng.between(-wave_mm, wave_mm)
    station.site.water_height = if is_foamy { 0.0 } else { 200.0 }
    station.site.clarity = if weather.has_rain and shot % 70 >= 40 { 0.4 } else { 1.0 }
    if not is_foamy { heard_mm = station.site.water_mm }

    reading = station.shoot(30s)
    :fresh(fresh) = reading else continue
    if (fresh.level_mm - station.site.water_mm).abs() <= 50 { close_count += 1 }
    if is_foamy {
      // A rung whose echo was still mixed with the water's can't be told from it, and
      // nothing shows how the water has moved since.
      unheard_mm = (station.site.water_mm - heard_mm).abs()
      expect_near_or_doubt(reading, station.site.water_mm, within_mm: 70 + unheard_mm)
    } else {
      expect_within_grade(fresh, station.site.water_mm)
    }
  }

  expect close_count >= 60
}

test "falling water is within its grade's limit" (seed: u32, weather: Weather) {
  follow_water(seed, is_rising: false, weather)
}

test "a rung stays poor when foam silences the water that had passed for a bounce behind it" {
  weather = Weather { has_waves: false, has_rain: false, has_foam: true }
  follow_water(1_221_547_831, is_rising: false, weather)
}

test "rising water is within its grade's limit" (seed: u32, weather: Weather) {
  follow_water(seed, is_rising: true, weather)
}

test "a long fall past rungs that are louder than the water is mostly good or fair" {
  set_time_limit(120s)
  var station = Station.new(170_000, setup: Config { elevation_mm: 185_000 })
  station.site.add_ladder(181_900, 100, 280.0)
  var trusted_count = 0
  for _ in 0..1000 {
    station.site.water_mm -= 3
    :fresh(fresh) = station.shoot(1m) else continue
    expect_within_grade(fresh, station.site.water_mm)
    expect (fresh.level_mm - station.site.water_mm).abs() <= 200
    if fresh.grade != :poor { trusted_count += 1 }
  }

  expect trusted_count >= 667
}

test "a first start under rungs that are louder than the water can be meters out, but only as poor" {
  var station = Station.new(165_926, seed: 2, setup: Config { elevation_mm: 185_000 })
  station.site.air_celsius = 25.0
  station.site.add_ladder(181_754, 100, 270.0)
  for shot in 0..200 {
    reading = station.shoot(1m)
    is_far = reading is :fresh(fresh) and (fresh.level_mm - station.site.water_mm).abs() > 600
    expect_near_or_doubt(reading, station.site.water_mm, within_mm: 600)

    // The rising water passes for the rungs' bounces in these three spells, and a rung that's
    // nearly 9 m up takes the level. They're pinned so that the scene keeps showing the limit, and
    // so that it doesn't get worse unnoticed.
    expect is_far == (shot is 9..=25 | 62..=68 | 78..=97)
    station.site.water_mm += 3
  }
}
