// Generated floods, in which every reading is compared with the simulator's true level.

import echogauge { Config }
import random
import ../simulator { Fault }
import ./station { Station }

fn station_with_random_ladder(edit rng: random.Rng) -> Station {
  var station = Station.new(169_000 + rng.below(6000), rng.below(1000))
  station.add_random_ladder(edit rng)
  station
}

fn follow_flood(seed: u32) {
  var rng = random.new(seed)
  var station = station_with_random_ladder(edit rng)
  station.run(10, pause: 10s)

  // A rung that's this near at the start may not get learned, and bounces can hide the water again.
  first_rung = copy station.site.obstacles.first_where(
    rung => 0 < rung.level_mm - station.site.water_mm <= 200
  )

  rise_mm = 8 + rng.below(8)
  var last: (Int, MonotonicTime)? = none, fresh_count = 0, has_found_water = false
  for shot in 0..150 {
    is_foamy = shot % 50 >= 45
    station.site.water_mm += rise_mm
    station.site.water_height = if is_foamy { 0.0 } else { 200.0 }
    station.site.air_celsius += 0.05
    station.site.fault = if rng.below(20) == 0 { rng.choice(Fault.all) } else { none }

    mapped = station.fixed_near_water()
    reading = station.shoot(30s + rng.below(1_000_000) * 1us)
    if not is_foamy { expect station.fixed_near_water() == mapped }

    match reading {
      :fresh(fresh) => {
        expect station.site.fault is none
        error_mm = (fresh.level_mm - station.site.water_mm).abs()
        has_found_water = has_found_water or error_mm <= 70
        is_on_first_rung = error_mm > 70
          and first_rung is some(rung)
          and (fresh.level_mm - rung.level_mm).abs() <= 20
        if has_found_water and not is_on_first_rung {
          expect not is_foamy and error_mm <= if fresh.grade == :good { 20 } else { 70 }
        } else {
          // The gauge may start with the water under a pile of bounces, and has to own up to it.
          expect fresh.grade == :poor and shot < 20
        }

        last = (fresh.level_mm, station.now)
        fresh_count += 1
      }
      :stale(stale) => if last is some((level_mm, at)) {
        expect stale.level_mm == level_mm and stale.age == station.now - at
      }
      :unknown(_) => expect last is none
    }
  }

  expect fresh_count >= 80
}

test "a rising flood is followed through ladders, foam and faults" (seed: u32) {
  follow_flood(seed)
}

test "a rising flood is followed in the scenes that once went wrong" {
  follow_flood(each(70, 1_480_444_618, 1_065_971_545, 3_687_693_546))
}

test "waves within the ripple are followed, and never learned" (seed: u32) {
  var rng = random.new(seed)
  var station = Station.new(172_000, seed)
  station.settle()
  for _ in 0..100 {
    station.site.water_mm = 172_000 + rng.between(-45, 45)
    station.expect_water(within_mm: 3, pause: 1s)
  }

  expect station.gauge.fixed_echoes() == []
}

test "a whole season's rise, from 145 m to 175 m, is followed at the longest range" {
  set_time_limit(120s)
  var station = Station.new(145_000, setup: Config { elevation_mm: 204_000, range_mm: 60_000 })
  station.site.add_ladder(202_150, 195, 40.0)
  station.settle()
  while station.site.water_mm < 175_000 {
    station.site.water_mm += 71
    station.expect_water(within_mm: 20, pause: 5m)
  }
}
