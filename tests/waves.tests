// Waves within the ripple, under rungs that haven't been learned.

import random
import ./station { Station }

test "small waves under a ladder neither spoil the levels nor stop it being learned" {
  var station = Station.reservoir()
  station.site.add_ladder(170_160 + 29 * 300, 30, 60.0)
  first_wave_mm = each(-45, 45)
  for shot in 0..200 {
    station.site.water_mm = 170_000 + if shot % 2 == 0 { first_wave_mm } else { -first_wave_mm }
    if shot < 20 { station.run(1) } else { expect station.grade_of_water(within_mm: 20) != :poor }
  }

  for rung in 1..30 { expect station.knows(170_160 + 300 * rung) }
}

test "no waves that stay clear of a ladder's rungs spoil the levels or stop it being learned" (
  seed: u32,
  is_regular: Bool,
  is_hourly: Bool,
) {
  var rng = random.new(seed)
  mean_mm = 169_000 + rng.below(4000)
  wave_mm = rng.between(30, 48)
  lowest_mm = mean_mm + wave_mm + rng.between(95, 200)
  var station = Station.new(mean_mm, seed)
  station.site.add_ladder(lowest_mm + 7 * 300, 8, 20.0 + 280.0 * rng.float())

  // A bounce from behind the water would make its levels poor without any waves.
  station.site.bounce = 0.0
  pause = if is_hourly { 1h } else { 1m }
  for shot in 0..80 {
    is_crest = if is_regular { shot % 2 == 0 } else { rng.below(3) > 0 }
    station.site.water_mm = mean_mm + (wave_mm - rng.below(8)) * if is_crest { 1 } else { -1 }
    if shot < 2 {
      _ = station.shoot(pause)
    } else {
      expect station.grade_of_water(within_mm: 20, pause) != :poor
    }
  }

  for rung in 1..8 { expect station.knows(lowest_mm + 300 * rung) }
}
