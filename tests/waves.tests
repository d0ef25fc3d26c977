// Waves within the ripple, under rungs that haven't been learned.

import ./station { Station }

test "small waves under a ladder neither spoil the levels nor stop it being learned" {
  var station = Station.reservoir()
  station.site.add_ladder(170_160 + 29 * 300, 30, 60.0)
  first_wave_mm = each(-45, 45)
  for shot in 0..200 {
    station.site.water_mm = 170_000 + if shot % 2 == 0 { first_wave_mm } else { -first_wave_mm }
    if shot < 20 { station.run(1) } else { expect station.grade_of_water() != :poor }
  }

  for rung in 1..30 { expect station.knows(170_160 + 300 * rung) }
}
