// Strays that move while foam hides the water, so that they pass for it.

import ../simulator { Obstacle }
import ./station { Station }

test "water that a stray has risen with in foam isn't learned when the foam clears" {
  var station = Station.reservoir()
  station.run(20)
  station.site.water_height = 0.0
  for _ in 0..60 {
    station.site.water_mm += 4
    station.site.strays = [Obstacle { level_mm: station.site.water_mm - 2000, height: 100.0 }]
    station.run(1)
  }

  station.site.water_height = 200.0
  for _ in 0..100 { station.expect_water_or_doubt(1m) }
  expect station.gauge.fixed_echoes() == []

  station.site.strays = []
  station.run(2)
  for _ in 0..20 { _ = station.grade_of_water() }
}
