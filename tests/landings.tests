// Levels that land on a known obstacle, which may only be louder than when it was learned.

import ../simulator { Obstacle }
import ./station { Station }

test "a rung that was learned in mist isn't trusted when foam comes with clear air" {
  var station = Station.reservoir()
  station.site.obstacles = [Obstacle { level_mm: 171_500, height: 60.0 }]
  station.site.clarity = 0.25
  station.run(20)

  station.site.water_height = 0.0
  station.run(each(0, 60))
  station.site.clarity = 1.0
  for _ in 0..100 { station.expect_untrusted() }

  station.site.water_height = 200.0
  station.run(2)
  for _ in 0..20 { _ = station.grade_of_water() }
}
