// A plate that goes unheard and comes back, and the echoes that mustn't be taken for it.

import ../simulator { Obstacle }
import ./station { Station }

// The water comes back fainter, so from then on a loud new echo at any height could be the water.
fn after_foam(plate_height: F64 = 100.0, others: [Obstacle] = []) -> Station {
  var station = Station.with_target()
  station.site.obstacles[0].height = plate_height
  station.site.obstacles.extend(others)
  station.run(20)
  station.site.water_height = 0.0
  station.run(5)
  station.site.water_height = 120.0
  station.run(60)
  station
}

fn Station.hide_plate(edit self, shot_count: Size) {
  plate = @site.obstacles.remove(0)
  @run(shot_count)
  @site.obstacles.insert(0, plate)
}

fn Station.expect_good_through_sunrise(edit self) {
  for shot in 1..=600 {
    @site.thermometer_error = 3.0 * F64(shot) / 600.0
    expect @grade_of_water(within_mm: 11) == :good and @has_heard_target()
  }

  @expect_error(30)
}

test "a plate that's hidden for a shot after foam costs nothing, and nor does its loud bounce" {
  var station = after_foam(plate_height: each(100.0, 400.0))
  station.hide_plate(1)
  station.expect_good_through_sunrise()
}

test "a plate that's hidden after a sudden fall costs nothing, however long it's away" {
  var station = Station.with_target()
  station.site.obstacles[0].height = 150.0
  station.run(20)
  station.site.water_mm = 154_700
  station.run(60)
  station.hide_plate(each(1, 10, 300))
  station.expect_good_through_sunrise()
}

test "a plate that comes back with a sudden correction only waits for that to be confirmed" {
  var station = Station.with_target()
  station.site.thermometer_error = 3.0
  station.run(20)
  plates = replace(edit station.site.obstacles, [])
  for shot in 1..=60 {
    station.site.thermometer_error = 3.0 * F64(60 - shot) / 60.0
    station.run(1)
  }

  station.site.obstacles = plates
  for _ in 0..2 {
    expect station.shoot(1m) is :stale(stale) and stale.reason == :unconfirmed_correction
  }

  for _ in 0..98 {
    expect station.grade_of_water(within_mm: 11) != :poor
    station.expect_error(0)
  }
}

test "a bird after foam makes levels poor, and the target is still heard" {
  var station = after_foam()
  station.site.obstacles.push(Obstacle { level_mm: 170_000, height: 120.0 })
  for _ in 0..21 {
    expect station.grade_of_water(within_mm: 11) == :poor and station.has_heard_target()
    station.site.obstacles.truncate(1)
  }
}

test "louder water that comes back over the plate isn't learned, and its stray isn't trusted" {
  var station = Station.with_target(water_mm: 180_000)
  station.run(20)
  station.site.strays = [Obstacle { level_mm: 178_000, height: 100.0 }]
  station.site.water_height = 0.0
  station.run(60)

  (station.site.water_mm, station.site.water_height) = (181_040, 200.0)
  known = station.gauge.fixed_echoes()
  for _ in 0..100 {
    station.expect_untrusted()
    expect station.gauge.fixed_echoes() == known
  }
}

test "a plate that comes back much louder is a new echo" {
  var station = after_foam()
  station.hide_plate(1)
  station.site.obstacles[0].height = 200.0
  for _ in 0..20 { expect station.grade_of_water(within_mm: 11) == :poor }
}

test "a bird that comes with the plate is a new echo, even where a fainter bounce lands" {
  var station = after_foam()
  station.hide_plate(1)
  station.site.obstacles.push(Obstacle { level_mm: each(170_000, 177_000), height: 120.0 })
  for _ in 0..20 {
    expect station.grade_of_water(within_mm: 11) == :poor and station.has_heard_target()
  }
}

test "a wait that a bird began goes on when the plate comes back, and so does the correction" {
  var station = after_foam()
  station.site.obstacles.push(Obstacle { level_mm: 170_000, height: 120.0 })
  station.run(1)
  station.site.obstacles.truncate(1)
  station.hide_plate(1)
  for _ in 0..60 {
    expect station.grade_of_water(within_mm: 11) == :poor and station.has_heard_target()
  }
}

test "the plate's return starts no wait, so one that was forgotten is learned again" {
  var station = after_foam()
  station.hide_plate(300)
  expect not station.knows(181_000)
  station.run(3)
  expect station.knows(181_000)
}

test "a forgotten plate that comes back as the water falls isn't the old surface" {
  var station = Station.with_target()
  station.run(20)
  station.hide_plate(300)
  station.site.water_mm -= 300
  station.run(2)
  for _ in 0..20 { expect station.grade_of_water(within_mm: 11) != :poor }
}

test "the plate's bounce isn't the old surface when the water falls away from it" {
  var station = Station.with_target(water_mm: 177_000)
  station.run(20)
  station.site.water_mm -= each(120, 300)
  station.run(2)
  for _ in 0..20 { expect station.grade_of_water(within_mm: 11) != :poor }
}

test "a bracket isn't new when the plate's bounce joins its echo again" {
  var station = after_foam(plate_height: 300.0, others: [
    Obstacle { level_mm: 177_000 + each(-20, 0, 10), height: each(80.0, 150.0) },
  ])
  station.hide_plate(each(1, 300))
  for _ in 0..20 {
    expect station.grade_of_water(within_mm: 11) == :good and station.has_heard_target()
  }
}

test "a bracket under the plate's bounce isn't new in a wait that began without the plate" {
  var station = Station.with_target()
  station.site.obstacles[0].height = 300.0
  station.run(20)
  station.site.obstacles.push(Obstacle { level_mm: 177_000 + each(-50, 0, 30), height: 100.0 })
  station.hide_plate(300)
  station.site.water_mm -= 300
  station.hide_plate(10)
  for _ in 0..20 {
    expect station.grade_of_water(within_mm: 11) == :good and station.has_heard_target()
  }
}

test "a bracket is new if it grows by more than the plate's bounce, or with the plate there" {
  (hidden_count, height) = each((1, 400.0), (0, 220.0))
  var station =
    after_foam(plate_height: 300.0, others: [Obstacle { level_mm: 177_000, height: 80.0 }])
  station.hide_plate(hidden_count)
  station.site.obstacles[1].height = height
  expect station.grade_of_water(within_mm: 11) == :poor
}

test "a bird near the plate that sounds like it stops the correction while levels are poor" {
  var station = after_foam()
  station.site.obstacles.push(Obstacle { level_mm: 180_700, height: 100.0 })
  station.run(1)
  station.site.obstacles.truncate(1)
  for _ in 0..60 {
    expect station.grade_of_water(within_mm: 11) == :poor and not station.has_heard_target()
  }

  for _ in 0..32 {
    station.site.water_mm += 10
    station.run(1)
  }

  expect station.grade_of_water(within_mm: 11) == :good and station.has_heard_target()
}

test "a plate that was partly hidden for one trusted shot stops the correction until a move" {
  var station = after_foam()
  station.site.obstacles[0].height = 50.0
  expect station.grade_of_water(within_mm: 11) == :good

  station.site.obstacles[0].height = 100.0
  station.run(1)
  for _ in 0..60 {
    expect station.grade_of_water(within_mm: 11) == :poor and not station.has_heard_target()
  }

  for _ in 0..32 {
    station.site.water_mm += 10
    station.run(1)
  }

  expect station.grade_of_water(within_mm: 11) == :good and station.has_heard_target()
}

test "a loud plate's bounce makes high water poor, and that of one 6 dB under the water doesn't" {
  (height, is_poor) = each((300.0, true), (100.0, false))
  var station = Station.with_target(water_mm: 179_000)
  station.site.obstacles[0].height = height
  station.run(2)
  for _ in 0..60 {
    expect (station.grade_of_water(within_mm: 11) == :poor) == is_poor
  }
}
