import echogauge { Grade }
import ../simulator { Obstacle }
import ./station { Station }

fn settled() -> Station {
  var station = Station.new(172_000)
  station.settle()
  station
}

fn next_grade(edit station: Station, pause: Duration = 10s) -> Grade? {
  if station.shoot(pause) is :fresh(fresh) { fresh.grade } else { none }
}

test "the grade falls as the water sinks into the noise" {
  (height, expected) = each((200.0, some(Grade.good)), (6.0, :fair), (2.5, :poor), (0.5, none))
  var station = settled()
  station.site.water_height = height
  station.run(5, pause: 10s)
  expect next_grade(edit station) == expected
}

test "the first level after a gap is only fair" {
  var station = settled()
  station.site.fault = :misfire
  expect next_grade(edit station) is none
  station.site.fault = none
  expect next_grade(edit station) == :fair
  expect next_grade(edit station) == :good
}

test "a level is poor while a farther echo challenges it, and after that takes over" {
  var station = settled()
  station.site.strays = [Obstacle { level_mm: 170_500, height: 200.0 }]
  expect next_grade(edit station) == :poor and next_grade(edit station) == :poor
  for _ in 0..10 { expect next_grade(edit station) == :poor }
  station.site.water_height = 0.0
  expect next_grade(edit station) == :poor
}

test "the first level after a jump is only fair" {
  var station = settled()
  station.site.water_mm += each(-1500, 1500)
  for expected in [none, none, some(Grade.fair), some(Grade.good)] {
    expect next_grade(edit station) == expected
  }
}

test "water on a faint rung is fair, and on a loud one poor" {
  (height, expected) = each((30.0, Grade.fair), (200.0, :poor))
  var station = Station.new(171_700)
  station.site.obstacles = [Obstacle { level_mm: 172_000, height }]
  station.settle()
  station.site.water_mm = 171_850
  station.expect_water(within_mm: 3, pause: 10m)
  station.site.water_mm = 171_995
  expect next_grade(edit station, 10m) == expected
}

test "an echo that has run into an unknown one is only fair" {
  var station = settled()
  station.site.obstacles = [Obstacle { level_mm: 172_035, height: 100.0 }]
  expect next_grade(edit station) == :fair
}

test "a beam that's loud enough to pass for the water is poor" {
  var station = Station.new(171_000)
  station.site.obstacles = [Obstacle { level_mm: 173_000, height: 3000.0 }]
  for _ in 0..10 { station.expect_untrusted(pause: 10s) }
}

test "a rung is poor while the water behind it passes for a bounce" {
  var station = Station.new(172_000)
  station.site.add_ladder(176_000, 13, 500.0)
  for _ in 0..10 { station.expect_untrusted(pause: 10s) }
}

test "water that's well clear of a faint ladder is good" {
  var station = Station.new(174_000)
  station.site.add_ladder(178_000, 13, 50.0)
  station.settle()
  expect next_grade(edit station) == :good
}

test "water with an echo behind it is poor until it has moved, as no obstacle can" {
  var station = Station.new(172_000)
  station.site.strays = [Obstacle { level_mm: 170_500, height: 25.0 }]
  station.settle()
  expect next_grade(edit station) == :poor
  station.site.water_mm += 200
  expect next_grade(edit station, 10m) == :fair
}

test "a beam's bounce only lowers the grade of moving water when it's close behind" {
  (beam_mm, expected) = each((175_000, Grade.good), (175_950, :fair))
  var station = Station.new(172_000)
  station.site.obstacles = [Obstacle { level_mm: beam_mm, height: 350.0 }]
  station.settle()
  station.site.water_mm += 200
  expect next_grade(edit station, 10m) == expected
}

test "a rung that's too near the water to be learned is poor when foam leaves only it" {
  var station = Station.new(172_000)
  station.site.obstacles = [Obstacle { level_mm: 172_080, height: each(40.0, 200.0) }]
  station.settle()
  station.site.water_height = 0.0
  for _ in 0..20 { expect next_grade(edit station) == :poor }
}

test "a level is poor while a bounce just behind it could be the water" {
  (beam_mm, expected) = each((176_000, Grade.poor), (175_975, :fair))
  var station = Station.new(171_000)
  station.site.obstacles = [Obstacle { level_mm: beam_mm, height: 350.0 }]
  station.settle()
  station.site.water_mm = 172_180
  expect next_grade(edit station, 1h) == expected
}
