// Obstacles that appear where the water could be, because the level has fallen or shots are rare.

import ../simulator { Obstacle }
import ./station { Station }

// The water has fallen by a meter, and has then moved enough for the map to learn again.
fn station_learning_after_fall() -> Station {
  var station = Station.new(171_000)
  station.settle()
  station.site.water_mm = 170_000
  station.settle()
  station.rise_by(200)
  station
}

fn Station.rise_by(edit self, rise_mm: Int) {
  for _ in 0..rise_mm / 20 {
    @site.water_mm += 20
    @run(1)
  }
}

test "after a fall, a new obstacle that could be the water waits until the level has moved" {
  (level_mm, height) = each((171_200, 20.0), (174_000, 200.0))
  var station = station_learning_after_fall()
  station.site.obstacles = [Obstacle { level_mm, height }]
  for _ in 0..100 { expect station.grade_of_water(within_mm: 20) == :poor }
  expect station.gauge.fixed_echoes() == []

  station.rise_by(400)
  expect station.grade_of_water(within_mm: 20) == :good
  expect station.knows(level_mm)
}

test "after a fall, a new obstacle that's faint and high, or above a known one, is learned" {
  var station = station_learning_after_fall()
  for (level_mm, height) in [(172_000, 60.0), (174_000, 200.0)] {
    station.site.obstacles.push(Obstacle { level_mm, height })
    for _ in 0..5 { expect station.grade_of_water(within_mm: 20) == :good }
    expect station.knows(level_mm)
  }
}

test "a loud new obstacle is learned once the level has gone back from a stray to the water" {
  var station = Station.new(172_000)
  station.settle()
  station.site.strays = [Obstacle { level_mm: 171_000, height: 100.0 }]
  station.run(5)
  station.site.strays = []
  station.run(5)
  station.rise_by(200)

  station.site.obstacles = [Obstacle { level_mm: 173_000, height: 200.0 }]
  for _ in 0..5 { expect station.grade_of_water(within_mm: 20) == :good }
  expect station.knows(173_000)
}

// With a shot an hour, the water could have risen to the bracket.
fn station_with_bracket_in_reach(seed: Int, height: F64) -> Station {
  var station = Station.reservoir(155_000, seed)
  station.run(20, pause: 1h)
  station.site.obstacles = [Obstacle { level_mm: 156_500, height }]
  station
}

fn Station.mapped_distances(self) -> List<Int> {
  @gauge.fixed_echoes().map(fixed => Int(fixed.distance_mm))
}

test "a new bracket in reach that sounds like the water waits until the level has moved 300 mm" {
  var station = station_with_bracket_in_reach(each(0..10), height: 200.0)
  for _ in 0..48 {
    expect station.grade_of_water(within_mm: 11, pause: 1h) == :poor
  }

  expect station.mapped_distances() == []

  for shot in 1..=10 {
    station.site.water_mm += 40
    expect station.grade_of_water(within_mm: 11, pause: 1h) == if shot <= 7 { :poor } else { :good }
  }

  expect station.mapped_distances() == [28_496]
}

test "a new bracket in reach that's fainter than the water is learned, and costs no good level" {
  var station = station_with_bracket_in_reach(each(0..10), height: 100.0)
  for _ in 0..48 {
    expect station.grade_of_water(within_mm: 11, pause: 1h) == :good
  }

  expect station.mapped_distances() == [28_496]

  for _ in 0..10 {
    station.site.water_mm += 40
    expect station.grade_of_water(within_mm: 11, pause: 1h) == :good
  }

  expect station.mapped_distances() == [28_496]
}
