// A gauge and its simulated reservoir, for the other tests to share. A helper that takes shots
// waits a minute before each, unless it's given another pause.

import echogauge { Config, FixedEcho, Gauge, Grade, Reading, Stale }
import random
import ../simulator { Obstacle, Simulator }
import ../transducer { Transducer }

// The gauge is at 180 m, and hears down to 168 m.
pub const config = Config { elevation_mm: 180_000, range_mm: 12_000 }

pub data Station {
  gauge: Gauge,
  site: Simulator,
  now: MonotonicTime = MonotonicTime.distant_past(),
}

pub fn Station.new(water_mm: Int, seed: Int = 0, setup: Config = config) -> Station {
  Station { gauge: Gauge.new(setup), site: Simulator.new(setup.elevation_mm, water_mm, seed) }
}

// Rungs are from a tenth to one and a half times as loud as the water. The mounting, the air and
// the size of a transfer vary too.
pub fn Station.add_random_ladder(edit self, edit rng: random.Rng) {
  @site.add_ladder(178_000 - rng.below(300), 32, 20.0 + 280.0 * rng.float())
  @site.bounce = 0.4 * rng.float()
  @site.air_celsius = 50.0 * rng.float() - 10.0
  @site.burst = 1 + rng.below(300)
}

pub fn Station.shoot(edit self, pause: Duration) -> Reading {
  @now += pause
  with Transducer = edit @site { @gauge.measure(@now) }
}

pub fn Station.fixed_near_water(self) -> List<FixedEcho> {
  distance = @site.elevation_mm - @site.water_mm
  @gauge.fixed_echoes().filter(fixed => (fixed.distance_mm - distance).abs() <= 50)
}

// Finds the water with ten quick shots, and expects the last to be right to 3 mm.
pub fn Station.settle(edit self) {
  @run(9, pause: 10s)
  @expect_water(within_mm: 3, pause: 10s)
}

// The gauge is at 185 m with its default settings, over still water.
pub fn Station.reservoir(water_mm: Int = 170_000, seed: Int = 0) -> Station {
  Station.new(water_mm, seed, Config { elevation_mm: 185_000 })
}

pub fn Station.low_water() -> Station { Station.reservoir(155_000) }

// The gauge is at 185 m, and its target is a plate that's half as loud as the water.
pub fn Station.with_target(
  water_mm: Int = 155_000,
  target_mm: Int = 4000,
  seed: Int = 0,
) -> Station {
  var station = Station.new(water_mm, seed, Config { elevation_mm: 185_000, target_mm })
  station.site.obstacles = [Obstacle { level_mm: 185_000 - target_mm, height: 100.0 }]
  station
}

// Takes some shots, whatever they give.
pub fn Station.run(edit self, shot_count: Size, pause: Duration = 1m) {
  for _ in 0..shot_count { _ = @shoot(pause) }
}

// Takes a shot, expects a fresh level near this one, and returns its grade.
pub fn Station.grade_at(edit self, level_mm: Int, within_mm: Int, pause: Duration = 1m) -> Grade {
  reading = @shoot(pause)
  :fresh(fresh) = reading else panic("no level: {reading}")
  expect (fresh.level_mm - level_mm).abs() <= within_mm
  fresh.grade
}

// The same, for the water's true level.
pub fn Station.grade_of_water(edit self, within_mm: Int, pause: Duration = 1m) -> Grade {
  @grade_at(@site.water_mm, within_mm, pause)
}

// The same, at any grade.
pub fn Station.expect_water(edit self, within_mm: Int, pause: Duration = 1m) {
  _ = @grade_of_water(within_mm, pause)
}

// Takes a shot, expects a stale reading near this level, and returns it.
pub fn Station.stale_at(edit self, level_mm: Int, within_mm: Int, pause: Duration = 1m) -> Stale {
  reading = @shoot(pause)
  :stale(stale) = reading else panic("not stale: {reading}")
  expect (stale.level_mm - level_mm).abs() <= within_mm
  stale
}

// Expects the gauge to report this error in its thermometer, to within 3 tenths of a degree.
pub fn Station.expect_error(self, tenths: Int) {
  expect @gauge.correction() is some(correction)
    and (correction.thermometer_error_tenths - tenths).abs() <= 3
}

// Takes a shot, and returns whether that shot measured the correction in use.
pub fn Station.hears_target(edit self) -> Bool {
  _ = @shoot(1m)
  @has_heard_target()
}

// The same, for the shot that was last taken.
pub fn Station.has_heard_target(self) -> Bool { @gauge.correction()?.measured_at == @now }

// Takes a shot, and expects no level that a dispatcher would act on.
pub fn Station.expect_untrusted(edit self, pause: Duration = 1m) {
  expect @shoot(pause) is not :fresh(fresh) or fresh.grade == :poor
}

// The simulator has no wall, so this is a row of ledges whose echoes run together.
pub fn Station.add_wall(edit self, foot_mm: Int, ledge_count: Size, gap_mm: Int, height: F64) {
  for ledge in reverse 0..ledge_count {
    @site.obstacles.push(Obstacle { level_mm: foot_mm + gap_mm * ledge, height })
  }
}

// Starts a new gauge with the old one's map.
pub fn Station.restart(edit self) { @gauge = Gauge.new(@gauge.config, @gauge.fixed_echoes()) }

// Whether the map has an obstacle within one of its steps of this level.
pub fn Station.knows(self, level_mm: Int) -> Bool {
  @gauge.fixed_echoes()
    .any(fixed => (@site.elevation_mm - fixed.distance_mm - level_mm).abs() <= 32)
}

// Asks for the obstacles down to a distance, and expects these to be new, to within 20 mm.
pub fn Station.expect_learned(edit self, down_to_mm: Int, distances: [Int]) {
  learned = @gauge.learn_obstacles(down_to_mm)
  expect learned.size == distances.size
  for index, fixed in learned {
    expect (fixed.distance_mm - distances[index]).abs() <= 20 and @gauge.fixed_echoes().has(fixed)
  }
}

// Expects any good or fair level to be near this one.
pub fn expect_near_or_doubt(reading: Reading, level_mm: Int, within_mm: Int) {
  :fresh(fresh) = reading else return
  expect fresh.grade == :poor or (fresh.level_mm - level_mm).abs() <= within_mm
}

// Takes a shot, and expects any good or fair level to be the water's.
pub fn Station.expect_water_or_doubt(edit self, within_mm: Int, pause: Duration = 1m) {
  expect_near_or_doubt(@shoot(pause), @site.water_mm, within_mm)
}

// With a stray holding the track, raises the water to 70 mm over a plate at 181 m, and leaves it
// there. It mustn't set the correction or be learned, and the stray mustn't be trusted.
pub fn Station.flood_plate_with_stray(edit self, step_mm: Int) {
  @run(5)
  known = @gauge.fixed_echoes()
  for _ in 0..(181_070 - @site.water_mm) / step_mm + 40 {
    @site.water_mm = min(@site.water_mm + step_mm, 181_070)
    @expect_untrusted()
    expect @gauge.fixed_echoes() == known
    if @site.water_mm >= 181_000 { expect not @has_heard_target() }
  }
}

// Moves the water, and its stray with it.
pub fn Station.move_both(edit self, step_mm: Int) {
  @site.water_mm += step_mm
  @site.strays[0].level_mm += step_mm
}
