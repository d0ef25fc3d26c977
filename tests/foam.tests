// Strays that move while foam hides the water, so that they pass for it.

import random
import ../simulator { Obstacle }
import ./station { Station, expect_near_or_doubt }

test "water that a stray has risen with in foam isn't learned when the foam clears" {
  var station = Station.reservoir()
  station.run(20)
  station.site.water_height = 0.0
  for _ in 0..60 {
    station.site.water_mm += 4
    station.site.strays = [Obstacle { level_mm: station.site.water_mm - 2000, height: 100.0 }]
    station.run(1)
  }

  station.site.water_height = 200.0
  for _ in 0..100 { station.expect_water_or_doubt(within_mm: 20) }
  expect station.gauge.fixed_echoes() == []

  station.site.strays = []
  station.run(2)
  for _ in 0..20 { station.expect_water(within_mm: 20) }
}

// Takes a shot. Water that can be heard isn't learned, and leaves no stray trusted.
fn Station.expect_shot_spares_water(edit self, pause: Duration) {
  mapped = @fixed_near_water()
  reading = @shoot(pause)
  if @site.water_height == 0.0 { return }

  expect @fixed_near_water().all(fixed => mapped.has(fixed))
  if @site.obstacles.is_empty() { expect_near_or_doubt(reading, @site.water_mm, within_mm: 50) }
}

// How near to the water a stray may be. README.md has the limit for nearer ones that pass a rung.
fn Station.least_depth_mm(self) -> Int {
  if @site.obstacles.is_empty() { 100 } else { 160 }
}

// Has a stray take the track in the open, as foam comes, or after foam has let the water drift.
fn Station.add_random_stray(edit self, edit rng: random.Rng, pause: Duration) {
  @site.water_height = if rng.below(3) == 0 { 200.0 } else { 0.0 }
  gap = if @site.water_height == 0.0 and rng.below(2) == 0 { rng.below(20) } else { 0 }
  drift_mm = rng.between(-15, 15)
  for _ in 0..gap {
    @site.water_mm += drift_mm
    _ = @shoot(pause)
  }

  // A stray that sounds like the water can pass for it unless it's a plain fall, as README.md says.
  depth_mm = @least_depth_mm() + rng.below(1200)
  most_height = if gap == 0 and pause == 1m and depth_mm > 160 { 200.0 } else { 110.0 }
  height = 30.0 + (most_height - 30.0) * rng.float()
  @site.strays = [Obstacle { level_mm: @site.water_mm - depth_mm, height }]
  @run(4, pause)
}

test "water isn't learned however foam comes and goes, whether its stray stays or moves" (
  seed: u32,
  is_hourly: Bool,
  has_ladder: Bool,
) {
  var rng = random.new(seed)
  var station = Station.new(172_000, seed)
  if has_ladder {
    station.site.add_ladder(176_050 + rng.below(50), 24, 20.0 + 50.0 * rng.float())
  }

  station.settle()
  (pause, most_mm) = if is_hourly { (1h, 1 + rng.below(300)) } else { (1m, 1 + rng.below(30)) }
  station.add_random_stray(edit rng, pause)

  for _ in 0..6 {
    step_mm = if rng.below(3) == 0 { 0 } else { rng.between(-most_mm, most_mm) }
    is_stray_fixed = rng.below(3) == 0
    station.site.water_height = if rng.below(2) == 0 { 0.0 } else { 200.0 }
    for _ in 0..5 + rng.below(25) {
      lowest_mm = if is_stray_fixed {
        station.site.strays[0].level_mm + station.least_depth_mm()
      } else {
        170_000
      }

      move_mm =
        min(max(station.site.water_mm + step_mm, lowest_mm), 174_000) - station.site.water_mm
      if is_stray_fixed { station.site.water_mm += move_mm } else { station.move_both(move_mm) }
      station.expect_shot_spares_water(pause)
    }
  }
}

test "water that has lost the track to a stray isn't learned when foam clears by degrees" (
  seed: u32,
  is_hourly: Bool,
) {
  var rng = random.new(seed)
  var station = Station.new(172_000, seed)
  station.settle()
  pause = if is_hourly { 1h } else { 1m }
  station.add_random_stray(edit rng, pause)

  step_mm = rng.between(-20, 20)
  gain = 2.0 + 20.0 * rng.float()
  for shot in 0..100 {
    if shot < 70 { station.move_both(step_mm) }
    station.site.water_height = if shot < 50 {
      0.0
    } else {
      min(10.0 + F64(shot - 50) * gain, 200.0)
    }

    station.expect_shot_spares_water(pause)
  }
}
