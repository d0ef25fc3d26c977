// A wait keeps the map from learning, until the level has shown that it's the water's. This module
// says what a wait remembers and what ends it. displaced.stet says what starts one.

import ./echo { Echo, Echoes }
import ./fixed_map { FixedMap }
import ./lost { Lost }
import ./old_surface { OldSurface }
import ./sound { Distance }
import ./step { Step }
import ./surface { sounds_fixed }
import ./thresholds { apart_mm, still_mm, telling_move_mm }

// A reason to wait. The echo isn't the level's, but it may be the water's.
pub data Doubt {
  echo: Echo,
  // Whether the shot that raised the doubt heard it.
  is_heard: Bool,
  // How far the level has to move alone.
  move_mm: Int = telling_move_mm,
}

pub type Wait {
  pub old_surface: OldSurface,
  // How far the level has to move alone, from where it was in the shot of the latest doubt.
  pub readonly move_mm: Int,
  pub readonly origin_mm: Distance,
  origin_echoes: Echoes,
  // Where the water could have been without the step that began the wait.
  pub readonly lost_before: Lost,
}

pub fn Wait.new(doubt: Doubt, step: Step, lost_before: Lost) -> Wait {
  Wait {
    old_surface: OldSurface.new(doubt.echo, doubt.is_heard, step.previous_at),
    move_mm: doubt.move_mm,
    origin_mm: step.water.distance_mm,
    origin_echoes: step.echoes,
    lost_before,
  }
}

// Has the level make its move from here. A second stray mustn't undo what's known from the first.
pub fn Wait.start_over(edit self, doubt: Doubt, step: Step) {
  @old_surface.add(doubt.echo, doubt.is_heard)
  @move_mm = max(@move_mm, doubt.move_mm)
  @origin_mm = step.water.distance_mm
  @origin_echoes = step.echoes
}

// Whether the level has moved alone, or has risen well past the old surface, or is back at one that
// was never heard meanwhile.
pub fn Wait.is_ended_by(self, level: Echo) -> Bool {
  below_mm = level.distance_mm - @old_surface.nearest_mm
  (level.distance_mm - @origin_mm).abs() > @move_mm
    or below_mm < -telling_move_mm
    or (not @old_surface.was_heard and below_mm <= apart_mm)
}

// Whether an unknown echo in front of the level has come or moved since the latest doubt. What
// falling water has uncovered since then lies where the level did, or farther.
pub fn Wait.has_moved(self, found: Echo, step: Step, map: FixedMap) -> Bool {
  found.distance_mm < step.water.distance_mm
    and not sounds_fixed(found, map)
    and not step.was_in_shot(found, @origin_echoes, @origin_mm)
    and (found.distance_mm < @origin_mm - still_mm
      or step.has_carried(found, @origin_echoes, @origin_mm))
}
