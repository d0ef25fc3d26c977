// Looks for water that has moved on, and left the level behind on a stray.
//
// The level is the farthest echo within reach. So a stray needs no fall of its own to take the
// track, if the water rises as it comes, or was falling already.

import ./echo { Echo, clean_blur_mm }
import ./fixed_map { FixedMap }
import ./step { Step }
import ./surface { sounds_fixed }
import ./thresholds { jitter_mm, still_mm, telling_move_mm }

// A level and the echo just in front of it, as they were when first heard together.
pub type Pair { level: Echo, front: Echo }

// Keeps a pair for as long as its level stays put.
pub fn follow_pair(pair: Pair?, step: Step) -> Pair? {
  front = try step.echoes.front_of(step.water)
  if pair is some(first)
      and step.water.is_within(first.level, jitter_mm)
      and front.is_within(first.front, telling_move_mm) {
    return first
  }

  if front.is_within(step.water, telling_move_mm) {
    Pair { level: step.water, front }
  } else {
    none
  }
}

// Finds an echo that may have risen from the level, by degrees or in this step.
pub fn find_risen(pair: Pair?, step: Step, map: FixedMap) -> Echo? {
  if pair is some(first)
      and step.echoes.front_of(step.water) is some(front)
      and Int(first.front.distance_mm) - front.distance_mm > 2 * jitter_mm
      and front.is_loud_beside(step.water)
      and is_unexplained(front, step, map) {
    return front
  }

  // A rung that was part of the last level's echo may come out of it a little way in front.
  slack_mm = if step.previous.blur_mm > clean_blur_mm { still_mm } else { jitter_mm }
  copy step.echoes.all().last_where(found => {
    found.distance_mm < step.previous.nearest_mm() - slack_mm
      and could_be_previous(found, step, map)
  })
}

// Finds one that may have moved either way. If it's lower, it may also be a rung just uncovered.
pub fn find_moved(step: Step, map: FixedMap) -> Echo? {
  copy step.echoes.all().last_where(found => could_be_previous(found, step, map))
}

// Whether the level is fainter than both this echo and the last level, by more than rounding.
pub fn is_likelier(found: Echo, step: Step) -> Bool {
  step.previous.blur_mm <= clean_blur_mm
    and Int(step.water.strength_db) + 1 < min(found.strength_db, step.previous.strength_db)
}

// Whether a new echo in front of the level is within reach of the last one, and sounds as it did.
fn could_be_previous(found: Echo, step: Step, map: FixedMap) -> Bool {
  found.distance_mm < step.water.distance_mm
    and found.is_within(step.previous, step.reach_mm)
    and found.sounds_like(step.previous)
    and is_unexplained(found, step, map)
    and not step.was_heard_apart(found, max(step.gain_db(), 0))
}

fn is_unexplained(found: Echo, step: Step, map: FixedMap) -> Bool {
  not sounds_fixed(found, map) and not step.is_from_plate(found)
}
