// Two levels in a row, and the shots that gave them.

import ./config { Config }
import ./echo { Echo, Echoes }
import ./plate { Plate }
import ./sound { Distance, Shift }
import ./strength { is_fainter, is_louder }
import ./thresholds { apart_mm, still_mm, telling_move_mm }

pub data Step {
  previous: Echo,
  previous_at: MonotonicTime,
  previous_echoes: read Echoes,
  water: Echo,
  echoes: read Echoes,
  // None unless the later shot recognized it.
  plate: Plate?,
  // Whether a shot between them gave no level.
  is_after_gap: Bool,
  // How far the water could have moved between them.
  reach_mm: Distance,
  // How far the known obstacles seemed to move, as the map was stretched to fit them.
  map_shift: Shift,
}

// This is negative for a rise.
pub fn Step.fall_mm(self) -> Int { Int(@water.distance_mm) - @previous.distance_mm }

// Whether the level has fallen far enough for its old echo to be heard by itself, and learned.
pub fn Step.is_fall(self) -> Bool { @fall_mm() > apart_mm }

pub fn Step.gain_db(self) -> Int { Int(@water.strength_db) - @previous.strength_db }

pub fn Step.has_grown(self) -> Bool { is_louder(@water.strength_db, @previous.strength_db) }

pub fn Step.has_faded(self) -> Bool { is_fainter(@water.strength_db, @previous.strength_db) }

// Whether the level has moved too far for a wave, or for passing an obstacle.
pub fn Step.is_long(self, config: Config) -> Bool {
  @fall_mm().abs() > max(Int(config.ripple_mm), telling_move_mm)
}

// Such an echo is neither new nor an old surface.
pub fn Step.is_from_plate(self, found: Echo) -> Bool {
  @plate is some(known) and known.explains(found)
}

// Whether the last level's shot had this echo as well as the level's own. An echo that seems new
// starts a wait, so this allows for the thermometer's drift and for the plate's return.
pub fn Step.was_heard_apart(self, found: Echo, gain_db: Int = 0) -> Bool {
  @was_in_shot(found, @previous_echoes, @previous.distance_mm, gain_db)
    or (found.before(@map_shift) is some(undrifted)
      and @was_in_shot(undrifted, @previous_echoes, @previous.distance_mm, gain_db))
}

// Whether an earlier shot had this echo beside its level, even if the bounce of a plate that has
// come back has been added to it since.
pub fn Step.was_in_shot(
  self,
  found: Echo,
  echoes: Echoes,
  level_mm: Distance,
  gain_db: Int = 0,
) -> Bool {
  if echoes.has_beside_level(found, level_mm, gain_db) { return true }
  known = @plate else return false
  echoes.all().any(earlier => {
    earlier.distance_mm != level_mm
      and found.is_within(earlier, max(Int(found.blur_mm), still_mm))
      and known.has_joined(found, earlier, echoes)
  })
}

// Whether an echo has kept its place in front of the level, since a shot whose level was at
// `level_mm`. It then isn't an obstacle that the water has uncovered, however far down it is.
pub fn Step.has_carried(self, found: Echo, echoes: Echoes, level_mm: Distance) -> Bool {
  above_mm = Int(@water.distance_mm) - found.distance_mm
  echoes.all().any(earlier => {
    earlier.distance_mm < level_mm
      and (level_mm - earlier.distance_mm - above_mm).abs() <= still_mm
      and not @echoes.all().any(other => other.is_within(earlier, still_mm))
  })
}
