// Two levels in a row, and the shots that gave them.

import ./config { Config }
import ./echo { Echo, Echoes }
import ./plate { Plate }
import ./sound { Distance, Shift }
import ./strength { excess_db, is_fainter, is_louder }
import ./thresholds { still_mm, telling_move_mm }

pub data Step {
  previous: Echo,
  previous_at: MonotonicTime,
  previous_echoes: read Echoes,
  water: Echo,
  echoes: read Echoes,
  // None unless the later shot recognized it.
  plate: Plate?,
  // Whether a shot between them gave no level.
  is_after_gap: Bool,
  // How far the water could have moved between them.
  reach_mm: Distance,
  // How far the known obstacles seemed to move.
  drift: Shift,
}

// This is negative for a rise.
pub fn Step.fall_mm(self) -> Int { Int(@water.distance_mm) - @previous.distance_mm }

pub fn Step.gain_db(self) -> Int { Int(@water.strength_db) - @previous.strength_db }

pub fn Step.has_grown(self) -> Bool { is_louder(@water.strength_db, @previous.strength_db) }

pub fn Step.has_faded(self) -> Bool { is_fainter(@water.strength_db, @previous.strength_db) }

// The nearest echo in front of the later level.
pub fn Step.front(self) -> Echo? {
  copy @echoes.all().last_where(found => found.distance_mm < @water.distance_mm)
}

// Whether the level has moved too far for a wave, or for passing an obstacle.
pub fn Step.is_long(self, config: Config) -> Bool {
  @fall_mm().abs() > max(Int(config.ripple_mm), telling_move_mm)
}

// Such an echo is neither new nor an old surface.
pub fn Step.is_from_plate(self, found: Echo) -> Bool {
  @plate is some(known) and known.explains(found)
}

// Whether the last level's shot had this echo as well as the level's own.
pub fn Step.was_heard_apart(self, found: Echo, gain_db: Int = 0) -> Bool {
  @had_apart(@previous_echoes, @previous.distance_mm, found, gain_db)
    or (found.before(@drift) is some(undrifted)
      and @had_apart(@previous_echoes, @previous.distance_mm, undrifted, gain_db))
}

// Whether a shot whose level was at `level_mm` has another echo where `found` is. Beyond its
// flicker, that may have grown by `gain_db` since.
pub fn has_apart(echoes: Echoes, level_mm: Int, found: Echo, gain_db: Int = 0) -> Bool {
  echoes.all().any(earlier => {
    earlier.distance_mm != level_mm
      and found.is_within(earlier, still_mm + max(found.spread_mm(), earlier.spread_mm()))
      and excess_db(found.strength_db, earlier.strength_db) <= gain_db
  })
}

// The same, for one that may also have grown by the bounce of a plate that has come back.
pub fn Step.had_apart(
  self,
  echoes: Echoes,
  level_mm: Distance,
  found: Echo,
  gain_db: Int = 0,
) -> Bool {
  if has_apart(echoes, level_mm, found, gain_db) { return true }
  known = @plate else return false
  echoes.all().any(earlier => {
    earlier.distance_mm != level_mm
      and found.is_within(earlier, max(Int(found.blur_mm), still_mm))
      and known.has_joined(found, earlier, echoes)
  })
}

// Whether an echo has kept its place in front of the level, since a shot whose level was at
// `level_mm`. It then isn't an obstacle that the water has uncovered, however far down it is.
pub fn Step.has_carried(self, found: Echo, echoes: Echoes, level_mm: Distance) -> Bool {
  above_mm = Int(@water.distance_mm) - found.distance_mm
  echoes.all().any(earlier => {
    earlier.distance_mm < level_mm
      and (level_mm - earlier.distance_mm - above_mm).abs() <= still_mm
      and not @echoes.all().any(other => other.is_within(earlier, still_mm))
  })
}
