// Says how far a level can be trusted.

import ./echo { Echo }

pub type Grade = poor | fair | good

// What else is known about the shot that gave a level.
pub data Context {
  // Whether a farther echo is waiting to be confirmed as the water.
  has_rival: Bool,
  // Whether there's a faint echo from farther away. If that's the water, this is a loud obstacle.
  has_stray: Bool,
  // Whether the shot before gave a level too, and this one follows from it.
  is_continued: Bool,
}

const weak_margin_db = 6
const clear_margin_db = 12

const clean_blur_mm = 5
const wide_blur_mm = 100

// A fixed echo that's this much weaker than the water moves its echo only a little.
const dominant_db = 9

// `fixed_db` is the strength of the fixed echo at the water's distance, if there is one.
pub fn of(water: Echo, fixed_db: u8?, context: Context) -> Grade {
  is_masked = fixed_db is some(strength_db) and water.strength_db < Int(strength_db) + dominant_db
  if is_masked or context.has_rival { return :poor }
  if water.margin_db < weak_margin_db or water.blur_mm > wide_blur_mm { return :poor }

  is_alone = fixed_db is none and not context.has_stray and water.blur_mm <= clean_blur_mm
  if is_alone and water.margin_db >= clear_margin_db and context.is_continued {
    :good
  } else {
    :fair
  }
}
