// Says how far a level can be trusted.

import ./echo { Echo }

pub type Grade = poor | fair | good

// What else is known about the shot that gave a level.
pub data Context {
  // The strength of the fixed echo at the water's distance, if there is one.
  fixed_db: u8?,
  // Whether a farther echo is waiting to be confirmed as the water.
  has_rival: Bool,
  // Whether a farther echo was passed over. If that's the water, this is a loud obstacle.
  has_echo_behind: Bool,
  // Whether the echo is much fainter than the water used to be.
  is_faded: Bool,
  // Whether the shot before gave a level too, and this one follows from it.
  is_continued: Bool,
}

const weak_margin_db = 6
const clear_margin_db = 12

const clean_blur_mm = 5
const wide_blur_mm = 100

// A fixed echo that's this much weaker than the water moves its echo only a little.
const dominant_db = 9

pub fn of(water: Echo, context: Context) -> Grade {
  is_masked = context.fixed_db is some(fixed_db) and water.strength_db < Int(fixed_db) + dominant_db
  if is_masked or context.has_rival { return :poor }
  if water.margin_db < weak_margin_db or water.blur_mm > wide_blur_mm { return :poor }

  if context.fixed_db is not none or water.blur_mm > clean_blur_mm { return :fair }
  if context.has_echo_behind or not context.is_continued { return :fair }
  if context.is_faded or water.margin_db < clear_margin_db { return :fair }
  :good
}
