// The echoes that come from the target's plate. A bird can hide it at any time, so their coming
// back says nothing about where the water is.

import ./bounce { could_add_up, is_bounce }
import ./config { Loss }
import ./echo { Echo, Echoes }
import ./strength { excess_db, is_fainter }

// The target's echo in a shot that heard it sounding as it last did beside a trusted level.
pub data Plate { echo: Echo, bounce_loss_db: Loss }

// Whether an echo in that shot is the plate's own, or one of its bounces.
pub fn Plate.explains(self, found: Echo) -> Bool {
  claim if @has_made(found) { result }
  claim if result { @could_have_made(found) }

  found == @echo or is_bounce(found, [@echo], @bounce_loss_db)
}

// Whether `found` could be an `earlier` echo with one of the plate's bounces added. If that one's
// shot had the plate as well, it had the bounce already.
pub fn Plate.has_joined(self, found: Echo, earlier: Echo, earlier_echoes: Echoes) -> Bool {
  gain_db = excess_db(found.strength_db, earlier.strength_db)
  could_add_up(found, @echo, gain_db, @bounce_loss_db) and not earlier_echoes.all().any(other => {
    other.is_in_window and not is_fainter(other.strength_db, @echo.strength_db)
  })
}

// The claims are written in terms of these, which are never compiled.

// Whether an echo is the plate's own or its double bounce.
pub spec fn Plate.has_made(self, found: Echo) -> Bool {
  found == @echo or bounce.is_double(found, @echo, @bounce_loss_db)
}

// The same, for any echo that a later trip would land on and that's as faint as a bounce.
pub spec fn Plate.could_have_made(self, found: Echo) -> Bool {
  found == @echo
    or (bounce.could_be_parent(@echo, found)
      and Int(found.strength_db) + @bounce_loss_db <= @echo.strength_db)
}

// Whether a shot has nothing in front of the water but the plate and its double bounce.
pub spec fn Plate.is_alone_above(self, water: Echo, echoes: [Echo]) -> Bool {
  every found in echoes {
    if found.distance_mm < water.distance_mm { @has_made(found) }
  }
}
