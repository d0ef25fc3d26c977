// Picks the water from among a shot's echoes.
//
// Sound doesn't get into water, so nothing that's under it echoes. The surface is therefore the
// farthest real reflector, and not the loudest or the nearest to the last level. That's what keeps
// the gauge from staying on a rung that falling water has just uncovered.

import ./bounce { is_bounce }
import ./config { Config }
import ./echo { Echo, Echoes }
import ./track { Track }

// `follower` is within reach of the last level, and `rival` would be a jump.
pub data Choice { follower: Echo? = none, rival: Echo? = none, is_too_close: Bool = false }

pub fn choose(echoes: Echoes, track: Track, now: MonotonicTime, config: Config) -> Choice {
  candidates = echoes.filter(found => not is_bounce(found, echoes.all(), config.bounce_loss_db))
  loudest = candidates.all().max_by(found => found.strength_db) else return Choice {}
  if loudest.distance_mm < config.safety_mm { return Choice { is_too_close: true } }
  best = farthest_real(candidates.all(), config, _ => true)

  // Something loud that appears above the water doesn't make the water a stray, so long as the
  // water sounds as it did.
  usual_db = min(loudest.strength_db, track.surface?.echo.strength_db else 0)
  follower = farthest_real(candidates.all(), config, found => {
    track.allows(found, now) and not is_stray(found, usual_db, config)
  })

  is_rival =
    best is some(other) and (follower is not some(own) or other.distance_mm > own.distance_mm)
  Choice { follower, rival: if is_rival { best } else { none } }
}

fn is_stray(found: Echo, reference_db: u8, config: Config) -> Bool {
  Int(found.strength_db) + config.stray_loss_db < reference_db
}

// Of the eligible echoes, returns the farthest that isn't a stray beside the loudest.
fn farthest_real(echoes: [Echo], config: Config, is_eligible: fn(Echo) -> Bool) -> Echo? {
  var loudest_db: u8 = 0, farthest: Echo? = none
  for found in echoes {
    if is_eligible(found) and not is_stray(found, loudest_db, config) {
      loudest_db = max(loudest_db, found.strength_db)
      farthest = found
    }
  }

  farthest
}
