// Picks the water from among a shot's echoes.
//
// Sound doesn't get into water, so nothing that's under it echoes. The surface is therefore the
// farthest real reflector, and not the loudest or the nearest to the last level. That's what keeps
// the gauge from staying on a rung that falling water has just uncovered.

import ./bounce { is_bounce }
import ./config { Config }
import ./echo { Echo, Echoes }
import ./fixed_map { FixedMap }
import ./sound { Shift }
import ./strength { flicker_db, is_as_loud, is_louder }
import ./thresholds { hidden_mm }
import ./track { Track }

// How far falling water can get from a rung that it has uncovered, before it's heard by itself.
const adjacent_mm = 200

// How far the water can get while it passes for a bounce.
const close_behind_mm = 500

// Whether an echo behind the chosen one might be the water. One that's `:distant` has been
// explained as a fixed echo or a bounce, and is too far for tracked water to have slipped off to.
// One that's `:adjacent` is where the water would be if it had just uncovered a rung. One
// that's `:parting` is there too, and was only passed over for being so much fainter.
pub type Behind = nothing | distant | suspect | adjacent | parting

// `follower` is within reach of the last level, and `rival` would be a jump.
pub data Choice {
  follower: Echo? = none,
  rival: Echo? = none,
  behind: Behind = :nothing,
  is_too_close: Bool = false,
}

// How an echo compares with the fixed echo at its distance.
type Likeness = unmapped | louder | same | quieter

// `usual_db` is the strength that the water is known to have had. `shift` is a correction that the
// map may not have caught up with.
pub fn choose(
  echoes: Echoes,
  map: FixedMap,
  shift: Shift?,
  track: Track,
  usual_db: u8,
  now: MonotonicTime,
  config: Config,
) -> Choice {
  claim if result.follower is some(own) {
    qualifies(own, echoes.all(), map, config) and track.allows(own, now)
  }

  claim if result.rival is some(other) { qualifies(other, echoes.all(), map, config) }
  claim if result.follower is some(own) { is_admitted(own, map, shift, track) }
  claim if result.rival is some(other) { is_admitted(other, map, shift, track) }

  claim every water in echoes.all() {
    if is_lone(water, echoes.all(), map, config) and is_admitted(water, map, shift, track) {
      not result.is_too_close
        and if track.allows(water, now) {
          result.follower == water and result.rival is none
        } else {
          result.follower is none and result.rival == water
        }
    }
  }

  // Water that reaches an obstacle adds to its echo, or replaces it with a louder one. Only water
  // that has been followed there can be in the target's window.
  candidates = echoes.filter(found => {
    likeness(found, map) is :unmapped | :louder
      and (not found.is_in_window or is_beside_last(found, track))
      and not sounded_fixed(found, map, shift)
      and not is_bounce(found, echoes.all(), config.bounce_loss_db)
  })

  loudest = candidates.all().max_by(found => found.strength_db)
  if loudest is some(near) and near.distance_mm < config.safety_mm {
    return Choice { is_too_close: true }
  }

  // Something loud that appears above the water doesn't make the water a stray, so long as the
  // water sounds as it did.
  reference_db = min(loudest?.strength_db else 0, usual_db)
  follower = farthest_real(candidates.all(), usual_db, config, found => {
    track.allows(found, now) and not is_stray(found, reference_db, config)
  }) else over_obstacle(echoes.all(), map, shift, track, usual_db, now, config)

  best = farthest_real(candidates.all(), usual_db, config, _ => true)
    else return Choice { follower }
  is_rival = follower is not some(own) or best.distance_mm > own.distance_mm
  var behind = look_behind(best, echoes.all(), config)
  if behind != :adjacent and candidates.all().last() != best { behind = :suspect }
  if candidates.all().any(found => 0 < Int(found.distance_mm) - best.distance_mm <= adjacent_mm) {
    behind = :parting
  }

  Choice { follower, rival: if is_rival { best } else { none }, behind }
}

// Looks for something that was taken for a fixed echo or another's bounce, but could be weak water.
fn look_behind(water: Echo, echoes: [Echo], config: Config) -> Behind {
  other = echoes.first_where(found => {
    found.distance_mm > water.distance_mm
      and not is_stray(found, water.strength_db, config)
      and not is_bounce(found, [water], config.bounce_loss_db)
  }) else return :nothing

  gap_mm = other.distance_mm - water.distance_mm
  if gap_mm <= adjacent_mm { return :adjacent }
  if gap_mm <= close_behind_mm { :suspect } else { :distant }
}

fn likeness(found: Echo, map: FixedMap) -> Likeness {
  claim (result == :same) == map.explains(found)
  claim (result is :unmapped | :louder)
    == not map.has_obstacle_near(found.distance_mm, Int(found.strength_db) - 3)

  fixed_db = map.strength_at(found.distance_mm) else return :unmapped
  if is_as_loud(found.strength_db, fixed_db) { return :same }
  if is_louder(found.strength_db, fixed_db) { :louder } else { :quieter }
}

pub fn sounds_fixed(found: Echo, map: FixedMap) -> Bool { likeness(found, map) == :same }

// Whether the map can't account for an echo, and could take it without changing a known obstacle.
pub fn is_new(found: Echo, map: FixedMap) -> Bool {
  likeness(found, map) is :unmapped | :louder and not map.is_taken(found.distance_mm)
}

fn sounded_fixed(found: Echo, map: FixedMap, shift: Shift?) -> Bool {
  found.before(shift) is some(earlier) and sounds_fixed(earlier, map)
}

// Finds water that has just covered an obstacle that's louder than itself. Rain makes an obstacle
// quieter too, so such an echo is a last resort, and only counts right beside the last level.
fn over_obstacle(
  echoes: [Echo],
  map: FixedMap,
  shift: Shift?,
  track: Track,
  usual_db: u8,
  now: MonotonicTime,
  config: Config,
) -> Echo? {
  farthest_real(echoes, usual_db, config, found => {
    is_beside_last(found, track)
      and likeness(found, map) == :quieter
      and not sounded_fixed(found, map, shift)
      and track.allows(found, now)
      and not is_bounce(found, echoes, config.bounce_loss_db)
  })
}

fn is_beside_last(found: Echo, track: Track) -> Bool {
  track.surface is some(last) and found.is_within(last.echo, hidden_mm)
}

pub fn is_stray(found: Echo, reference_db: u8, config: Config) -> Bool {
  Int(found.strength_db) + config.stray_loss_db < reference_db
}

// Whether an echo is so much louder than the water was that the water could pass for its stray.
pub fn drowns_water(strength_db: u8, usual_db: u8, config: Config) -> Bool {
  Int(strength_db) - usual_db > max(Int(config.stray_loss_db) - flicker_db, flicker_db)
}

// Of the eligible echoes, returns the farthest that isn't a stray beside the loudest. One that
// sounds as the water did is no stray of something that drowns the water.
fn farthest_real(
  echoes: [Echo],
  usual_db: u8,
  config: Config,
  is_eligible: fn(Echo) -> Bool,
) -> Echo? {
  claim if result is some(found) { echoes.has(found) and is_eligible(found) }
  claim if result is none {
    every found in echoes { not is_eligible(found) }
  }

  var loudest_db: u8 = 0, farthest: Echo? = none
  for index, found in echoes {
    invariant if farthest is none {
      loudest_db == 0 and every done in echoes[..index] { not is_eligible(done) }
    }

    is_drowned =
      drowns_water(loudest_db, usual_db, config) and is_as_loud(found.strength_db, usual_db)
    if is_eligible(found) and (is_drowned or not is_stray(found, loudest_db, config)) {
      loudest_db = max(loudest_db, found.strength_db)
      farthest = found
    }
  }

  farthest
}

// An echo can't be the water if it sounds like the fixed echo at its distance, or if it's where
// another's second trip would be and is as faint as that would be.
pub spec fn qualifies(found: Echo, echoes: [Echo], map: FixedMap, config: Config) -> Bool {
  echoes.has(found)
    and not map.explains(found)
    and every parent in echoes { not bounce.is_double(found, parent, config.bounce_loss_db) }
}

// What a target adds to that. An echo in its window has to be within 150 mm of the last level, and
// none may be an obstacle that a correction has just moved.
pub spec fn is_admitted(found: Echo, map: FixedMap, shift: Shift?, track: Track) -> Bool {
  not (found.before(shift) is some(earlier) and map.explains(earlier))
    and if found.is_in_window {
      track.surface is some(last) and -150 <= Int(found.distance_mm) - last.echo.distance_mm <= 150
    }
}

// Whether this is plainly the water. It's outside the safety distance, no obstacle is loud enough
// to have made it, no bounce lands on it, and each other echo is a known obstacle or a double
// bounce.
pub spec fn is_lone(water: Echo, echoes: [Echo], map: FixedMap, config: Config) -> Bool {
  echoes.has(water)
    and water.distance_mm >= config.safety_mm
    and not map.has_obstacle_near(water.distance_mm, Int(water.strength_db) - 3)
    and every other in echoes {
      not bounce.could_be_parent(other, water)
        and (other == water
          or map.explains(other)
          or any parent in echoes { bounce.is_double(other, parent, config.bounce_loss_db) })
    }
}

// The claims about a lone echo do apply to something: water in the open, with its own bounce or
// not.
pub proof fn open_water_is_lone(water: Echo, second: Echo, config: Config) {
  require water.distance_mm >= max(config.safety_mm, 1)
  claim is_lone(water, [water], FixedMap.new(), config)
  claim if bounce.is_double(second, water, config.bounce_loss_db) {
    is_lone(water, [water, second], FixedMap.new(), config)
  }
}
