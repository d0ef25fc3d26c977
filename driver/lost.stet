// Remembers where the water could be, if a stray took the track while the water was silent.
//
// A stray that comes by way of the water moves as the water does, and foam can last for any length
// of time. So neither moving nor waiting shows that the level is the water's.

import ./bounce { is_bounce }
import ./config { Config }
import ./echo { Echo }
import ./fixed_map { FixedMap }
import ./sound { Distance, max_distance_mm }
import ./step { Step }
import ./strength { is_as_loud, is_fainter }
import ./thresholds { still_mm }

pub type Lost {
  // How far above the level an echo could be the water. A stray is no louder than its water, so a
  // loud echo is suspected more readily than a faint one, which foam would have to explain.
  faint_mm: Distance = 0,
  loud_mm: Distance = 0,
  // The water's strength, when the level last broke off to a fainter echo.
  strength_db: u8 = 0,
}

pub fn Lost.new() -> Lost { Lost {} }

// Takes in a step in which the level may have changed echoes.
pub fn Lost.note_step(edit self, step: Step, config: Config) {
  room_mm = room_above(step)
  if room_mm <= 0 { return }

  is_fall = step.is_fall()
  is_long_fall = is_fall and step.is_long(config)
  has_faded = step.has_faded()

  // The level may have gone from one stray to another.
  if is_long_fall { @faint_mm = min(@faint_mm + step.fall_mm(), max_distance_mm) }
  if is_fall or has_faded { @faint_mm = max(@faint_mm, room_mm) }
  if is_fall or has_faded or step.is_after_gap { @loud_mm = max(@loud_mm, room_mm) }

  // Neither waves nor foam alone do these. If the stray stays put, the water can get anywhere.
  has_broken_off = has_faded and (is_fall or step.is_after_gap)
  if has_broken_off { @strength_db = step.previous.strength_db }
  if has_broken_off or is_long_fall { @loud_mm = max_distance_mm }
}

// Takes in a step that left an echo in front, which may be the water that has risen.
pub fn Lost.note_rise(edit self, step: Step) { @loud_mm = max(@loud_mm, room_above(step)) }

// How far above the new level the water could have got.
fn room_above(step: Step) -> Int { min(step.fall_mm() + step.reach_mm, max_distance_mm) }

// Whether the water could be `found`, if `level` is a stray.
pub fn Lost.could_be(self, found: Echo, level: Echo) -> Bool {
  limit_mm = if found.is_loud_beside(level) { @loud_mm } else { @faint_mm }
  0 < Int(level.distance_mm) - found.distance_mm <= limit_mm
}

// Whether an echo has come since the last level. The map can't say, since the water may be at an
// obstacle that it has covered.
pub fn Lost.has_appeared(self, found: Echo, step: Step) -> Bool {
  // Rain that stops makes the level louder too.
  if step.was_heard_apart(found, max(step.gain_db(), 0)) { return false }
  if found.distance_mm < step.previous.nearest_mm() - still_mm { return true }

  // A farther one is what falling water has just uncovered, unless it has come down with the level,
  // or sounds as the water did while the level doesn't.
  level_db = max(step.previous.strength_db, step.water.strength_db)
  step.has_carried(found, step.previous_echoes, step.previous.distance_mm)
    or (step.fall_mm() > still_mm
      and is_as_loud(found.strength_db, @strength_db)
      and is_fainter(level_db, @strength_db))
}

// Finds an echo that could be the water, among those that `is_new` picks.
pub fn Lost.find(
  self,
  step: Step,
  map: FixedMap,
  config: Config,
  is_new: fn(Echo) -> Bool,
) -> Echo? {
  if @loud_mm == 0 { return none }

  for _, found in reverse step.echoes.all() {
    if found.distance_mm >= step.water.distance_mm { continue }

    // Faint bounces come and go with the weather.
    is_bounced = is_bounce(found, step.echoes.all(), config.bounce_loss_db)
    if is_bounced and not found.is_loud_beside(step.water) { continue }
    if @could_be(found, step.water) and is_new(found) { return found }

    // An obstacle that echoes is above the water, and so is everything in front of it.
    if not is_bounced and map.strength_at(found.distance_mm) is not none { break }
  }

  none
}
