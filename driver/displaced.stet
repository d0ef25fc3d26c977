// Keeps a surface out of the map after a farther echo has taken the track from it.
//
// The old surface may have been a rung with the water behind it, or the water with a stray behind
// it. They sound alike, and water that's learned can't be heard again until it moves. Nor is there
// any telling where it has got to in foam. So nothing is learned until the new surface has moved
// without it. A stray can do that too while the water is silent, so the water is still watched for.

import ./bounce { is_bounce }
import ./config { Config }
import ./echo { Echo, Echoes, clean_blur_mm }
import ./fixed_map { FixedMap }
import ./lost { Lost }
import ./outrun { Pair }
import ./sound { Distance, max_distance_mm, uncorrected }
import ./step { Step }
import ./strength { is_as_loud }
import ./surface { is_stray, sounds_fixed }
import ./thresholds { apart_mm, still_mm, telling_move_mm }
import ./track { Track }

// How far the old surface's echo is looked for, from one shot to the next.
const search_mm = 150

// Water that's moving can go unheard for longer than that, as it passes an obstacle.
const unheard_move_mm = 300

// A level that falls on this many shots in a row is falling water, and not one stray after another.
const telling_falls = 4

data Hold {
  // The nearest that the old surface has been, and whether it has been heard since it lost the
  // track.
  nearest_mm: Distance,
  was_heard: Bool,
  // Its echo when it lost the track, and the time of the last level before that.
  first: Echo,
  since: MonotonicTime,
  // A surface that the level fell from, where it was last heard. The wait may have begun with some
  // other echo, and may only be restarted by this one's bounce, which moves twice as fast.
  left: Echo?,
  // How far the level has to move alone.
  wait_mm: Int,
  // The level and the echoes of the last shot in which the level changed echoes, or something in
  // front of it moved.
  origin_mm: Distance,
  echoes: Echoes,
  // Where the water could have been without the fall that began the hold.
  lost_before: Lost,
}

pub type Displaced {
  hold: Hold? = none,
  // This outlasts the hold.
  pub readonly lost: Lost = Lost.new(),
  // How many levels in a row have been more than `apart_mm` below the one before.
  fall_count: Size = 0,
  pair: Pair? = none,
} where fall_count <= telling_falls

pub fn Displaced.new() -> Displaced { Displaced {} }

// Nothing may be learned while this is true.
pub fn Displaced.is_waiting(self) -> Bool { @hold is not none }

// Whether the surface that's being waited for has been heard since it lost the track.
pub fn Displaced.has_heard_old_surface(self) -> Bool { @hold is some(hold) and hold.was_heard }

// Whether that surface has been nearer than `distance_mm`, and was within 3 dB of this strength.
pub fn Displaced.has_heard_old_surface_like(self, strength_db: u8, distance_mm: Int) -> Bool {
  hold = @hold else return false
  if not hold.was_heard { return false }
  if hold.nearest_mm < distance_mm and is_as_loud(strength_db, hold.first.strength_db) {
    return true
  }

  hold.left is some(left)
    and left.distance_mm < distance_mm
    and is_as_loud(strength_db, left.strength_db)
}

// Whether an echo of a shot at `now` could be the water that's being waited for. `level` is the
// last level's echo.
pub fn Displaced.is_waiting_for(
  self,
  found: Echo,
  level: Echo,
  echoes: Echoes,
  track: Track,
  now: MonotonicTime,
  config: Config,
) -> Bool {
  hold = @hold else return false
  reach_mm = track.reach_in(now - hold.since)
  if could_have_become(hold.first, found, reach_mm) { return true }
  if hold.left is some(left) {
    if could_have_become(left, found, reach_mm) { return true }

    // The fall has lost nothing while the surface that it left is still heard.
    if left.strength_db == hold.first.strength_db
        and Int(level.distance_mm) - left.distance_mm > search_mm
        and is_heard_behind(left, found, echoes, config) {
      return hold.lost_before.could_be(found, left)
    }
  }

  found.is_loud_beside(level) or @lost.could_be(found, level)
}

// Takes in a step. Returns any newcomer, which is an echo that has come or moved in front of the
// level, and could be the water.
pub fn Displaced.note_level(edit self, step: Step, map: FixedMap, config: Config) -> Echo? {
  claim if Int(step.water.distance_mm) - step.previous.distance_mm <= 80 { @is_steady() }
  claim every water_mm: Int {
    every stray_mm: Int {
      if is_behind(stray_mm, water_mm, config)
          and (old self).shields(step.previous, water_mm, stray_mm)
          and is_at(step.water, stray_mm)
          and ((old self).has_heard_old_surface()
            or (is_at(step.previous, water_mm) and any found in step.echoes.all() {
              found.distance_mm == water_mm
                and not map.explains(found)
                and not (step.plate is some(plate) and plate.could_have_made(found))
            })) {
        @has_heard_old_surface()
      }
    }
  }

  claim every water_mm: Int {
    every stray_mm: Int {
      if is_behind(stray_mm, water_mm, config)
          and (old self).shields(step.previous, water_mm, stray_mm)
          and (is_at(step.water, water_mm) or is_at(step.water, stray_mm)) {
        @shields(step.water, water_mm, stray_mm)
      }
    }
  }

  // The plate is never that echo. With nothing else in front of the level, no doubt begins, and
  // only a fall starts a wait.
  claim if step.plate is some(plate) and result is some(found) { not plate.has_made(found) }
  claim if step.plate is some(plate) and plate.is_alone_above(step.water, step.echoes.all()) {
    result is none
      and (if @has_heard_old_surface() { (old self).has_heard_old_surface() })
      and if @is_waiting() { (old self).is_waiting() or step.fall_mm() > 80 }
  }

  water = step.water
  @fall_count = if step.is_fall() { min(@fall_count + 1, telling_falls) } else { 0 }

  lost_before = @hold?.lost_before else @lost
  @lost.note_step(step, config)

  @pair = outrun.follow_pair(@pair, step)
  risen = outrun.find_risen(@pair, step, map)
  if risen is not none { @lost.note_rise(step) }

  // A stray that comes by way of the water moves when the water does, and that shows nothing.
  newcomer = @find_newcomer(step, map, config) else risen
  if newcomer is some(found) {
    @hold_back(found, step, lost_before, is_heard: true, wait_mm: unheard_move_mm)
    @fall_count = 0
  } else if @hold is some(hold) and hold.is_undone_by(step) {
    @lost = lost_before
  }

  is_long = step.is_long(config)
  if has_left_its_echo(step, map) {
    @hold_back(step.previous, step, lost_before, is_heard: true)
    @fall_count = min(@fall_count, 1)
  } else if step.is_fall() {
    is_heard = is_still_heard(step, map, config)
    if is_long or is_heard or @hold is none {
      @hold_back(step.previous, step, lost_before, is_heard)
    }
  } else if is_long and @hold is not none {
    @hold_back(step.previous, step, lost_before, is_heard: false)
  }

  if edit @hold is some(hold) { hold.left = follow(hold.left, step) }
  if @hold is some(hold) {
    is_settled = (water.distance_mm - hold.origin_mm).abs() > hold.wait_mm
      or water.distance_mm < hold.nearest_mm - telling_move_mm
      or @fall_count == telling_falls
      or (not hold.was_heard and water.distance_mm - hold.nearest_mm <= apart_mm)
    if is_settled { @hold = none }
  }

  // Even the last of many falls can be to a stray, and the water may stop just then.
  if @fall_count == telling_falls and outrun.find_moved(step, map) is some(found) {
    @hold_back(found, step, lost_before, is_heard: outrun.is_likelier(found, step))
  }

  newcomer
}

// Drops the doubts that have come since a trusted level. Any that it already had still stand.
pub fn Displaced.resume(edit self, was_waiting: Bool, lost: Lost) {
  @lost = lost
  if not was_waiting { @hold = none }
  if edit @hold is some(hold) { hold.was_heard = false }
}

// Starts to wait for the level to move. A second stray mustn't undo what's known from the first.
fn Displaced.hold_back(
  edit self,
  surface: Echo,
  step: Step,
  lost_before: Lost,
  is_heard: Bool,
  wait_mm: Int = telling_move_mm,
) {
  @hold = Hold {
    nearest_mm: min(Int(surface.distance_mm), @hold?.nearest_mm else max_distance_mm),
    was_heard: is_heard or @has_heard_old_surface(),
    first: @hold?.first else surface,
    since: @hold?.since else step.previous_at,
    left: @hold?.left,
    wait_mm: max(wait_mm, @hold?.wait_mm else 0),
    origin_mm: step.water.distance_mm,
    echoes: step.echoes,
    lost_before,
  }
}

// Keeps up with a surface that was left. Only while it's unheard can another take its place.
fn follow(left: Echo?, step: Step) -> Echo? {
  if left is some(last) {
    nearest = step.echoes.all().min_by(found => (Int(found.distance_mm) - last.distance_mm).abs())
    if nearest is some(found)
        and found.distance_mm < step.water.distance_mm
        and found.is_within(last, search_mm)
        and found.sounds_like(last) {
      return Echo { ..last, distance_mm: found.distance_mm }
    }
  }

  if step.is_fall() { step.previous } else { left }
}

// Whether a shot still has a surface, much as it was, well behind `found`. That's a question about
// the shot alone, and not about which cells may be learned, so the map's stretch is left out.
pub fn is_heard_behind(surface: Echo, found: Echo, echoes: Echoes, config: Config) -> Bool {
  echoes.all().any(other => {
    other.is_within(surface, search_mm)
      and other.sounds_like(surface)
      and fixed_map.is_clear_of(found, other, uncorrected)
      and not is_bounce(other, echoes.all(), config.bounce_loss_db)
  })
}

// Whether a surface could now be `found`. It may have moved by `reach_mm`, however it sounds, or
// have jumped anywhere, if it sounds the same.
pub fn could_have_become(surface: Echo, found: Echo, reach_mm: Distance) -> Bool {
  found.distance_mm >= surface.nearest_mm() - reach_mm or found.sounds_like(surface)
}

// Whether the level is back on the old surface. A stray that rose there would be no louder.
fn Hold.is_undone_by(self, step: Step) -> Bool {
  step.fall_mm() < -apart_mm
    and step.has_grown()
    and (step.water.distance_mm - @nearest_mm).abs() <= apart_mm
}

fn Displaced.find_newcomer(self, step: Step, map: FixedMap, config: Config) -> Echo? {
  returned = @lost.find(step, map, config, found => {
    (@lost.has_appeared(found, step) or (@hold is some(hold) and hold.has_moved(found, step, map)))
      and not step.is_from_plate(found)
  })

  hold = @hold else return returned
  returned else copy step.echoes.all().first_where(found => {
    not is_stray(found, step.water.strength_db, config)
      and hold.has_moved(found, step, map)
      and not step.is_from_plate(found)
  })
}

// Whether an unknown echo in front of the level has come or moved since the hold's shot. What
// falling water has uncovered since then lies where the level did, or farther.
fn Hold.has_moved(self, found: Echo, step: Step, map: FixedMap) -> Bool {
  found.distance_mm < step.water.distance_mm
    and not sounds_fixed(found, map)
    and not step.was_in_shot(found, @echoes, @origin_mm)
    and (found.distance_mm < @origin_mm - still_mm or step.has_carried(found, @echoes, @origin_mm))
}

// Whether the level has gone to another echo, and left one in front that sounds as it did. Moving
// water can hide such a change in a small step, or among quick falls.
fn has_left_its_echo(step: Step, map: FixedMap) -> Bool {
  has_faded = step.has_faded()
  if step.previous.blur_mm > clean_blur_mm or not (has_faded or step.fall_mm() > still_mm) {
    return false
  }

  step.echoes.all().any(found => {
    found.distance_mm < step.water.distance_mm
      and (has_faded or 0 < Int(step.previous.distance_mm) - found.distance_mm <= still_mm)
      and found.sounds_like(step.previous)
      and not sounds_fixed(found, map)
      and not step.was_heard_apart(found)
      and not step.is_from_plate(found)
  })
}

// Whether something that could be the old surface is still in front of the level. After a long
// fall it could be anywhere, since the water may have moved in the same shot. After a short one,
// it isn't a rung that was heard beside the old surface.
fn is_still_heard(step: Step, map: FixedMap, config: Config) -> Bool {
  step.echoes.all().any(found => {
    is_near = found.is_within(step.previous, search_mm)
    found.distance_mm < step.water.distance_mm
      and not sounds_fixed(found, map)
      and not step.is_from_plate(found)
      and if step.is_long(config) {
        is_near or not is_bounce(found, step.echoes.all(), config.bounce_loss_db)
      } else {
        is_near and not step.was_heard_apart(found)
      }
  })
}

// The claims are written in terms of these, which are never compiled.

// Whether the surface is on still water at `water_mm`, or has gone from there to a stray at
// `stray_mm` and is holding the water back from the map.
pub spec fn Displaced.shields(self, surface: Echo, water_mm: Int, stray_mm: Int) -> Bool {
  if is_at(surface, water_mm) { return @is_steady() }
  is_at(surface, stray_mm)
    and @fall_count <= 1
    and @hold is some(hold)
    and hold.nearest_mm <= water_mm + 40
    and hold.wait_mm >= 150
    and -40 <= hold.origin_mm - stray_mm <= 40
}

pub spec fn Displaced.is_steady(self) -> Bool { @fall_count == 0 }

pub spec fn is_at(found: Echo, distance_mm: Int) -> Bool {
  -40 <= Int(found.distance_mm) - distance_mm <= 40
}

pub spec fn is_behind(stray_mm: Int, water_mm: Int, config: Config) -> Bool {
  stray_mm - water_mm > 80 + max(Int(config.ripple_mm), 150)
}
