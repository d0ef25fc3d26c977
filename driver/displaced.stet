// Keeps a surface out of the map after a farther echo has taken the track from it.
//
// The old surface may have been a rung with the water behind it, or the water with a stray behind
// it. They sound alike, and water that's learned can't be heard again until it moves. Nor is there
// any telling where it has got to in foam. So nothing is learned until the new surface has moved
// without it. A stray can do that too while the water is silent, so the water is still watched for.
//
// Three kinds of doubt start a wait, or start it over: a newcomer, `doubt_last_level` and
// `doubt_last_fall`. Three things end one: `Wait.is_ended_by`, a run of falls, and calm water,
// which calm.stet reports by calling `resume`.

import ./bounce { is_bounce }
import ./config { Config }
import ./echo { Echo, Echoes, clean_blur_mm }
import ./fixed_map { FixedMap }
import ./lost { Lost }
import ./outrun { Pair }
import ./sound { uncorrected }
import ./step { Step }
import ./surface { is_stray, sounds_fixed }
import ./thresholds { search_mm, still_mm }
import ./track { Track }
import ./wait { Doubt, Wait }

// Water that's moving can go unheard for this far, as it passes an obstacle.
const unheard_move_mm = 300

// A level that falls on this many shots in a row is falling water, and not one stray after another.
const telling_falls = 4

pub type Displaced {
  wait: Wait? = none,
  // This outlasts the wait.
  pub readonly lost: Lost = Lost.new(),
  // How many steps in a row have been falls that the water could have made by itself.
  fall_count: Size = 0,
  pair: Pair? = none,
} where fall_count <= telling_falls

pub fn Displaced.new() -> Displaced { Displaced {} }

// Nothing may be learned while this is true.
pub fn Displaced.is_waiting(self) -> Bool { @wait is not none }

// Whether the surface that's being waited for has been heard since it lost the track.
pub fn Displaced.has_heard_old_surface(self) -> Bool {
  @wait is some(wait) and wait.old_surface.was_heard
}

// The same, for one that has been nearer than `distance_mm`, and was within 3 dB of this strength.
pub fn Displaced.has_heard_old_surface_like(self, strength_db: u8, distance_mm: Int) -> Bool {
  @wait is some(wait)
    and wait.old_surface.was_heard
    and wait.old_surface.was_like(strength_db, distance_mm)
}

// Whether an echo of a shot at `now` could be the water that's being waited for. `level` is the
// last level's echo.
pub fn Displaced.is_waiting_for(
  self,
  found: Echo,
  level: Echo,
  echoes: Echoes,
  track: Track,
  now: MonotonicTime,
  config: Config,
) -> Bool {
  wait = @wait else return false
  reach_mm = track.reach_in(now - wait.old_surface.since)
  if wait.old_surface.could_have_become(found, reach_mm) { return true }

  // The fall that began the wait has lost nothing while the surface that it left is still heard, so
  // only the doubts from before it count.
  if wait.old_surface.followed_first() is some(first)
      and Int(level.distance_mm) - first.distance_mm > search_mm
      and is_heard_behind(first, found, echoes, config) {
    return wait.lost_before.could_be(found, first)
  }

  found.is_loud_beside(level) or @lost.could_be(found, level)
}

// Takes in a step. Returns any newcomer, which is an echo that has come or moved in front of the
// level, and could be the water.
pub fn Displaced.note_level(edit self, step: Step, map: FixedMap, config: Config) -> Echo? {
  claim if Int(step.water.distance_mm) - step.previous.distance_mm <= 80 { @is_steady() }
  claim every water_mm: Int {
    every stray_mm: Int {
      if is_behind(stray_mm, water_mm, config)
          and (old self).shields(step.previous, water_mm, stray_mm)
          and is_at(step.water, stray_mm)
          and ((old self).has_heard_old_surface()
            or (is_at(step.previous, water_mm) and any found in step.echoes.all() {
              found.distance_mm == water_mm
                and not map.explains(found)
                and not (step.plate is some(plate) and plate.could_have_made(found))
            })) {
        @has_heard_old_surface()
      }
    }
  }

  claim every water_mm: Int {
    every stray_mm: Int {
      if is_behind(stray_mm, water_mm, config)
          and (old self).shields(step.previous, water_mm, stray_mm)
          and (is_at(step.water, water_mm) or is_at(step.water, stray_mm)) {
        @shields(step.water, water_mm, stray_mm)
      }
    }
  }

  // The plate is never that echo. With nothing else in front of the level, no doubt begins, and
  // only a fall starts a wait.
  claim if step.plate is some(plate) and result is some(found) { not plate.has_made(found) }
  claim if step.plate is some(plate) and plate.is_alone_above(step.water, step.echoes.all()) {
    result is none
      and (if @has_heard_old_surface() { (old self).has_heard_old_surface() })
      and if @is_waiting() { (old self).is_waiting() or step.fall_mm() > 80 }
  }

  // The step is judged against the wait as it stood, so all of this comes before that changes.
  lost_before = @wait?.lost_before else @lost
  newcomer = @watch_for_newcomer(step, map, config)
  has_left_echo = has_left_its_echo(step, map)
  @fall_count = @count_falls(step, newcomer is not none, has_left_echo)

  // Falling water answers every earlier doubt, so only one about its last fall can be left.
  if @fall_count == telling_falls {
    @wait = doubt_last_fall(step, map).map(doubt => Wait.new(doubt, step, lost_before))
    return newcomer
  }

  // The newcomer goes first. A wait remembers its first echo best, and the last level is doubted
  // for other reasons once there's a wait.
  if newcomer is some(found) {
    @start_wait(Doubt { echo: found, is_heard: true, move_mm: unheard_move_mm }, step, lost_before)
  } else if @wait is some(wait) and wait.old_surface.is_regained_by(step) {
    @lost = lost_before
  }

  if @doubt_last_level(step, has_left_echo, map, config) is some(doubt) {
    @start_wait(doubt, step, lost_before)
  }

  // The end comes last, so that a step which has raised a doubt doesn't count as a move.
  if edit @wait is some(wait) { wait.old_surface.follow(step) }
  if @wait is some(wait) and wait.is_ended_by(step.water) { @wait = none }
  newcomer
}

// Drops the doubts that have come since a trusted level. Any that it already had still stand.
pub fn Displaced.resume(edit self, was_waiting: Bool, lost: Lost) {
  @lost = lost
  if not was_waiting { @wait = none }
  if edit @wait is some(wait) { wait.old_surface.forget_hearing() }
}

fn Displaced.start_wait(edit self, doubt: Doubt, step: Step, lost_before: Lost) {
  if edit @wait is some(wait) {
    wait.start_over(doubt, step)
  } else {
    @wait = Wait.new(doubt, step, lost_before)
  }
}

// A stray that comes by way of the water falls when the water does, so a fall shows nothing if an
// echo moves in front of it. One that goes to another echo can only be the first of a run.
fn Displaced.count_falls(self, step: Step, has_newcomer: Bool, has_left_echo: Bool) -> Size {
  if has_newcomer or not step.is_fall() { return 0 }
  if has_left_echo { 1 } else { min(@fall_count + 1, telling_falls) }
}

// Whether the last level's echo may have been the water, and this one's a stray. That's always so
// if it's still heard. Otherwise any fall starts a wait, but only a long step starts one over,
// since waves would keep it going for ever.
fn Displaced.doubt_last_level(
  self,
  step: Step,
  has_left_echo: Bool,
  map: FixedMap,
  config: Config,
) -> Doubt? {
  is_heard = has_left_echo or (step.is_fall() and is_still_heard(step, map, config))
  is_doubted = is_heard or if @is_waiting() { step.is_long(config) } else { step.is_fall() }
  if is_doubted { Doubt { echo: step.previous, is_heard } } else { none }
}

// Even the last of many falls can be to a stray, and the water may stop just then.
fn doubt_last_fall(step: Step, map: FixedMap) -> Doubt? {
  found = try outrun.find_moved(step, map)
  Doubt { echo: found, is_heard: outrun.is_likelier(found, step) }
}

// Brings up to date where the water could be, and looks there for a newcomer.
fn Displaced.watch_for_newcomer(edit self, step: Step, map: FixedMap, config: Config) -> Echo? {
  @lost.note_step(step, config)
  @pair = outrun.follow_pair(@pair, step)
  risen = outrun.find_risen(@pair, step, map)
  if risen is not none { @lost.note_rise(step) }
  @find_returned(step, map, config) else risen
}

// Finds an echo that could be water which has lost the track, and has come back or moved.
fn Displaced.find_returned(self, step: Step, map: FixedMap, config: Config) -> Echo? {
  returned = @lost.find(step, map, config, found => {
    (@lost.has_appeared(found, step) or (@wait is some(wait) and wait.has_moved(found, step, map)))
      and not step.is_from_plate(found)
  })

  wait = @wait else return returned
  returned else copy step.echoes.all().first_where(found => {
    not is_stray(found, step.water.strength_db, config)
      and wait.has_moved(found, step, map)
      and not step.is_from_plate(found)
  })
}

// Whether a shot still has a surface, much as it was, well behind `found`. That's a question about
// the shot alone, and not about which cells may be learned, so the map's stretch is left out.
pub fn is_heard_behind(surface: Echo, found: Echo, echoes: Echoes, config: Config) -> Bool {
  echoes.all().any(other => {
    other.is_within(surface, search_mm)
      and other.sounds_like(surface)
      and fixed_map.is_clear_of(found, other, uncorrected)
      and not is_bounce(other, echoes.all(), config.bounce_loss_db)
  })
}

// Whether the level has gone to another echo, and left one in front that sounds as it did. Moving
// water can hide such a change in a small step, or among quick falls.
fn has_left_its_echo(step: Step, map: FixedMap) -> Bool {
  has_faded = step.has_faded()
  if step.previous.blur_mm > clean_blur_mm or not (has_faded or step.fall_mm() > still_mm) {
    return false
  }

  step.echoes.all().any(found => {
    found.distance_mm < step.water.distance_mm
      and (has_faded or 0 < Int(step.previous.distance_mm) - found.distance_mm <= still_mm)
      and found.sounds_like(step.previous)
      and not sounds_fixed(found, map)
      and not step.was_heard_apart(found)
      and not step.is_from_plate(found)
  })
}

// Whether something that could be the old surface is still in front of the level. After a long
// fall it could be anywhere, since the water may have moved in the same shot. After a short one,
// it isn't a rung that was heard beside the old surface.
fn is_still_heard(step: Step, map: FixedMap, config: Config) -> Bool {
  step.echoes.all().any(found => {
    is_near = found.is_within(step.previous, search_mm)
    found.distance_mm < step.water.distance_mm
      and not sounds_fixed(found, map)
      and not step.is_from_plate(found)
      and if step.is_long(config) {
        is_near or not is_bounce(found, step.echoes.all(), config.bounce_loss_db)
      } else {
        is_near and not step.was_heard_apart(found)
      }
  })
}

// The claims are written in terms of these, which are never compiled.

// Whether the surface is on still water at `water_mm`, or has gone from there to a stray at
// `stray_mm` and is holding the water back from the map.
pub spec fn Displaced.shields(self, surface: Echo, water_mm: Int, stray_mm: Int) -> Bool {
  if is_at(surface, water_mm) { return @is_steady() }
  is_at(surface, stray_mm)
    and @fall_count <= 1
    and @wait is some(wait)
    and wait.old_surface.nearest_mm <= water_mm + 40
    and wait.move_mm >= 150
    and -40 <= wait.origin_mm - stray_mm <= 40
}

pub spec fn Displaced.is_steady(self) -> Bool { @fall_count == 0 }

pub spec fn is_at(found: Echo, distance_mm: Int) -> Bool {
  -40 <= Int(found.distance_mm) - distance_mm <= 40
}

pub spec fn is_behind(stray_mm: Int, water_mm: Int, config: Config) -> Bool {
  stray_mm - water_mm > 80 + max(Int(config.ripple_mm), 150)
}
