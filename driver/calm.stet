// Ends the doubts that a stray or waves leave, once the water has rested where it was last trusted.
// Otherwise only moving would end them, and a reservoir is held at one level for days.

import ./config { Config }
import ./echo { Echo, Echoes, clean_blur_mm }
import ./grade { Standing }
import ./lost { Lost }
import ./step { Step }
import ./surface { Behind }
import ./thresholds { apart_mm, jitter_mm, same_place_mm, still_mm }

// How many levels in a row end the wait.
const calm_levels = 30

// A good or fair level, and what the gauge made of the surface then.
pub data Trusted { water: Echo, behind: Behind, standing: Standing, is_waiting: Bool, lost: Lost }

// The last trusted level that was still. Waves are trusted too, until they spoil a level, and the
// water then calms down to this one and not to the last crest.
data Rest {
  water: Echo,
  // The nearest echo in front of it.
  rung: Echo?,
  // Whether the level has since fallen past it.
  has_waves: Bool = false,
}

// How far behind the water the stray is, if the level may be on one.
type Stray = near | far

// The level that the water has to come back to.
data Anchor {
  trusted: Trusted,
  rest: Rest,
  // A stray can sound like the water and lie where it was, so that alone isn't enough.
  stray: Stray? = none,
  calm_count: Size = 0,
} where calm_count < calm_levels

pub type Calm {
  anchor: Anchor? = none,
  // A fall is trusted while the old surface goes unheard, so the anchor may turn out to be a stray.
  before_fall: Anchor? = none,
}

pub fn Calm.new() -> Calm { Calm {} }

// Takes in a step before it's graded. `newcomer` has come or moved in front of the level.
pub fn Calm.note_step(edit self, step: Step, newcomer: Echo?, lost: Lost, config: Config) {
  claim if step.fall_mm() > 80 and step.is_long(config) { @is_barred() }
  claim if step.fall_mm() >= -80 {
    (if (old self).is_barred() { @is_barred() }) and if (old self).keeps_wait() { @keeps_wait() }
  }

  // The anchor was a stray if the water shows up in front of it, or takes the level back.
  is_upset = newcomer is some(found) and @anchor is some(anchor) and anchor.is_upset_by(found)
  is_back = step.fall_mm() < 0
    and step.is_long(config)
    and @before_fall is some(earlier)
    and is_alike(step.water, earlier.trusted.water)
  if is_upset or is_back { @anchor = @before_fall.take() }

  if edit @anchor is some(anchor) {
    if newcomer is some(found) {
      if is_upset or lost.could_be(found, step.water) { anchor.stray = anchor.stray else :near }
    } else if anchor.stray is some(stray) and has_left(stray, step) {
      anchor.stray = none
    }

    anchor.note_step(step, config)
  }

  if step.is_fall() { @before_fall = @anchor }
}

// Takes in a good or fair level, which is the one to come back to from now on.
pub fn Calm.note_trusted(
  edit self,
  trusted: Trusted,
  previous: Echo?,
  echoes: Echoes,
  config: Config,
) {
  water = trusted.water
  is_moving = previous is some(last) and not water.is_within(last, jitter_mm)
  rest = if is_moving
      and @anchor is some(anchor)
      and water.is_within(anchor.rest.water, config.ripple_mm) {
    anchor.rest
  } else {
    Rest { water, rung: echoes.front_of(water) }
  }

  @anchor = Anchor { trusted, rest }
}

// Takes in a poor level. If that ends the wait, returns what to go on from.
pub fn Calm.note_poor(edit self, water: Echo, behind: Behind, has_rival: Bool) -> Trusted? {
  edit anchor = @anchor else return none

  // The stray isn't a far bounce, or what was behind the trusted level too.
  is_stray_heard = has_rival
    or anchor.stray is not none
    or (behind is not :nothing | :distant and behind != anchor.trusted.behind)
  count = if is_stray_heard or not anchor.is_regained_by(water) { 0 } else { anchor.calm_count + 1 }

  anchor.calm_count = count % calm_levels
  if count == calm_levels { anchor.trusted } else { none }
}

// Whether this echo could be water that was silent when the anchor was trusted.
fn Anchor.is_upset_by(self, found: Echo) -> Bool {
  Trusted { water, is_waiting, lost, .. } = @trusted
  Int(water.distance_mm) - found.distance_mm > still_mm
    and (is_waiting or lost.could_be(found, water))
}

fn Anchor.is_regained_by(self, water: Echo) -> Bool {
  is_alike(water, @trusted.water) or (@rest.has_waves and is_alike(water, @rest.water))
}

fn Anchor.note_step(edit self, step: Step, config: Config) {
  if step.is_after_gap { @calm_count = 0 }
  if step.previous.distance_mm < @rest.water.distance_mm < step.water.distance_mm {
    @rest.has_waves = true
  }

  if not step.is_fall() { return }
  if step.is_long(config) {
    @stray = :far
  } else if not @is_wave(step) {
    @stray = @stray else :near
  }
}

// Whether a short fall is back to the anchor, and has left nothing above that could be the water.
// A crest or foam may have put the level on a rung, which is still heard.
fn Anchor.is_wave(self, step: Step) -> Bool {
  was_on_rung = @rest.water.blur_mm > clean_blur_mm
    or (@rest.rung is some(rung) and step.previous.is_within(rung, apart_mm))
  is_still_heard = step.echoes.all().any(found => {
    found.is_within(step.previous, apart_mm) and not step.is_from_plate(found)
  })

  @is_regained_by(step.water) and (was_on_rung or not is_still_heard)
}

// A short rise could be the stray's own, unless it's to a louder echo or one that was in front.
fn has_left(stray: Stray, step: Step) -> Bool {
  rise_mm = -step.fall_mm()
  if rise_mm > apart_mm { return true }
  if stray == :far or rise_mm <= same_place_mm { return false }
  step.has_grown() or step.previous_echoes.all().any(earlier => {
    earlier.distance_mm < step.previous.distance_mm and earlier.is_within(step.water, still_mm)
  })
}

fn is_alike(one: Echo, other: Echo) -> Bool {
  one.is_within(other, apart_mm) and one.sounds_like(other)
}

// The claims are written in terms of these, which are never compiled.

// Whether no wait can end in a way that lets the map learn.
pub spec fn Calm.keeps_wait(self) -> Bool {
  (if @anchor is some(held) { held.stray == :far or held.trusted.is_waiting })
    and if @before_fall is some(held) { held.stray == :far or held.trusted.is_waiting }
}

// Whether no wait can end until the level has risen by over 80 mm in one shot.
pub spec fn Calm.is_barred(self) -> Bool {
  (if @anchor is some(held) { held.stray == :far })
    and if @before_fall is some(held) { held.stray == :far }
}
