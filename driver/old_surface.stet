// What a wait knows of the surface that may be the water.
//
// One wait can have doubts about several echoes, and nothing shows which of them is the water. So
// this keeps the first of them, the nearest, and the one that the level fell from.

import ./echo { Echo }
import ./sound { Distance }
import ./step { Step }
import ./strength { is_as_loud }
import ./thresholds { apart_mm, search_mm }

pub type OldSurface {
  // The echo that began the wait, and the time of the last level before that. These bound where
  // the water could have got to unheard.
  first: Echo,
  pub readonly since: MonotonicTime,
  // The nearest that any doubted echo has been. The level has to get back here, or past it.
  pub readonly nearest_mm: Distance,
  // An echo that the level fell from, with the strength that it had then, where it was last heard.
  // The others don't keep up with it. The wait may have begun with some other echo, and may only
  // be started over by this one's bounce, which moves twice as fast.
  fallen_from: Echo? = none,
  // Whether any doubted echo has been heard while it wasn't the level.
  pub readonly was_heard: Bool,
}

pub fn OldSurface.new(first: Echo, was_heard: Bool, since: MonotonicTime) -> OldSurface {
  OldSurface { first, since, nearest_mm: first.distance_mm, was_heard }
}

// Takes in another echo that may be the water.
pub fn OldSurface.add(edit self, doubted: Echo, is_heard: Bool) {
  @nearest_mm = min(Int(doubted.distance_mm), @nearest_mm)
  @was_heard = @was_heard or is_heard
}

pub fn OldSurface.forget_hearing(edit self) { @was_heard = false }

// Keeps up with the echo that the level fell from. Only while it's unheard can another take its
// place.
pub fn OldSurface.follow(edit self, step: Step) {
  if @fallen_from is some(last)
      and step.echoes.all().min_by(found => (Int(found.distance_mm) - last.distance_mm).abs())
        is some(found)
      and found.distance_mm < step.water.distance_mm
      and found.is_within(last, search_mm)
      and found.sounds_like(last) {
    @fallen_from = Echo { ..last, distance_mm: found.distance_mm }
  } else if step.is_fall() {
    @fallen_from = step.previous
  }
}

// Whether the level has come back up to it. A stray that rose there would be no louder.
pub fn OldSurface.is_regained_by(self, step: Step) -> Bool {
  step.fall_mm() < -apart_mm
    and step.has_grown()
    and (step.water.distance_mm - @nearest_mm).abs() <= apart_mm
}

// Whether it has been nearer than `distance_mm`, and was within 3 dB of this strength.
pub fn OldSurface.was_like(self, strength_db: u8, distance_mm: Int) -> Bool {
  (@nearest_mm < distance_mm and is_as_loud(strength_db, @first.strength_db))
    or (@fallen_from is some(last)
      and last.distance_mm < distance_mm
      and is_as_loud(strength_db, last.strength_db))
}

pub fn OldSurface.could_have_become(self, found: Echo, reach_mm: Distance) -> Bool {
  @first.could_have_become(found, reach_mm)
    or (@fallen_from is some(last) and last.could_have_become(found, reach_mm))
}

// The echo that began the wait, where it was last heard, if the level fell from that one. `follow`
// changes an echo's distance and never its strength, so the two are taken for the same echo when
// their strengths are equal. No flicker comes between them, so none is allowed for.
pub fn OldSurface.followed_first(self) -> Echo? {
  last = try @fallen_from
  if last.strength_db == @first.strength_db { last } else { none }
}
