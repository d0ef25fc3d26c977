// Keeps a surface out of the map after a farther echo has taken the track from it.
//
// The old surface may have been a rung with the water behind it, or the water with a stray behind
// it. They sound alike, and water that's learned can't be heard again until it moves. So it isn't
// learned until the new surface has moved without it, as only water can.

import ./config { Config }
import ./echo { Echo }
import ./fixed_map { FixedMap }
import ./sound { Distance, max_distance_mm }
import ./surface { sounds_fixed }

// The map learns nothing this near to a level, so a smaller fall leaves the old surface safe.
const guarded_mm = 80

// How far the old surface's echo is looked for, from one shot to the next.
const search_mm = 150

// The old surface's echo counts as still while it stays within this distance.
const still_mm = 40

// No obstacle seems to move this far.
const telling_move_mm = 150

// A level that falls on this many shots in a row is falling water, and not one stray after another.
const telling_falls = 4

data Hold {
  // The nearest that the old surface has been.
  horizon_mm: Distance,
  // Where the old surface is, and whether it has been heard since it lost the track.
  distance_mm: Distance,
  was_heard: Bool = false,
  // Where the new surface was when it last changed echoes, or when the old one last moved.
  origin_mm: Distance,
}

pub type Displaced {
  hold: Hold? = none,
  // How many levels in a row have been more than `guarded_mm` below the one before.
  fall_count: Size = 0,
} where fall_count <= telling_falls

pub fn Displaced.new() -> Displaced { Displaced {} }

// Nothing may be learned from here on.
pub fn Displaced.horizon_mm(self) -> Distance { @hold?.horizon_mm else max_distance_mm }

// Whether an earlier surface could be the water.
pub fn Displaced.is_contender(self) -> Bool { @hold is some(hold) and hold.was_heard }

// Takes in a shot that has moved the level from `previous` to `water`.
pub fn Displaced.note_level(
  edit self,
  previous: Echo,
  water: Echo,
  echoes: [Echo],
  map: FixedMap,
  config: Config,
) {
  claim if Int(water.distance_mm) - previous.distance_mm <= 80 { @is_steady() }
  claim every water_mm: Int {
    every stray_mm: Int {
      if is_behind(stray_mm, water_mm, config)
          and (old self).shields(previous, water_mm, stray_mm)
          and (is_at(water, water_mm) or is_at(water, stray_mm)) {
        @shields(water, water_mm, stray_mm)
      }
    }
  }

  fall_mm = Int(water.distance_mm) - previous.distance_mm
  @fall_count = if fall_mm > guarded_mm { min(@fall_count + 1, telling_falls) } else { 0 }

  has_changed_echo = fall_mm.abs() > max(Int(config.ripple_mm), telling_move_mm)
    or (fall_mm > guarded_mm and find_old(previous.distance_mm, water, echoes, map) is not none)
  if has_changed_echo and fall_mm > 0 { @hold = hold_back(@hold, previous) }

  edit hold = @hold else return
  if has_changed_echo { hold.origin_mm = water.distance_mm }
  is_settled = (water.distance_mm - hold.origin_mm).abs() > telling_move_mm
    or water.distance_mm < hold.horizon_mm - telling_move_mm
    or @fall_count == telling_falls
  @hold = if is_settled { none } else { follow(hold, water, echoes, map) }
}

// A second stray mustn't undo what was held back from the first.
fn hold_back(earlier: Hold?, previous: Echo) -> Hold {
  var hold = earlier else Hold {
    horizon_mm: previous.nearest_mm(),
    distance_mm: previous.distance_mm,
    origin_mm: previous.distance_mm,
  }

  hold.horizon_mm = min(hold.horizon_mm, previous.nearest_mm())
  if not hold.was_heard { hold.distance_mm = previous.distance_mm }
  hold
}

fn follow(hold: Hold, water: Echo, echoes: [Echo], map: FixedMap) -> Hold {
  claim result.horizon_mm <= hold.horizon_mm
  claim result.origin_mm == hold.origin_mm or result.origin_mm == water.distance_mm

  found = find_old(hold.distance_mm, water, echoes, map) else return hold
  heard = Hold { ..hold, horizon_mm: min(hold.horizon_mm, found.nearest_mm()), was_heard: true }
  if (found.distance_mm - hold.distance_mm).abs() <= still_mm { return heard }

  // A stray that comes by way of the water moves when the water does, and that shows nothing.
  Hold { ..heard, distance_mm: found.distance_mm, origin_mm: water.distance_mm }
}

// The echo that's nearest to where the old surface was, of those that could be it.
fn find_old(distance_mm: Distance, water: Echo, echoes: [Echo], map: FixedMap) -> Echo? {
  var closest: Echo? = none, closest_mm = search_mm + 1
  for found in echoes {
    offset_mm = (found.distance_mm - distance_mm).abs()
    if offset_mm < closest_mm
        and found.distance_mm < water.distance_mm
        and not sounds_fixed(found, map) {
      (closest, closest_mm) = (found, offset_mm)
    }
  }

  closest
}

// The claims are written in terms of these, which are never compiled.

// Whether the surface is on still water at `water_mm`, or has gone from there to a stray at
// `stray_mm` and is holding the water back from the map.
pub spec fn Displaced.shields(self, surface: Echo, water_mm: Int, stray_mm: Int) -> Bool {
  if is_at(surface, water_mm) { return @is_steady() }
  is_at(surface, stray_mm)
    and @fall_count <= 1
    and @hold is some(hold)
    and hold.horizon_mm <= water_mm + 40
    and -40 <= hold.origin_mm - stray_mm <= 40
}

pub spec fn Displaced.is_steady(self) -> Bool { @fall_count == 0 }

pub spec fn is_at(found: Echo, distance_mm: Int) -> Bool {
  -40 <= Int(found.distance_mm) - distance_mm <= 40
}

pub spec fn is_behind(stray_mm: Int, water_mm: Int, config: Config) -> Bool {
  stray_mm - water_mm > 80 + max(Int(config.ripple_mm), 150)
}
