// Keeps the map on its obstacles while the thermometer drifts.
//
// A wrong thermometer stretches every distance by the same factor, about 1% for 6 degrees. That's
// enough to take a rung out of its place in the map, and to put the water there. So each shot looks
// for the scale that best fits its echoes to the obstacles that were above the last level.

import ./echo { Echo, Echoes }
import ./fixed_map { FixedMap, cell_end_mm }
import ./place { Place }
import ./sound { Factor, Shift, Speed, max_distance_mm, min_factor, uncorrected }
import ./strength { is_as_loud, is_louder }
import ./thresholds { apart_mm, hidden_mm, jitter_mm }

// Scales are tried 0.01% apart, which is 6 mm at the longest range.
const scale_step = 100

// The scale may move by 0.1% a shot more than the thermometer does, since that can lag the air.
const shot_reach = 1000

// The first shot may have a map that was learned with the thermometer 6 degrees higher or lower.
const first_reach = 11_000

// An obstacle that's any nearer to the last level may be under water.
const freeboard_mm = 16

// How well one end of an echo fits. Being near an obstacle keeps it from passing for the water.
// Being right on one also keeps it from being learned again, in the next cell.
table Fit | points: Int {
  off     | 0
  near    | 2
  on      | 3
}

pub type Fitter {
  // The speed of sound by the last shot's thermometer.
  speed: Speed? = none,
  // The last level's place in the map, and the map's scale then.
  level: Place = Place { mm: max_distance_mm },
  level_scale: Factor = uncorrected,
}

pub fn Fitter.new() -> Fitter { Fitter {} }

pub fn Fitter.note_shot(edit self, speed: Speed) { @speed = speed }

pub fn Fitter.note_level(edit self, water: Echo, map: FixedMap) {
  (@level, @level_scale) = (map.place(water.distance_mm), map.scale)
}

// How far the obstacles have seemed to move since the last level.
pub fn Fitter.shift_since_level(self, map: FixedMap) -> Shift {
  Shift { from: map.scale, to: @level_scale }
}

// The scale that the map should have for a shot. A tie goes to the one that's nearest the
// likeliest.
pub fn Fitter.best_scale(self, echoes: Echoes, speed: Speed, map: FixedMap) -> Factor {
  claim never panics
  claim never allocates
  claim terminates

  likeliest = @likeliest_scale(echoes.all(), speed, map)

  // Another scale can only do better by these, and most shots have few.
  misfits = echoes.filter(found => {
    Place.at(found.front_mm(), min_factor).mm < @level.mm
      and @points(found, likeliest, map) < 2 * Fit.on.points
  })

  misfit_points = @total_points(misfits.all(), likeliest, map)
  var best = likeliest, best_points: Int? = none
  for steps in 1..=@reach(speed) / scale_step {
    for offset in [steps * scale_step, -steps * scale_step] {
      scale = Factor.of(likeliest + offset) else continue
      if @total_points(misfits.all(), scale, map) <= misfit_points { continue }

      to_beat = best_points else @total_points(echoes.all(), likeliest, map)
      points = @total_points(echoes.all(), scale, map)
      if points > to_beat { best = scale }
      best_points = max(points, to_beat)
    }
  }

  best
}

// How far a shot may move the scale.
fn Fitter.reach(self, speed: Speed) -> Size {
  last = @speed else return first_reach
  shot_reach + (speed - last).abs() * uncorrected / last
}

fn Fitter.likeliest_scale(self, echoes: [Echo], speed: Speed, map: FixedMap) -> Factor {
  if @speed is some(last)
      and last != speed
      and Factor.of(map.scale * last / speed) is some(by_thermometer)
      and @is_still_at(by_thermometer, echoes, map) {
    return by_thermometer
  }

  // A rough wall nudges the scale at random, and would lead it away if nothing led it back.
  eased = uncorrected.clamp(map.scale - scale_step, map.scale + scale_step)
  can_ease = eased != map.scale
    and 0 < @total_points(echoes, map.scale, map) <= @total_points(echoes, eased, map)
  if can_ease { eased } else { map.scale }
}

// Whether to take it that the level hasn't moved, and only the scale has.
fn Fitter.is_still_at(self, scale: Factor, echoes: [Echo], map: FixedMap) -> Bool {
  level = echoes.first_where(
    found => Place.at(found.distance_mm, scale).is_within(@level, jitter_mm)
  ) else return false
  rescaled = Place.at(level.distance_mm, scale)

  // A level that's on an obstacle may be that obstacle's, and would be trusted once it had left.
  if map.strength_in(rescaled) is not none { return true }

  // After a long step of the thermometer, the water may fit a rung's place as well as the rung
  // does.
  not rescaled.is_within(map.place(level.distance_mm), apart_mm)
    and @total_points(echoes, scale, map) > 0
}

fn Fitter.total_points(self, echoes: [Echo], scale: Factor, map: FixedMap) -> Int {
  echoes.sum(found => @points(found, scale, map))
}

fn Fitter.points(self, found: Echo, scale: Factor, map: FixedMap) -> Int {
  (middle, spread_mm) = (Place.at(found.distance_mm, scale), found.spread_mm())
  front = @fit(middle.nearer_by(spread_mm), found, map)
  back = if spread_mm == 0 { front } else { @fit(middle.farther_by(spread_mm), found, map) }
  front.points + back.points
}

fn Fitter.fit(self, end: Place, found: Echo, map: FixedMap) -> Fit {
  if cell_end_mm(end) > @level.mm - freeboard_mm { return :off }
  if @could_have_made(map.strength_in(end), found) { return :on }

  // Water that's rising to an obstacle mustn't draw it down.
  is_clear = end.mm < @level.mm - hidden_mm
  if is_clear and @could_have_made(map.strength_around(end), found) { :near } else { :off }
}

// Rain makes an obstacle quieter. But the first shot reaches far, and a quieter echo is then more
// likely to be water that has covered it.
fn Fitter.could_have_made(self, fixed_db: u8?, found: Echo) -> Bool {
  known_db = fixed_db else return false
  if @speed is none { return is_as_loud(found.strength_db, known_db) }
  not is_louder(found.strength_db, known_db)
}
