// The map of fixed echoes, from ladders, beams and walls. It has two bytes for each 32 mm of range,
// so it's under 4 KB and can never fill up.
//
// Only what's above the water is learned or forgotten. An obstacle that the water has covered is
// remembered as it was, until the water falls again.
//
// An echo's place in the map is its distance times the map's scale. So the whole map can follow a
// thermometer that drifts, and nothing has to be learned again. Only the functions that take a
// `Place` leave that scaling to their caller.

import ./echo { Echo }
import ./place { Place }
import ./sound { Distance, Factor, max_distance_mm, uncorrected }

const cell_mm = 32
const cell_count = max_distance_mm / cell_mm + 1

// A cell loses one point on each shot, and gains three for an echo. So it's known after three shots
// in a row, and one that has been there for long is forgotten after about 250 shots without it.
const sighting_points = 3
const known_points = 7

// Nothing is learned this near to the water, where two echoes would run together.
const guard_mm = 64

pub type FixedMap {
  points: [u8; cell_count] = [0; cell_count],
  // The loudest that each cell has been. This doesn't fall in rain, or the echo would seem to be a
  // new one when the rain stopped.
  strength_db: [u8; cell_count] = [0; cell_count],
  pub scale: Factor = uncorrected,
}

// An obstacle, at the distance that it has when the map isn't stretched.
//
// For an obstacle that was surveyed and not learned, leave the strength out. Every echo at its
// distance is then taken for it, unless the water is followed there.
pub data FixedEcho { distance_mm: Distance, strength_db: u8 = 255 }

// The given echoes count as having been there for long.
pub fn FixedMap.new(known: [FixedEcho] = []) -> FixedMap {
  claim result.scale == uncorrected
  claim every fixed in known { result.has_obstacle(fixed.distance_mm, fixed.strength_db) }
  claim every cell in 0..cell_count {
    (result.points[cell] == 0 and result.strength_db[cell] == 0)
      or (result.points[cell] == 255 and any fixed in known {
        fixed.distance_mm / 32 == cell and fixed.strength_db == result.strength_db[cell]
      })
  }

  claim if known.is_empty() {
    every at_mm in 0..60_001 { not result.has_obstacle(at_mm, 0) }
  }

  var map = FixedMap {}
  for fixed in known {
    cell = fixed.distance_mm / cell_mm
    map.points[cell] = u8.max_value()
    map.strength_db[cell] = max(map.strength_db[cell], fixed.strength_db)
  }

  map
}

pub fn FixedMap.place(self, distance: Distance) -> Place { Place.at(distance, @scale) }

fn cell_of(place: Place) -> Size { place.mm / cell_mm }

// Where the cell that this place is in ends.
pub fn cell_end_mm(place: Place) -> Int { (cell_of(place) + 1) * cell_mm }

// How far a fixed echo may seem to move. A thermometer that's off by 0.6 degrees moves it by 0.1%.
fn tolerance_mm(place: Place) -> Size { cell_mm / 2 + place.mm / 1000 }

// How many cells are far enough above the water to be learned.
fn cells_above(water: Place) -> Size { cell_of(water.nearer_by(tolerance_mm(water) + guard_mm)) }

// Whether an echo is far enough above a surface to be learned by a map that has this scale.
pub fn is_clear_of(found: Echo, surface: Echo, scale: Factor) -> Bool {
  nearest = Place.at(surface.distance_mm, scale).nearer_by(surface.blur_mm)
  cell_of(Place.at(found.distance_mm, scale)) < cells_above(nearest)
}

// The strength of the obstacle in the cell that this place is in.
pub fn FixedMap.strength_in(self, place: Place) -> u8? {
  cell = cell_of(place)
  if @points[cell] >= known_points { @strength_db[cell] } else { none }
}

// Whether the cell that an echo from this distance falls in has an obstacle.
pub fn FixedMap.is_taken(self, distance: Distance) -> Bool {
  @strength_in(@place(distance)) is not none
}

// The strength of the loudest fixed echo that could be heard at this distance.
pub fn FixedMap.strength_at(self, distance: Distance) -> u8? {
  claim every least_db: Int {
    @has_obstacle_near(distance, least_db)
      == (result is some(strength_db) and strength_db >= least_db)
  }

  @strength_around(@place(distance))
}

// The same, for a place in the map.
pub fn FixedMap.strength_around(self, place: Place) -> u8? {
  claim every least_db: Int {
    @has_obstacle_around(place.mm, least_db)
      == (result is some(strength_db) and strength_db >= least_db)
  }

  first = cell_of(place.nearer_by(tolerance_mm(place)))
  last = cell_of(place.farther_by(tolerance_mm(place)))
  var loudest: u8? = none
  for cell in first..last + 1 {
    invariant every done in first..cell {
      if @points[done] >= known_points { loudest is some(db) and db >= @strength_db[done] }
    }

    invariant if loudest is some(db) {
      any done in first..cell { @points[done] >= known_points and db == @strength_db[done] }
    }

    if @points[cell] >= known_points { loudest = max(@strength_db[cell], loudest else 0) }
  }

  // Each of those cells has a place that's within the tolerance.
  prove every cell in first..last + 1 {
    if @has_obstacle(max(cell * cell_mm, place.mm - tolerance_mm(place)), @strength_db[cell]) {
      @has_obstacle_around(place.mm, @strength_db[cell])
    }
  }

  loudest
}

// Takes in a shot in which the water was no nearer than `water_mm`.
pub simd fn FixedMap.learn(edit self, echoes: [Echo], water_mm: Distance) {
  claim @is_same_from(old self, water_mm) and @scale == old @scale

  // An echo that's well above the water is learned by its third shot, and stays so while it's
  // heard.
  claim every found in echoes {
    if @place_of(found.distance_mm) + 172 <= @place_of(water_mm) {
      @shots_to_learn(found.distance_mm) <= max((old self).shots_to_learn(found.distance_mm) - 1, 0)
    }
  }

  exposed_cells = cells_above(@place(water_mm))
  for edit points in @points[..exposed_cells] { points = points.saturating_sub(1) }

  spec faded = @points
  for found in echoes {
    invariant every cell in 0..cell_count { @points[cell] >= faded[cell] }

    middle = @place(found.distance_mm)
    if cell_of(middle) >= exposed_cells { continue }

    first = cell_of(middle.nearer_by(found.spread_mm()))
    last = cell_of(middle.farther_by(found.spread_mm()))
    for cell in first..min(last + 1, exposed_cells) { @note_sighting(cell, found.strength_db) }
  }
}

fn FixedMap.note_sighting(edit self, cell: Size, strength_db: u8) {
  require cell < cell_count

  // A known echo grows slowly, so that a bird on a rung doesn't leave its mark.
  if @points[cell] < known_points {
    @strength_db[cell] = strength_db
  } else if strength_db > @strength_db[cell] {
    @strength_db[cell] += 1
  }

  @points[cell] = @points[cell].saturating_add(sighting_points)
}

// Cuts an echo into parts, with at least one in each cell that it covers, at any scale.
pub fn parts_of(found: Echo) -> List<Echo> {
  gap_mm = cell_mm / 2
  List.filled_by((2 * found.spread_mm()).ceil_div(gap_mm) + 1, part => {
    Echo { ..found, distance_mm: u16(min(found.front_mm() + part * gap_mm, found.back_mm())) }
  })
}

// Puts echoes in the map at once, as having been there for long. Returns them as `list` would.
pub fn FixedMap.add(edit self, echoes: [Echo]) -> List<FixedEcho> {
  claim @scale == old @scale
  claim every found in echoes {
    @has_obstacle(@place_of(found.distance_mm), found.strength_db)
  }

  // Only their cells change, and each takes the strength of one of them.
  claim every cell in 0..cell_count {
    (@points[cell] == old @points[cell] and @strength_db[cell] == old @strength_db[cell])
      or any found in echoes {
        @place_of(found.distance_mm) / 32 == cell and found.strength_db == @strength_db[cell]
      }
  }

  added = FixedMap.new(echoes.map(found => {
    FixedEcho { distance_mm: @place(found.distance_mm).mm, strength_db: found.strength_db }
  }))

  // A cell that isn't known may still have the strength of something that has gone.
  for cell, points in added.points {
    if points >= known_points {
      @points[cell] = points
      @strength_db[cell] = added.strength_db[cell]
    }
  }

  added.list()
}

// The known echoes, nearest first, each at the center of its cell.
pub fn FixedMap.list(self) -> List<FixedEcho> {
  claim every fixed in result { @has_obstacle(fixed.distance_mm, fixed.strength_db) }

  var known = List<FixedEcho>()
  for cell, points in @points {
    if points >= known_points {
      distance_mm = min(cell * cell_mm + cell_mm / 2, max_distance_mm)
      known.push(FixedEcho { distance_mm, strength_db: @strength_db[cell] })
    }
  }

  known
}

// The claims are written in terms of these, which are never compiled. They give their own numbers,
// so that a slip in the code's can't change both.

pub spec fn FixedMap.place_of(self, distance: Int) -> Int {
  min((distance * @scale + 500_000) / 1_000_000, 60_000)
}

// Whether the map holds an obstacle at this place that's at least this loud.
pub spec fn FixedMap.has_obstacle(self, at_mm: Int, least_db: Int) -> Bool {
  0 <= at_mm <= 60_000 and @points[at_mm / 32] >= 7 and @strength_db[at_mm / 32] >= least_db
}

// The same, for one that's within 16 mm and a thousandth of the place.
spec fn FixedMap.has_obstacle_around(self, place_mm: Int, least_db: Int) -> Bool {
  any at_mm in place_mm - 16 - place_mm / 1000..place_mm + 17 + place_mm / 1000 {
    @has_obstacle(at_mm, least_db)
  }
}

// The same, for the place of an echo from this distance.
pub spec fn FixedMap.has_obstacle_near(self, distance: Int, least_db: Int) -> Bool {
  @has_obstacle_around(@place_of(distance), least_db)
}

// Whether an echo is within 3 dB of the loudest obstacle near it.
pub spec fn FixedMap.explains(self, found: Echo) -> Bool {
  @has_obstacle_near(found.distance_mm, Int(found.strength_db) - 3)
    and not @has_obstacle_near(found.distance_mm, Int(found.strength_db) + 4)
}

spec fn FixedMap.shots_to_learn(self, distance: Distance) -> Int {
  at_mm = @place_of(distance)
  if @has_obstacle(at_mm, 0) { return 0 }
  if @points[at_mm / 32] >= 5 { 1 } else if @points[at_mm / 32] >= 3 { 2 } else { 3 }
}

// Whether this map has each of another's obstacles, just as it is there.
pub spec fn FixedMap.keeps(self, other: FixedMap) -> Bool {
  every cell in 0..cell_count {
    if other.points[cell] >= 7 {
      @points[cell] == other.points[cell] and @strength_db[cell] == other.strength_db[cell]
    }
  }
}

// Whether two maps differ in nothing but their scale.
pub spec fn FixedMap.is_same(self, other: FixedMap) -> Bool {
  identical(self, FixedMap { ..other, scale: @scale })
}

// Whether they agree on everything from 80 mm in front of `distance` to the end of the range.
pub spec fn FixedMap.is_same_from(self, other: FixedMap, distance: Int) -> Bool {
  @is_same_behind(other, @place_of(distance) - 80)
}

// The same, from a place in the map.
pub spec fn FixedMap.is_same_behind(self, other: FixedMap, place_mm: Int) -> Bool {
  every cell in 0..cell_count {
    if (cell + 1) * cell_mm > place_mm {
      @points[cell] == other.points[cell] and @strength_db[cell] == other.strength_db[cell]
    }
  }
}
