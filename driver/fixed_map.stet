// The map of fixed echoes, from ladders, beams and walls. It has two bytes for each 32 mm of range,
// so it's under 4 KB and can never fill up.
//
// Only what's above the water is learned or forgotten. An obstacle that the water has covered is
// remembered as it was, until the water falls again.

import ./echo { Echo }
import ./sound { Distance, max_distance_mm }

const cell_mm = 32
const cell_count = max_distance_mm / cell_mm + 1

// A cell loses one point on each shot, and gains three for an echo. So it's known after three shots
// in a row, and one that has been there for long is forgotten after about 250 shots without it.
const sighting_points = 3
const known_points = 7

// Nothing is learned this near to the water, where two echoes would run together.
const guard_mm = 64

pub type FixedMap {
  points: [u8; cell_count] = [0; cell_count],
  // The loudest that each cell has been. This doesn't fall in rain, or the echo would seem to be a
  // new one when the rain stopped.
  strength_db: [u8; cell_count] = [0; cell_count],
}

// For an obstacle that was surveyed and not learned, leave the strength out. Every echo at its
// distance is then taken for it, unless the water is followed there.
pub data FixedEcho { distance_mm: Distance, strength_db: u8 = 255 }

// The given echoes count as having been there for long.
pub fn FixedMap.new(known: [FixedEcho] = []) -> FixedMap {
  var map = FixedMap {}
  for fixed in known {
    cell = fixed.distance_mm / cell_mm
    map.points[cell] = u8.max_value()
    map.strength_db[cell] = max(map.strength_db[cell], fixed.strength_db)
  }

  map
}

// How far a fixed echo may seem to move. A thermometer that's off by 0.6 degrees moves it by 0.1%.
fn drift_mm(distance: Distance) -> Size { cell_mm / 2 + distance / 1000 }

// The strength of the loudest fixed echo that could be heard at this distance.
pub fn FixedMap.strength_at(self, distance: Distance) -> u8? {
  // A known echo at this very distance is never overlooked.
  claim if @points[distance / cell_mm] >= known_points {
    result is some(strength_db) and strength_db >= @strength_db[distance / cell_mm]
  }

  first = max(distance - drift_mm(distance), 0) / cell_mm
  last = min(distance + drift_mm(distance), max_distance_mm) / cell_mm
  var loudest: u8? = none
  for cell in first..last + 1 {
    if @points[cell] >= known_points { loudest = max(@strength_db[cell], loudest else 0) }
  }

  loudest
}

// Takes in a shot in which the water was no nearer than `water_mm`.
pub simd fn FixedMap.learn(edit self, echoes: [Echo], water_mm: Distance) {
  claim @is_same_from(old self, water_mm)

  exposed_cells = max(water_mm - drift_mm(water_mm) - guard_mm, 0) / cell_mm
  for edit points in @points[..exposed_cells] { points = points.saturating_sub(1) }

  for found in echoes {
    cell = Int(found.distance_mm) / cell_mm
    if cell >= exposed_cells { continue }

    // A known echo grows slowly, so that a bird on a rung doesn't leave its mark.
    if @points[cell] < known_points {
      @strength_db[cell] = found.strength_db
    } else if found.strength_db > @strength_db[cell] {
      @strength_db[cell] += 1
    }

    @points[cell] = @points[cell].saturating_add(sighting_points)
  }
}

// The known echoes, nearest first, each at the center of its cell.
pub fn FixedMap.list(self) -> List<FixedEcho> {
  var known = List<FixedEcho>()
  for cell, points in @points {
    if points >= known_points {
      distance_mm = min(cell * cell_mm + cell_mm / 2, max_distance_mm)
      known.push(FixedEcho { distance_mm, strength_db: @strength_db[cell] })
    }
  }

  known
}

// Whether two maps agree on everything from 80 mm in front of `distance` to the end of the range.
pub spec fn FixedMap.is_same_from(self, other: FixedMap, distance: Int) -> Bool {
  every cell in 0..cell_count {
    if (cell + 1) * cell_mm > distance - 80 {
      @points[cell] == other.points[cell] and @strength_db[cell] == other.strength_db[cell]
    }
  }
}
