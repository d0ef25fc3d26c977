// The map is stretched to follow a thermometer that drifts, so where an echo belongs in it differs
// from the echo's distance by up to 2.1%. A place has its own type, so that the two can't be mixed
// up. An `Echo` always holds a distance.

import ./sound { Distance, Factor, max_distance_mm }

pub data Place { mm: Distance }

// Where an echo from this distance belongs, in a map that has this scale.
pub fn Place.at(distance: Distance, scale: Factor) -> Place {
  Place { mm: sound.scaled(distance, scale) }
}

// The length isn't stretched, since it's only that of an echo or a margin around one.
pub fn Place.nearer_by(self, length_mm: Size) -> Place { Place { mm: max(@mm - length_mm, 0) } }

pub fn Place.farther_by(self, length_mm: Size) -> Place {
  Place { mm: min(@mm + length_mm, max_distance_mm) }
}

pub fn Place.is_within(self, other: Place, limit_mm: Int) -> Bool {
  (@mm - other.mm).abs() <= limit_mm
}
