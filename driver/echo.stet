// What's left of a profile once it has been scanned: a short list of echoes.

import ./sound { Distance, Shift, max_distance_mm }
import ./strength { excess_db, is_as_loud, is_fainter }
import ./thresholds { still_mm }

// One in every 120 mm of the longest range. A profile with more is interference.
pub const max_echoes = 500

// The echo of one reflector is no more blurred than this.
pub const clean_blur_mm = 5

// A rung that has run together with a bounce, or with the water, is seldom more blurred than this.
const rough_blur_mm = 40

pub data Echo {
  distance_mm: u16,
  // How much longer it is than the echo of one reflector. Echoes that have run together are long,
  // and each of their reflectors may be this far from `distance_mm`.
  blur_mm: u16 = 0,
  // Its height with the receiver's gain taken out, so that shots can be compared.
  strength_db: u8,
  // How far it stands above the lowest height that counts as an echo.
  margin_db: u8 = 0,
  // Whether it's where the reference target's could be, and whether any of its reflectors may be.
  is_in_window: Bool = false,
  reaches_window: Bool = false,
} where distance_mm <= max_distance_mm

// The nearest that any of the echo's reflectors can be.
pub fn Echo.nearest_mm(self) -> Distance { max(Int(@distance_mm) - @blur_mm, 0) }

// How far a rough echo reaches on each side. The next shot may hear any part of that by itself.
pub fn Echo.spread_mm(self) -> Size {
  if @blur_mm > rough_blur_mm { @blur_mm / 2 } else { 0 }
}

pub fn Echo.front_mm(self) -> Distance { max(Int(@distance_mm) - @spread_mm(), 0) }

pub fn Echo.back_mm(self) -> Distance { min(Int(@distance_mm) + @spread_mm(), max_distance_mm) }

pub fn Echo.is_within(self, other: Echo, limit_mm: Int) -> Bool {
  (Int(@distance_mm) - other.distance_mm).abs() <= limit_mm
}

pub fn Echo.sounds_like(self, other: Echo) -> Bool { is_as_loud(@strength_db, other.strength_db) }

// Whether it's loud enough for `level` to be its stray, which would be no louder than itself.
pub fn Echo.is_loud_beside(self, level: Echo) -> Bool {
  not is_fainter(@strength_db, level.strength_db)
}

// Whether a surface that had this echo could now be `found`. It may have moved by `reach_mm`,
// however it sounds, or have jumped anywhere, if it sounds the same.
pub fn Echo.could_have_become(self, found: Echo, reach_mm: Distance) -> Bool {
  found.distance_mm >= @nearest_mm() - reach_mm or found.sounds_like(self)
}

// The echo as it would have been before a shift, if there was one and it was in range then.
pub fn Echo.before(self, shift: Shift?) -> Echo? {
  moved = try shift
  distance = try Distance.of((Int(@distance_mm) * moved.from + moved.to / 2) / moved.to)
  Echo { ..self, distance_mm: u16(distance) }
}

// The nearest comes first.
pub type Echoes {
  items: [Echo; max_echoes] = [Echo { distance_mm: 0, strength_db: 0 }; max_echoes],
  count: Size = 0,
} where count <= max_echoes

pub fn Echoes.new() -> Echoes { Echoes {} }

pub fn Echoes.all(self) -> [Echo] { @items[..@count] }

pub fn Echoes.first_in_window(self) -> Echo? {
  copy @all().first_where(found => found.is_in_window)
}

// The echo that's just in front of a level.
pub fn Echoes.front_of(self, level: Echo) -> Echo? {
  copy @all().last_where(found => found.distance_mm < level.distance_mm)
}

// Whether this shot has `found`, from a later one, as well as its own level at `level_mm`. Beyond
// its flicker, the echo may have grown by `gain_db` since.
pub fn Echoes.has_beside_level(self, found: Echo, level_mm: Distance, gain_db: Int = 0) -> Bool {
  @all().any(earlier => {
    earlier.distance_mm != level_mm
      and found.is_within(earlier, still_mm + max(found.spread_mm(), earlier.spread_mm()))
      and excess_db(found.strength_db, earlier.strength_db) <= gain_db
  })
}

pub fn Echoes.add(edit self, echo: Echo) {
  require @all().size < max_echoes

  @items[@count] = echo
  @count += 1
}

// Puts each of the others in its place, for as long as there's room.
pub fn Echoes.merge(edit self, others: Echoes) {
  for other in others.all() {
    if @count < max_echoes and not @all().has(other) { @add(other) }
  }

  @items[..@count].sort_by(found => found.distance_mm)
}

pub fn Echoes.filter(self, keep: fn(Echo) -> Bool) -> Echoes {
  claim every found in result.all() { @all().has(found) and keep(found) }
  claim every found in @all() {
    if keep(found) { result.all().has(found) }
  }

  var kept = Echoes {}
  for found in @all() {
    if keep(found) {
      kept.items[kept.count] = found
      kept.count += 1
    }
  }

  kept
}
