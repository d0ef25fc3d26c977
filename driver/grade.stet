// Says how far a level can be trusted.

import ./config { Config }
import ./echo { Echo, Echoes, clean_blur_mm }
import ./sound { Distance, Shift }
import ./surface { Behind, drowns_water, is_stray }
import ./thresholds { apart_mm, jitter_mm, same_place_mm, still_mm, telling_move_mm }

pub type Grade = poor | fair | good

// What else the shot that gave a level showed.
pub data Context {
  // How far the level is from the last one.
  move_mm: Size,
  // Whether there was no last one.
  is_first: Bool,
  // The strength of the fixed echo at the water's distance, if there is one.
  fixed_db: u8?,
  // Whether the level has just been confirmed, and doesn't follow from the last one.
  is_jump: Bool,
  // Whether a farther echo is waiting to be confirmed as the water.
  has_rival: Bool,
  // Whether a nearer one, that this level has taken the track from, may be the water.
  has_heard_old_surface: Bool,
  behind: Behind,
  // Whether the site has a target, and no recent correction from it.
  lacks_correction: Bool,
  // A correction that has moved every echo since the last level.
  correction_shift: Shift?,
  // The same, for the thermometer's drift, as the map's stretch has measured it.
  map_shift: Shift,
}

const weak_margin_db = 6
const clear_margin_db = 12

const wide_blur_mm = 100

// A fixed echo that's this much weaker than the water moves its echo only a little.
const dominant_db = 9

// What earlier shots have shown of the surface.
pub type History {
  // The water's recent strength. It doesn't follow a sudden collapse, which may mean that foam has
  // left only a stray to follow. It's 0 until the first level.
  pub readonly usual_db: u8 = 0,
  // Whether the surface has suddenly become much louder, and hasn't moved since. That may be a beam
  // that has been uncovered, so `usual_db` doesn't follow that either.
  is_swollen: Bool = false,
  // Whether the surface may have gone to another echo that's as faint as a stray, and is still that
  // faint. Moving doesn't clear it, since a stray that comes by way of the water moves too.
  has_strayed: Bool = false,
  pub readonly is_after_gap: Bool = true,
  // The last shot that gave a level, and that level's distance.
  pub readonly last_echoes: Echoes = Echoes.new(),
  last_mm: Distance = 0,
  // Where the surface last may have changed echoes, and whether it has since moved away.
  origin_mm: u16 = 0,
  has_moved: Bool = false,
  // Whether it's still on an echo that the water may have been heard behind. That's what happens
  // when the water goes silent just under a rung that hasn't been learned, or a beam drowns it.
  has_slipped: Bool = false,
  // Where the surface was when it had a rival, or an echo just behind it, so long as it's still
  // there. If that echo was the water, its going silent doesn't make this one any likelier.
  challenged_mm: u16? = none,
  // Whether it came onto a known obstacle from far off, and is still on one. A rung that was
  // learned in mist is louder in clear air, just as water on a faint rung is.
  pub readonly has_landed: Bool = false,
}

// What there is to remember of a surface that's trusted, and so has raised none of those doubts.
pub type Standing { usual_db: u8, is_swollen: Bool, origin_mm: u16, has_moved: Bool }

pub fn History.new() -> History { History {} }

// Records a shot that gave no level.
pub fn History.note_gap(edit self) { @is_after_gap = true }

// Has these echoes count as heard beside the last level.
pub fn History.backdate(edit self, echoes: Echoes) { @last_echoes.merge(echoes) }

// Records a shot that gave a level, and returns its grade.
pub fn History.note_level(
  edit self,
  water: Echo,
  echoes: Echoes,
  context: Context,
  config: Config,
) -> Grade {
  claim if context.fixed_db is some(fixed_db) and water.strength_db <= Int(fixed_db) + 8 {
    result == :poor
  }

  claim if context.fixed_db is not none
      and (context.is_first or context.move_mm > 150 or old @has_landed) {
    result == :poor and @has_landed
  }

  claim if context.has_rival or context.has_heard_old_surface or water.reaches_window {
    result == :poor
  }

  claim if context.lacks_correction { result != :good }
  claim if context.move_mm > 80 and is_stray(water, old @usual_db, config) { result == :poor }

  was_in_front = context.fixed_db is none and @may_have_been_in_front(water, context)

  // Nothing speaks for a first level, so anything behind it may be the water.
  is_slip =
    was_in_front or context.behind == :parting or (context.is_first and context.behind != :nothing)
  is_drowning = @usual_db > 0 and drowns_water(water.strength_db, @usual_db, config)
  if context.is_jump { @has_slipped = false }
  if context.is_jump or is_slip or (is_drowning and not @is_swollen) {
    (@origin_mm, @has_moved) = (water.distance_mm, false)
  }

  if (Int(water.distance_mm) - @origin_mm).abs() > telling_move_mm { @has_moved = true }
  @is_swollen = is_drowning and not @has_moved
  @has_slipped =
    not @has_moved and (@has_slipped or is_slip or (@is_swollen and context.behind == :suspect))

  if context.behind == :adjacent or context.has_rival { @challenged_mm = water.distance_mm }
  if @challenged_mm is some(at_mm) and (Int(water.distance_mm) - at_mm).abs() > jitter_mm {
    @challenged_mm = none
  }

  is_from_afar = context.is_first or context.move_mm > telling_move_mm
  @has_landed = context.fixed_db is not none and (@has_landed or is_from_afar)

  is_faded = is_stray(water, @usual_db, config)
  @has_strayed = is_faded and (@has_strayed or @is_after_gap or context.move_mm > apart_mm)
  if not is_faded and not @is_swollen { @usual_db = water.strength_db }

  confidence = @grade(water, context, is_faded)
  (@is_after_gap, @last_echoes, @last_mm) = (false, echoes, water.distance_mm)
  confidence
}

pub fn History.standing(self) -> Standing {
  Standing {
    usual_db: @usual_db,
    is_swollen: @is_swollen,
    origin_mm: @origin_mm,
    has_moved: @has_moved,
  }
}

// Drops the doubts that have come since a trusted level. Only leaving an obstacle undoes a landing.
pub fn History.resume(edit self, standing: Standing) {
  Standing { usual_db, is_swollen, origin_mm, has_moved } = standing
  (@usual_db, @is_swollen, @origin_mm, @has_moved) = (usual_db, is_swollen, origin_mm, has_moved)
  (@has_strayed, @has_slipped, @challenged_mm) = (false, false, none)
}

// Whether the last level's shot had this echo, just as it is now, as well as the level's own.
// Unlike `Step.was_heard_apart`, this allows for neither drift nor the plate. It lets a request
// learn the echo, so a wrong yes could put the water in the map, while a wrong no costs at most a
// refusal.
pub fn History.was_heard_unchanged(self, found: Echo) -> Bool {
  @last_echoes.has_beside_level(found, @last_mm)
}

// The thermometer can put the water just where a rung was. But a slight drift may not be real.
fn History.may_have_been_in_front(self, water: Echo, context: Context) -> Bool {
  undrifted = water.before(context.map_shift) else water
  @was_heard_in_front(undrifted)
    or (undrifted != water and undrifted.is_within(water, still_mm) and @was_heard_in_front(water))
    or (undrifted.before(context.correction_shift) is some(earlier)
      and @was_heard_in_front(earlier))
}

fn History.was_heard_in_front(self, water: Echo) -> Bool {
  @last_echoes.all().any(other => {
    (Int(water.distance_mm) - other.distance_mm).abs() <= same_place_mm
      and other.distance_mm < @last_mm
      and water.strength_db < Int(other.strength_db) + dominant_db
  })
}

fn History.grade(self, water: Echo, context: Context, is_faded: Bool) -> Grade {
  is_masked = (@is_swollen and water.blur_mm > clean_blur_mm)
    or (context.fixed_db is some(fixed_db) and water.strength_db < Int(fixed_db) + dominant_db)
  may_be_obstacle = @has_landed or @has_slipped or (context.behind != :nothing and not @has_moved)
  is_challenged = context.has_heard_old_surface or @challenged_mm is not none
  if is_masked or may_be_obstacle or is_challenged or @has_strayed { return :poor }
  if water.reaches_window { return :poor }
  if water.margin_db < weak_margin_db or water.blur_mm > wide_blur_mm { return :poor }

  if context.fixed_db is not none or water.blur_mm > clean_blur_mm { return :fair }
  if context.behind == :suspect or context.is_jump or @is_after_gap { return :fair }
  if is_faded or water.margin_db < clear_margin_db { return :fair }
  if context.lacks_correction { return :fair }
  :good
}
