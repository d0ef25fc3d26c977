// Follows the surface from shot to shot, and makes a jump wait for confirmation.

import ./echo { Echo }
import ./sound { Distance, max_distance_mm }

// In millimeters an hour.
pub type Rate = u32

// A single shot confirms nothing.
pub type Confirmations = Int where 2 <= it

pub data Limits { max_rate: Rate, ripple_mm: u16, confirmations: Confirmations }

// A rate in millimeters an hour, times a number of microseconds, is a whole number of ticks. So no
// movement is lost to rounding, however often the gauge fires.
const ticks_per_mm = 3_600_000_000

// The last echo of a series, and where the next may be. The bounds are in ticks, and widen at the
// maximum rate from `at` on. They remember the whole series and not just its last echo, or a level
// could creep by one ripple on every shot.
pub type Gate {
  pub readonly echo: Echo,
  pub readonly at: MonotonicTime,
  nearest: i128,
  farthest: i128,
}

fn Gate.around(echo: Echo, now: MonotonicTime, limits: Limits) -> Gate {
  Gate {
    echo,
    at: now,
    nearest: (Int(echo.distance_mm) - limits.ripple_mm) * ticks_per_mm,
    farthest: (Int(echo.distance_mm) + limits.ripple_mm) * ticks_per_mm,
  }
}

fn Gate.travel(self, now: MonotonicTime, limits: Limits) -> i128 {
  i128(limits.max_rate) * (now - @at).micros()
}

fn Gate.allows(self, echo: Echo, now: MonotonicTime, limits: Limits) -> Bool {
  proved require @is_tight(limits)

  travel = @travel(now, limits)
  @nearest - travel <= Int(echo.distance_mm) * ticks_per_mm <= @farthest + travel
}

fn Gate.moved_to(self, echo: Echo, now: MonotonicTime, limits: Limits) -> Gate {
  proved require @is_tight(limits)

  travel = @travel(now, limits)
  alone = Gate.around(echo, now, limits)
  Gate {
    ..alone,
    nearest: max(alone.nearest, @nearest - travel),
    farthest: min(alone.farthest, @farthest + travel),
  }
}

// An echo outside the surface's gate, and how many shots in a row have seen it.
data Rival { gate: Gate, sightings: Int }

pub type Track {
  pub readonly limits: Limits,
  // None until the first surface has been confirmed.
  pub readonly surface: Gate? = none,
  rival: Rival? = none,
}
  claim if @surface is some(gate) { gate.is_tight(@limits) }
  claim if @rival is some(seen) {
    seen.gate.is_tight(@limits) and 1 <= seen.sightings < @limits.confirmations
  }

pub type Outcome = followed(Echo) | jumped(Echo) | unconfirmed | missed

pub fn Track.new(limits: Limits) -> Track {
  claim result.limits == limits and result.surface is none and result.sightings() == 0

  Track { limits }
}

// Whether the surface could have moved to this echo without a jump.
pub fn Track.allows(self, echo: Echo, now: MonotonicTime) -> Bool {
  claim if @surface is some(gate) and gate.is_steady(echo, now, @limits) { result }

  @surface is some(gate) and gate.allows(echo, now, @limits)
}

// How far the water could have moved since the last level, without a jump.
pub fn Track.reach_mm(self, now: MonotonicTime) -> Distance {
  gate = @surface else return max_distance_mm
  @reach_in(now - gate.at)
}

// The same, for any length of time.
pub fn Track.reach_in(self, elapsed: Duration) -> Distance {
  travel = i128(@limits.max_rate) * elapsed.micros()
  Int((travel / ticks_per_mm + @limits.ripple_mm).clamp(0, max_distance_mm))
}

// Takes in one shot. `follower` continues the surface, and `rival` would replace it.
pub fn Track.update(edit self, now: MonotonicTime, follower: Echo?, rival: Echo?) -> Outcome {
  require if follower is some(echo) { @allows(echo, now) }

  claim @limits == old @limits
  claim match result {
    :followed(echo) => follower == echo
      and @is_at(echo, now)
      and (old @surface) is some(last)
      and last.is_within_rate(echo, now, @limits)
    :jumped(echo) =>
      rival == echo and @is_at(echo, now) and (old self).sightings() == @limits.confirmations - 1
    :unconfirmed | :missed => follower is none and identical(@surface, old @surface)
  }

  // Each shot adds at most one sighting, and only of an echo that water could have moved to.
  claim @sightings() <= if rival is none { 0 } else { (old self).sightings() + 1 }
  claim if result is :jumped(_) { @sightings() == 0 }
  claim if rival is some(echo) and (result is :jumped(_) or @sightings() > 1) {
    (old @rival) is some(seen) and seen.gate.is_within_rate(echo, now, @limits)
  }

  // An echo is followed unless a rival wins, and a rival that stays put wins when it has its shots.
  claim if follower is not none { result is :followed(_) | :jumped(_) }
  claim if rival is some(echo) {
    if (old self).is_confirmed_by(echo, now) {
      result is :jumped(_) or @sightings() == (old self).sightings() + 1
    }
  }

  claim if rival is some(echo) and result is not :jumped(_) {
    result != :missed and @has_sighted(echo, now)
  }

  // Following never makes room, so every earlier level since the last jump still limits the next.
  claim if result is :followed(_) {
    every echo: Echo {
      every later: MonotonicTime {
        if @allows(echo, later) { (old self).allows(echo, later) }
      }
    }
  }

  @rival = rival.map(echo => @sighted(echo, now))
  if @rival is some(seen) and seen.sightings >= @limits.confirmations {
    (@surface, @rival) = (seen.gate, none)
    return :jumped(seen.gate.echo)
  }

  if follower is some(echo) and @surface is some(gate) {
    @surface = gate.moved_to(echo, now, @limits)
    return :followed(echo)
  }

  if rival is none { :missed } else { :unconfirmed }
}

// A sighting only adds to the earlier ones if water could have moved from them to it.
fn Track.sighted(self, echo: Echo, now: MonotonicTime) -> Rival {
  if @rival is some(seen) and seen.gate.allows(echo, now, @limits) {
    Rival { gate: seen.gate.moved_to(echo, now, @limits), sightings: seen.sightings + 1 }
  } else {
    Rival { gate: Gate.around(echo, now, @limits), sightings: 1 }
  }
}

// The claims are written in terms of these, which are never compiled.

// The number of shots in a row, up to the last one, that have seen the same unconfirmed jump.
pub spec fn Track.sightings(self) -> Int {
  if @rival is some(seen) { seen.sightings } else { 0 }
}

pub spec fn Track.is_at(self, echo: Echo, now: MonotonicTime) -> Bool {
  @surface is some(gate) and gate.echo == echo and gate.at == now
}

// Whether the last shot saw this echo as an unconfirmed jump.
pub spec fn Track.has_sighted(self, echo: Echo, now: MonotonicTime) -> Bool {
  @rival is some(seen) and seen.gate.echo == echo and seen.gate.at == now
}

// Whether the last shot saw a jump that could have moved to this echo at the maximum rate.
pub spec fn Track.is_confirmed_by(self, echo: Echo, now: MonotonicTime) -> Bool {
  @rival is some(seen) and seen.gate.is_steady(echo, now, @limits)
}

// Whether the rate alone allows the move, with no help from a ripple.
spec fn Gate.is_steady(self, echo: Echo, now: MonotonicTime, limits: Limits) -> Bool {
  is_plausible(Int(echo.distance_mm) - @echo.distance_mm, now - @at, limits.max_rate, 0)
}

spec fn Gate.is_within_rate(self, echo: Echo, now: MonotonicTime, limits: Limits) -> Bool {
  is_plausible(
    Int(echo.distance_mm) - @echo.distance_mm,
    now - @at,
    limits.max_rate,
    limits.ripple_mm,
  )
}

// Whether a move is no more than one ripple, plus what the rate allows in that time.
pub spec fn is_plausible(
  move_mm: Int,
  elapsed: Duration,
  mm_per_hour: Int,
  ripple_mm: Int,
) -> Bool {
  (max(move_mm, -move_mm) - ripple_mm) * 1h.micros() <= mm_per_hour * elapsed.micros()
}

spec fn Gate.is_tight(self, limits: Limits) -> Bool {
  center = Int(@echo.distance_mm) * ticks_per_mm
  ripple = Int(limits.ripple_mm) * ticks_per_mm
  center - ripple <= @nearest <= center <= @farthest <= center + ripple
}
