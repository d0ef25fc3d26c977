// Follows the surface from shot to shot, and makes a jump wait for confirmation.

import ./echo { Echo }

// In millimeters an hour.
pub type Rate = u32

// A single shot confirms nothing.
pub type Confirmations = Int where 2 <= it

pub data Limits { max_rate: Rate, ripple_mm: u16, confirmations: Confirmations }

// A rate in millimeters an hour, times a number of microseconds, is a whole number of ticks. So no
// movement is lost to rounding, however often the gauge fires.
const ticks_per_mm = 3_600_000_000

// The last echo of a series, and where the next may be. The bounds are in ticks, and widen at the
// maximum rate from `at` on. They remember the whole series and not just its last echo, or a level
// could creep by one ripple on every shot.
pub type Gate {
  pub readonly echo: Echo,
  pub readonly at: MonotonicTime,
  nearest: i128,
  farthest: i128,
}

fn Gate.around(echo: Echo, now: MonotonicTime, limits: Limits) -> Gate {
  Gate {
    echo,
    at: now,
    nearest: (Int(echo.distance_mm) - limits.ripple_mm) * ticks_per_mm,
    farthest: (Int(echo.distance_mm) + limits.ripple_mm) * ticks_per_mm,
  }
}

fn Gate.travel(self, now: MonotonicTime, limits: Limits) -> i128 {
  i128(limits.max_rate) * (now - @at).micros()
}

fn Gate.allows(self, echo: Echo, now: MonotonicTime, limits: Limits) -> Bool {
  travel = @travel(now, limits)
  @nearest - travel <= Int(echo.distance_mm) * ticks_per_mm <= @farthest + travel
}

fn Gate.moved_to(self, echo: Echo, now: MonotonicTime, limits: Limits) -> Gate {
  travel = @travel(now, limits)
  alone = Gate.around(echo, now, limits)
  Gate {
    ..alone,
    nearest: max(alone.nearest, @nearest - travel),
    farthest: min(alone.farthest, @farthest + travel),
  }
}

// An echo outside the surface's gate, and how many shots in a row have seen it.
data Rival { gate: Gate, sightings: Int }

pub type Track {
  pub readonly limits: Limits,
  // None until the first surface has been confirmed.
  pub readonly surface: Gate? = none,
  rival: Rival? = none,
}

pub type Outcome = followed(Echo) | jumped(Echo) | unconfirmed | missed

pub fn Track.new(limits: Limits) -> Track { Track { limits } }

// Whether the surface could have moved to this echo without a jump.
pub fn Track.allows(self, echo: Echo, now: MonotonicTime) -> Bool {
  @surface is some(gate) and gate.allows(echo, now, @limits)
}

// Takes in one shot. `follower` continues the surface, and `rival` would replace it.
pub fn Track.update(edit self, now: MonotonicTime, follower: Echo?, rival: Echo?) -> Outcome {
  require if follower is some(echo) { @allows(echo, now) }

  @rival = rival.map(echo => @sighted(echo, now))
  if @rival is some(seen) and seen.sightings >= @limits.confirmations {
    (@surface, @rival) = (seen.gate, none)
    return :jumped(seen.gate.echo)
  }

  if follower is some(echo) and @surface is some(gate) {
    @surface = gate.moved_to(echo, now, @limits)
    return :followed(echo)
  }

  if rival is none { :missed } else { :unconfirmed }
}

// A sighting only adds to the earlier ones if water could have moved from them to it.
fn Track.sighted(self, echo: Echo, now: MonotonicTime) -> Rival {
  if @rival is some(seen) and seen.gate.allows(echo, now, @limits) {
    Rival { gate: seen.gate.moved_to(echo, now, @limits), sightings: seen.sightings + 1 }
  } else {
    Rival { gate: Gate.around(echo, now, @limits), sightings: 1 }
  }
}
