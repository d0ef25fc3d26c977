// A driver for an ultrasonic level gauge above a reservoir. Each call of `Gauge.measure` fires one
// shot through the `Transducer` port, and returns the water's level or says why it has none.

pub module

import ./transducer { Transducer }
import ./driver/config as configs
import ./driver/echo { Echo, Echoes }
import ./driver/fixed_map { FixedMap }
import ./driver/grade { Context }
import ./driver/receiver { Receiver }
import ./driver/sound
import ./driver/surface { Choice }
import ./driver/track { Limits, Track }

pub type Config = configs.Config
pub type Confirmations = track.Confirmations
pub type Distance = sound.Distance
pub type Fault = receiver.Fault
pub type FixedEcho = fixed_map.FixedEcho
pub type Grade = grade.Grade
pub type Loss = configs.Loss

// Why a shot gave no level.
pub type Reason =
  | no_echo      // Nothing that was heard could be the water.
  | unconfirmed  // A jump, or the first surface, hasn't been seen often enough yet.
  | too_close    // The water, or something as loud, is within the safety distance.
  | fault(Fault)

pub data Fresh { level_mm: Int, grade: Grade }

// The last fresh level, and the time since the shot that measured it.
pub data Stale { level_mm: Int, age: Duration, reason: Reason }

// A reading is `:unknown` until the gauge has had its first level.
pub type Reading = fresh(Fresh) | stale(Stale) | unknown(Reason)

pub data TimeWentBack {}

TimeWentBack is Shown {
  fn text(self) -> Text { "a shot's time is earlier than the last shot's" }
}

pub type Gauge {
  pub readonly config: Config,
  receiver: Receiver,
  map: FixedMap,
  track: Track,
  last_shot_at: MonotonicTime,
  was_fresh: Bool = false,
  // The water's recent strength. It doesn't follow a sudden collapse, which may mean that foam has
  // left only a stray to follow.
  usual_db: u8 = 0,
}

// `known` starts the map off, with an earlier gauge's `fixed_echoes()` or with surveyed obstacles.
pub fn Gauge.new(config: Config, known: [FixedEcho] = []) -> Gauge {
  Gauge {
    config,
    receiver: Receiver.new(),
    map: FixedMap.new(known),
    track: Track.new(Limits {
      max_rate: config.max_rate_mm_per_hour,
      ripple_mm: config.ripple_mm,
      confirmations: config.confirmations,
    }),
    last_shot_at: MonotonicTime.distant_past(),
  }
}

// Takes one shot, and repeats it with less gain if it clips. Pass the time of the call, as in
// `gauge.measure(Clock.monotonic())`.
pub fn Gauge.measure(edit self, now: MonotonicTime) -> Reading fails TimeWentBack uses Transducer {
  if now < @last_shot_at { fail TimeWentBack {} }
  @last_shot_at = now

  reading = @take_shot(now) catch fault { @miss(now, :fault(fault)) }
  @was_fresh = reading is :fresh(_)
  reading
}

// The fixed echoes that have been learned, nearest first. Each is within 16 mm of its distance.
pub fn Gauge.fixed_echoes(self) -> List<FixedEcho> { @map.list() }

fn Gauge.take_shot(edit self, now: MonotonicTime) -> Reading fails Fault {
  scan = @receiver.shoot(@config.dead_zone_mm, @config.range_mm)
  @interpret(scan.echoes, now)
}

fn Gauge.interpret(edit self, echoes: Echoes, now: MonotonicTime) -> Reading {
  choice = surface.choose(echoes, @map, @track, @usual_db, now, @config)
  if choice.is_too_close { return @miss(now, :too_close) }

  previous = @track.surface?.echo
  match @track.update(now, choice.follower, choice.rival) {
    :followed(water) => {
      // If a stray has just been followed by mistake, the water is still where it was.
      @map.learn(echoes.all(), min(water.nearest_mm(), (previous else water).nearest_mm()))
      @accept(water, choice, @was_fresh)
    }
    :jumped(water) => @accept(water, Choice { ..choice, rival: none }, false)
    :unconfirmed => @without_level(now, :unconfirmed)
    :missed => @without_level(now, :no_echo)
  }
}

// Records a shot that couldn't be used, which breaks any run of confirmations.
fn Gauge.miss(edit self, now: MonotonicTime, reason: Reason) -> Reading {
  _ = @track.update(now, none, none)
  @without_level(now, reason)
}

fn Gauge.accept(edit self, water: Echo, choice: Choice, is_continued: Bool) -> Reading {
  is_faded = surface.is_stray(water, @usual_db, @config)
  if not is_faded { @usual_db = water.strength_db }

  context = Context {
    fixed_db: @map.strength_at(water.distance_mm),
    has_rival: choice.rival is not none,
    has_echo_behind: choice.has_echo_behind,
    is_faded,
    is_continued,
  }

  :fresh(Fresh { level_mm: @level_of(water), grade: grade.of(water, context) })
}

fn Gauge.without_level(self, now: MonotonicTime, reason: Reason) -> Reading {
  last = @track.surface else return :unknown(reason)
  :stale(Stale { level_mm: @level_of(last.echo), age: now - last.at, reason })
}

fn Gauge.level_of(self, water: Echo) -> Int { Int(@config.elevation_mm) - water.distance_mm }
