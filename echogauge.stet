// A driver for an ultrasonic level gauge above a reservoir. Each call of `Gauge.measure` fires one
// shot through the `Transducer` port, and returns the water's level or says why it has none.

pub module

// Whatever the hardware answers, the driver can't crash the program that it's in.
// `must not panic` would also ask that of the port's providers, and the simulator does panic.
must only panic explicitly

import ./transducer { Transducer }
import ./driver/bounce { is_bounce }
import ./driver/calm { Calm, Trusted }
import ./driver/config as configs
import ./driver/corrector { Corrector }
import ./driver/displaced { Displaced }
import ./driver/echo { Echo, Echoes }
import ./driver/fitter { Fitter }
import ./driver/fixed_map { FixedMap }
import ./driver/grade { Context, History }
import ./driver/plate { Plate }
import ./driver/receiver { Receiver }
import ./driver/sound
import ./driver/step { Step }
import ./driver/surface { Behind, Choice }
import ./driver/target
import ./driver/track { Gate, Limits, Track }

pub type Config = configs.Config
pub type Confirmations = track.Confirmations
pub type Correction = corrector.Correction
pub type Distance = sound.Distance
pub type Fault = receiver.Fault
pub type FixedEcho = fixed_map.FixedEcho
pub type Grade = grade.Grade
pub type Loss = configs.Loss
pub type TargetDistance = configs.TargetDistance

// Why a shot gave no level.
pub type Reason =
  | no_echo      // Nothing that was heard could be the water.
  | unconfirmed  // A jump, or the first surface, hasn't been seen often enough yet.
  | too_close    // The water, or something as loud, is within the safety distance.
  | fault(Fault)
  | unconfirmed_correction  // The target's echo has moved suddenly, and may be a bird's.

pub data Fresh { level_mm: Int, grade: Grade }

// The last fresh level, and the time since the shot that measured it.
pub data Stale { level_mm: Int, age: Duration, reason: Reason }

// A reading is `:unknown` until the gauge has had its first level.
pub type Reading = fresh(Fresh) | stale(Stale) | unknown(Reason)

pub data TimeWentBack {}

TimeWentBack is Shown {
  fn text(self) -> Text { "a shot's time is earlier than the last shot's" }
}

// Why a request to learn the obstacles was refused. After any but the last, take a shot and ask
// again.
pub type Refusal =
  | no_shot
  | fault(Fault)
  | unconfirmed_correction
  | could_be_water(Distance)  // The echo at this distance could. Any shorter request is granted.

Refusal is Shown {
  fn text(self) -> Text {
    match self {
      :no_shot => "the gauge hasn't taken a shot yet"
      :fault(fault) => "the last shot had a fault: {fault}"
      :unconfirmed_correction => "the last shot was waiting to confirm a correction"
      :could_be_water(distance_mm) => "the echo at {distance_mm} mm could be the water"
    }
  }
}

// What a request has to go by.
data Heard { echoes: Echoes, has_target: Bool }
type LastShot = heard(Heard) | unusable(Refusal)

pub type Gauge {
  pub readonly config: Config,
  receiver: Receiver,
  corrector: Corrector,
  map: FixedMap,
  fitter: Fitter,
  track: Track,
  displaced: Displaced,
  history: History,
  calm: Calm,
  last_shot: LastShot,
  last_shot_at: MonotonicTime,
}
  claim @track.limits.max_rate == @config.max_rate_mm_per_hour
  claim @track.limits.ripple_mm == @config.ripple_mm
  claim @track.limits.confirmations == @config.confirmations
  claim if @config.target_mm is none { @corrector.in_use is none }

// `known` starts the map off, with an earlier gauge's `fixed_echoes()` or with surveyed obstacles.
pub fn Gauge.new(config: Config, known: [FixedEcho] = []) -> Gauge {
  claim result.config == config and result.last_level() is none and result.sightings() == 0
  claim result.correction() is none and result.last_shot is :unusable(:no_shot)
  claim every fixed in known {
    result.map.has_obstacle(fixed.distance_mm, fixed.strength_db)
  }

  Gauge {
    config,
    receiver: Receiver.new(),
    corrector: Corrector.new(),
    map: FixedMap.new(known),
    fitter: Fitter.new(),
    track: Track.new(Limits {
      max_rate: config.max_rate_mm_per_hour,
      ripple_mm: config.ripple_mm,
      confirmations: config.confirmations,
    }),
    displaced: Displaced.new(),
    history: History.new(),
    calm: Calm.new(),
    last_shot: :unusable(:no_shot),
    last_shot_at: MonotonicTime.distant_past(),
  }
}

// Takes one shot, and repeats it with less gain if it clips. Pass the time of the call, as in
// `gauge.measure(Clock.monotonic())`.
pub fn Gauge.measure(edit self, now: MonotonicTime) -> Reading fails TimeWentBack uses Transducer {
  claim fails == (now < old @last_shot_at)
  claim if fails { identical(self, old self) }
  claim @config == old @config

  // A fresh level becomes the last one. Any other reading repeats the last one, with its exact age.
  claim if succeeds {
    match result {
      :fresh(fresh) => @last_level() == (fresh.level_mm, now)
      :stale(stale) => @last_level() == (old self).last_level()
        and @last_level() is some((level_mm, at))
        and stale.level_mm == level_mm
        and stale.age == now - at
      :unknown(_) => @last_level() is none and (old self).last_level() is none
    }
  }

  // Apart from its scale, the map only changes on a shot that gives a level, and then only well
  // above that level.
  claim if succeeds and result is :fresh(fresh) {
    @map.is_same_from(old @map, Int(@config.elevation_mm) - fresh.level_mm)
  } else {
    @map.is_same(old @map)
  }

  // Take still water that has given two levels in a row, and a stray behind it. So long as each
  // level is one of those two, nothing is learned within 40 mm of the water, or behind it. While
  // the level is the stray's, nothing is learned at all, wherever the water has gone.
  claim every water_mm: Int {
    every stray_mm: Int {
      if displaced.is_behind(stray_mm, water_mm, @config) {
        (if succeeds and result is :fresh(_) and (old self).is_at(water_mm) and @is_at(water_mm) {
          @shields(water_mm, stray_mm)
        })
          and if (old self).shields(water_mm, stray_mm) and (@is_at(water_mm) or @is_at(stray_mm)) {
            @shields(water_mm, stray_mm)
              and @map.is_same_from(old @map, water_mm + 40)
              and if @is_at(stray_mm) { @map.is_same(old @map) }
          }
      }
    }
  }

  // Once such a stray is doubted, its levels are poor for as long as it has the track.
  claim every water_mm: Int {
    every stray_mm: Int {
      if displaced.is_behind(stray_mm, water_mm, @config)
          and (old self).doubts(water_mm, stray_mm)
          and @is_at(stray_mm) {
        @doubts(water_mm, stray_mm)
          and if succeeds and result is :fresh(fresh) { fresh.grade == :poor }
      }
    }
  }

  // A level that lands on a known obstacle is poor, and so is each one after it until it leaves.
  claim if succeeds and result is :fresh(fresh) {
    if @map.has_obstacle_near(Int(@config.elevation_mm) - fresh.level_mm, 0)
        and ((old self).is_far_from(fresh.level_mm) or old @history.has_landed) {
      fresh.grade == :poor and @history.has_landed
    }
  } else {
    @history.has_landed == old @history.has_landed
  }

  // A first level, or one that has moved too fast, was seen by the shots just before this one.
  claim if succeeds
      and result is :fresh(fresh)
      and not (old self).could_reach(fresh.level_mm, now) {
    (old self).sightings() == @config.confirmations - 1 and @sightings() == 0
  }

  claim @sightings() <= (old self).sightings() + 1

  // A shot that saw no jump, for whatever reason, starts the count again.
  claim if succeeds and result is :stale(stale) and stale.reason != :unconfirmed {
    @sightings() == 0
  }

  claim if succeeds and result is :unknown(reason) and reason != :unconfirmed { @sightings() == 0 }

  // Any bad answer from the hardware is reported as a fault and gives no level. Sound hardware only
  // fails for what it heard.
  claim if succeeds {
    receiver.had_no_fault() == (fault_of(result) is none | some(:clipped) | some(:interference))
  }

  claim Transducer.fire.calls.size <= 5

  // Only a sound shot changes the correction, and never while the last level is near the target.
  claim if @correction() != (old self).correction() or @corrector.factor != old @corrector.factor {
    succeeds
      and fault_of(result) is none
      and @correction()?.measured_at == now
      and @config.target_mm is some(target_mm)
      and if (old self).last_level() is some((level_mm, _)) {
        level_mm <= Int(@config.elevation_mm) - target_mm - 500
      }
  }

  // The factor that it takes is the one that it measured.
  claim if @correction() != (old self).correction() or @corrector.factor != old @corrector.factor {
    any target.hear returned heard { heard == @corrector.factor }
  }

  // A change of over 0.3% was measured by the shots just before this one, which gave no level.
  claim if (old self).correction() is not none
      and not corrector.is_within_limit(@corrector.factor, old @corrector.factor) {
    (old @corrector).sightings() >= @config.confirmations - 1 and @corrector.sightings() == 0
  }

  claim @corrector.sightings() <= (old @corrector).sightings() + 1
  claim if succeeds {
    (@corrector.sightings() > 0) == (reason_of(result) == :unconfirmed_correction)
  }

  // The plate's strength is that of the target in the last shot that heard it and was trusted.
  spec is_trusted = succeeds and result is :fresh(Fresh { grade: :good | :fair, .. })
  claim if @corrector.plate_db != old @corrector.plate_db {
    is_trusted and any target.hear returned heard { heard is not none }
  }

  claim not is_trusted
    or target.hear returned none
    or every Gauge.interpret(_, echoes, _, _) returned _ {
      if echoes.first_in_window() is some(found) { @corrector.plate_db == found.strength_db }
    }

  // An echo is taken for the plate just when it's heard as the target, within 3 dB of that.
  claim before Gauge.interpret(_, echoes, plate, _) {
    if (any target.hear returned heard { heard is not none })
        and echoes.first_in_window() is some(found)
        and (old @corrector.plate_db) is some(plate_db)
        and -3 <= Int(found.strength_db) - plate_db <= 3 {
      plate == Plate { echo: found, bounce_loss_db: (old @config).bounce_loss_db }
    } else {
      plate is none
    }
  }

  // The map takes a shot that heard the target at its word.
  claim if (any target.hear returned heard { heard is not none })
      and not @corrector.is_confirming() {
    @map.scale == 1_000_000
  }

  // With a target set, a good level has a correction that's at most 30 minutes old.
  claim if succeeds and result is :fresh(fresh) and fresh.grade == :good {
    @config.target_mm is none or @has_recent_correction(now)
  }

  // A level is the corrected distance of something that the shot heard. If the thermometer puts
  // that within 2% of the target, the level is poor, and within 150 mm of the last one.
  claim if succeeds and result is :fresh(fresh) {
    after Receiver.shoot(_, _, _) returned scan {
      any arrival in scan.arrivals() {
        Int(@config.elevation_mm) - fresh.level_mm
            == sound.distance_mm(arrival.flight_us, scan.speed, @corrector.factor)
          and if scan.is_near_target(arrival, @config.target_mm) {
            fresh.grade == :poor and not (old self).is_far_from(fresh.level_mm)
          }
      }
    }
  }

  // A shot that has no fault is judged by its echoes, unless it waits for a correction to be
  // confirmed. `interpret` claims how.
  claim before Gauge.interpret(gauge, _, _, _) {
    identical(gauge, Gauge {
      ..old self,
      receiver: gauge.receiver,
      corrector: gauge.corrector,
      map: gauge.map,
      fitter: gauge.fitter,
      last_shot_at: now,
    }) and gauge.map.is_same(old @map)
  }

  claim if succeeds and not @corrector.is_confirming() {
    Receiver.shoot.calls.size == 1
      and after Receiver.shoot(_, _, _) returned scan {
        Gauge.interpret(
          _,
          scan.echoes(@config.range_mm, @config.target_mm, @corrector.factor),
          _,
          now,
        ) returned result
      }
  }

  // A request goes by the echoes that were judged, and has none after any other shot.
  claim if succeeds {
    match @last_shot {
      :heard(shot) => Gauge.interpret(_, shot.echoes, _, _) returned result
      :unusable(:fault(fault)) => fault_of(result) == fault
      :unusable(:unconfirmed_correction) => reason_of(result) == :unconfirmed_correction
      :unusable(_) => false
    }
  }

  if now < @last_shot_at { fail TimeWentBack {} }
  @last_shot_at = now

  scan = @receiver.shoot(@config.dead_zone_mm, target.earshot_mm(@config)) catch fault {
    @corrector.note_unheard()
    @last_shot = :unusable(:fault(fault))
    return @miss(now, :fault(fault))
  }

  heard = target.hear(scan, @track.surface?.echo, @displaced, @config)
  if heard is some(factor) {
    @corrector.note_heard(factor, scan.speed, now, @config.confirmations, @map.scale)
    if @corrector.is_confirming() {
      @last_shot = :unusable(:unconfirmed_correction)
      return @miss(now, :unconfirmed_correction)
    }
  } else {
    @corrector.note_unheard()
  }

  echoes = scan.echoes(@config.range_mm, @config.target_mm, @corrector.factor)
  @map.scale = if heard is none {
    @fitter.best_scale(echoes, scan.speed, @map)
  } else {
    sound.uncorrected
  }

  @fitter.note_shot(scan.speed)

  target_echo = if heard is none { none } else { echoes.first_in_window() }
  plate = @corrector.recognize(target_echo, @config.bounce_loss_db)
  reading = @interpret(echoes, plate, now)
  if reading is :fresh(fresh) {
    @corrector.note_level(target_echo, is_trusted: fresh.grade != :poor)
  }

  @last_shot = :heard(Heard { echoes, has_target: heard is not none })
  reading
}

// Learns what the last shot heard at this distance from the gauge's face or nearer, and returns the
// obstacles that are new to the map, nearest first. Keep the distance short of the water: until the
// gauge has had a level, it can't tell which echo that is.
pub fn Gauge.learn_obstacles(edit self, down_to_mm: Int) -> List<FixedEcho> fails Refusal {
  claim never panics
  claim never uses Transducer
  claim if fails { identical(self, old self) }
  claim identical(self, Gauge { ..old self, map: @map, history: @history, corrector: @corrector })
  claim @correction() == (old self).correction() and @corrector.factor == old @corrector.factor
  claim @corrector.sightings() == (old @corrector).sightings()
    and @corrector.plate_db == old @corrector.plate_db
  claim @history.has_landed == old @history.has_landed

  // Known obstacles stay as they were. So does everything behind the step of the map that was asked
  // for, and from 80 mm above the last level down.
  claim @map.keeps(old @map) and @map.scale == old @map.scale
  claim @map.is_same_behind(old @map, @map.place_of(down_to_mm) + 32)
  claim if @last_level() is some((level_mm, _)) {
    @map.is_same_from(old @map, Int(@config.elevation_mm) - level_mm)
  }

  // Before the first level, it's only refused for want of a shot.
  claim match @last_shot {
    :unusable(_) => fails
    :heard(_) => succeeds or @last_level() is not none
  }

  // Unless the map had its step already, each echo that was asked for is then a known obstacle's.
  claim if succeeds and @last_shot is :heard(shot) {
    every found in shot.echoes.all() {
      if found.distance_mm <= down_to_mm
          and not (old @map).has_obstacle(@map.place_of(found.distance_mm), 0) {
        @map.has_obstacle(@map.place_of(found.distance_mm), found.strength_db)
          or (old @map).has_obstacle_near(found.distance_mm, Int(found.strength_db) - 3)
      }
    }
  }

  Heard { echoes, has_target } = match @last_shot {
    :heard(heard) => heard
    :unusable(refusal) => fail refusal
  }

  obstacles =
    echoes.filter(found => found.distance_mm <= down_to_mm and surface.is_new(found, @map))
  doubtful = obstacles.filter(found => @could_be_water(found, echoes))
  if doubtful.all().min_by(found => found.distance_mm) is some(nearest) {
    fail :could_be_water(nearest.distance_mm)
  }

  if obstacles.all().is_empty() { return [] }

  // Whatever the map says, an echo that has come since the last level could be the returning water.
  explained = echoes.filter(found => {
    obstacles.all().has(found) or is_bounce(found, obstacles.all(), @config.bounce_loss_db)
  })

  @history.backdate(explained)
  if not has_target { @corrector.note_learned_unheard() }

  // A wall is learned along its whole length, as far as the request and the water allow.
  parts = obstacles.all().flat_map(fixed_map.parts_of).filter(part => {
    part.distance_mm <= down_to_mm
      and not @map.is_taken(part.distance_mm)
      and not @could_be_water(part, echoes)
  })

  @map.add(parts + obstacles.all())
}

// The fixed echoes that have been learned, nearest first. Each is within 16 mm of its distance,
// and doesn't move when the thermometer drifts.
pub fn Gauge.fixed_echoes(self) -> List<FixedEcho> { @map.list() }

// The correction that's in use, or none until the target has been heard.
pub fn Gauge.correction(self) -> Correction? { @corrector.in_use }

fn Gauge.interpret(edit self, echoes: Echoes, plate: Plate?, now: MonotonicTime) -> Reading {
  claim never panics
  claim never allocates
  claim terminates
  claim fault_of(result) is none and reason_of(result) != :unconfirmed_correction
  claim identical(@corrector, old @corrector)
  claim if result is :fresh(fresh) and fresh.grade == :good {
    @config.target_mm is none or @has_recent_correction(now)
  }

  // A fresh level is that of an echo in this shot, which isn't a fixed one or a bounce.
  claim if result is :fresh(fresh) {
    @track.surface is some(gate)
      and fresh.level_mm == Int(@config.elevation_mm) - gate.echo.distance_mm
      and surface.qualifies(gate.echo, echoes.all(), old @map, @config)
      and surface.is_admitted(gate.echo, old @map, @corrector.shift, old @track)
      and if gate.echo.reaches_window { fresh.grade == :poor }
  }

  // Whatever else is near it, an echo that an obstacle is loud enough to have made is never
  // trusted.
  claim if result is :fresh(fresh) and fresh.grade != :poor and @track.surface is some(gate) {
    not (old @map).has_obstacle_near(gate.echo.distance_mm, Int(gate.echo.strength_db) - 8)
  }

  // Nor is one that's faint enough to be a stray of the water, unless it's where the last level
  // was.
  claim if result is :fresh(fresh)
      and fresh.grade != :poor
      and @track.surface is some(gate)
      and (old @track.surface) is some(last)
      and Int(gate.echo.strength_db) + @config.stray_loss_db < old @history.usual_db {
    -80 <= Int(gate.echo.distance_mm) - last.echo.distance_mm <= 80
  }

  // A stray that takes the track from water that's still heard is doubted, unless the water passes
  // for the plate or its bounce.
  claim every water in echoes.all() {
    every stray_mm: Int {
      if displaced.is_behind(stray_mm, water.distance_mm, @config)
          and not (old @map).explains(water)
          and not (plate is some(known) and known.could_have_made(water))
          and (old self).is_at(water.distance_mm)
          and (old self).shields(water.distance_mm, stray_mm)
          and @is_at(stray_mm) {
        @doubts(water.distance_mm, stray_mm) and result is :fresh(fresh) and fresh.grade == :poor
      }
    }
  }

  // With only the plate in front of the level, no old surface comes to be suspected, and nothing
  // but a fall stops the map learning.
  claim if plate is some(known)
      and @track.surface is some(gate)
      and (old @track.surface) is some(last)
      and known.is_alone_above(gate.echo, echoes.all()) {
    (if @displaced.has_heard_old_surface() { (old @displaced).has_heard_old_surface() })
      and if @displaced.is_waiting() and not (old @displaced).is_waiting() {
        Int(gate.echo.distance_mm) - last.echo.distance_mm > 80
      }
  }

  // An echo that's plainly the water gives its level, unless it's a jump that's short of its shots.
  claim every water in echoes.all() {
    if surface.is_lone(water, echoes.all(), old @map, @config)
        and surface.is_admitted(water, old @map, @corrector.shift, old @track) {
      match result {
        :fresh(fresh) => fresh.level_mm == Int(@config.elevation_mm) - water.distance_mm
        :stale(stale) => stale.reason == :unconfirmed and @is_confirming(old self, water, now)
        :unknown(reason) => reason == :unconfirmed and @is_confirming(old self, water, now)
      }
    }
  }

  choice = surface.choose(echoes, @map, @corrector.shift, @track, @history.usual_db, now, @config)
  if choice.is_too_close { return @miss(now, :too_close) }

  last = @track.surface
  previous = last?.echo
  reach_mm = @track.reach_mm(now)
  match @track.update(now, choice.follower, choice.rival) {
    :followed(water) => {
      @note_move(last, water, echoes, plate, reach_mm)

      // If a stray has taken the track by mistake, the water is still where it was.
      nearest_mm = min(water.nearest_mm(), (previous else water).nearest_mm())
      if not @displaced.is_waiting() { @map.learn(echoes.all(), nearest_mm) }
      @with_level(water, previous, echoes, choice, now, is_jump: false)
    }
    :jumped(water) => {
      @note_move(last, water, echoes, plate, reach_mm)
      @with_level(water, previous, echoes, choice, now, is_jump: true)
    }
    :unconfirmed => @without_level(now, :unconfirmed)
    :missed => @without_level(now, :no_echo)
  }
}

fn Gauge.note_move(
  edit self,
  previous: Gate?,
  water: Echo,
  echoes: Echoes,
  plate: Plate?,
  reach_mm: Distance,
) {
  last = previous else return
  step = Step {
    previous: last.echo,
    previous_at: last.at,
    previous_echoes: @history.last_echoes,
    water,
    echoes,
    plate,
    is_after_gap: @history.is_after_gap,
    reach_mm,
    map_shift: @fitter.shift_since_level(@map),
  }

  newcomer = @displaced.note_level(step, @map, @config)
  @calm.note_step(step, newcomer, @displaced.lost, @config)
}

// Records a shot that couldn't be used, which breaks any run of confirmations.
fn Gauge.miss(edit self, now: MonotonicTime, reason: Reason) -> Reading {
  _ = @track.update(now, none, none)
  @without_level(now, reason)
}

fn Gauge.with_level(
  edit self,
  water: Echo,
  previous: Echo?,
  echoes: Echoes,
  choice: Choice,
  now: MonotonicTime,
  is_jump: Bool,
) -> Reading {
  claim identical(self, Gauge {
    ..old self,
    fitter: @fitter,
    history: @history,
    displaced: @displaced,
    calm: @calm,
  })

  claim result is :fresh(fresh)
    and fresh.level_mm == Int(@config.elevation_mm) - water.distance_mm
    and if @map.has_obstacle_near(water.distance_mm, Int(water.strength_db) - 8) {
      fresh.grade == :poor
    }

  claim if result is :fresh(fresh) {
    (if water.reaches_window { fresh.grade == :poor })
      and if fresh.grade == :good { @config.target_mm is none or @has_recent_correction(now) }
  }

  claim if previous is some(last)
      and (Int(water.distance_mm) - last.distance_mm).abs() > 80
      and surface.is_stray(water, old @history.usual_db, @config) {
    result is :fresh(fresh) and fresh.grade == :poor
  }

  claim if @map.has_obstacle_near(water.distance_mm, 0)
      and (previous is not some(last)
        or (Int(water.distance_mm) - last.distance_mm).abs() > 150
        or old @history.has_landed) {
    result is :fresh(fresh) and fresh.grade == :poor and @history.has_landed
  }

  claim if @displaced.has_heard_old_surface() { (old @displaced).has_heard_old_surface() }
  claim if @displaced.is_waiting() { (old @displaced).is_waiting() }
  claim @displaced.is_steady() == (old @displaced).is_steady()
  claim every water_mm: Int {
    every stray_mm: Int {
      if (old self).shields(water_mm, stray_mm) { @shields(water_mm, stray_mm) }
    }
  }

  claim if (old @displaced).has_heard_old_surface() and (old @calm).is_barred() {
    result is :fresh(fresh)
      and fresh.grade == :poor
      and @displaced.has_heard_old_surface()
      and @calm.is_barred()
  }

  has_rival = choice.rival is not none and not is_jump
  context = Context {
    move_mm: (Int(water.distance_mm) - (previous else water).distance_mm).abs(),
    is_first: previous is none,
    fixed_db: @map.strength_at(water.distance_mm),
    is_jump,
    has_rival,
    has_heard_old_surface: @displaced.has_heard_old_surface(),
    behind: choice.behind,
    lacks_correction: @config.target_mm is not none and not @corrector.is_recent(now),
    correction_shift: @corrector.shift,
    map_shift: @fitter.shift_since_level(@map),
  }

  @fitter.note_level(water, @map)
  confidence = @history.note_level(water, echoes, context, @config)
  @note_grade(confidence, water, previous, echoes, choice.behind, has_rival)
  :fresh(Fresh { level_mm: @level_of(water), grade: confidence })
}

// A trusted level is the one to come back to, and enough poor ones there end the doubts since.
fn Gauge.note_grade(
  edit self,
  confidence: Grade,
  water: Echo,
  previous: Echo?,
  echoes: Echoes,
  behind: Behind,
  has_rival: Bool,
) {
  if confidence != :poor {
    trusted = Trusted {
      water,
      behind,
      standing: @history.standing(),
      is_waiting: @displaced.is_waiting(),
      lost: @displaced.lost,
    }

    @calm.note_trusted(trusted, previous, echoes, @config)
  } else if @calm.note_poor(water, behind, has_rival) is some(trusted) {
    @history.resume(trusted.standing)
    @displaced.resume(trusted.is_waiting, trusted.lost)
  }
}

fn Gauge.without_level(edit self, now: MonotonicTime, reason: Reason) -> Reading {
  @history.note_gap()
  last = @track.surface else return :unknown(reason)
  :stale(Stale { level_mm: @level_of(last.echo), age: now - last.at, reason })
}

// Whether learning an echo of the last shot could put the water in the map.
fn Gauge.could_be_water(self, found: Echo, echoes: Echoes) -> Bool {
  level = @track.surface?.echo else return false
  if not fixed_map.is_clear_of(found, level, @map.scale) { return true }
  if @displaced.is_waiting_for(found, level, echoes, @track, @last_shot_at, @config) { return true }

  // An echo that has come since the last level hasn't had the chance to start a wait.
  if not @history.is_after_gap or @history.was_heard_unchanged(found) { return false }
  if @displaced.lost.could_be(found, level) { return true }

  // The last level may be a faint stray's.
  if surface.is_stray(level, @history.usual_db, @config) and found.is_loud_beside(level) {
    return true
  }

  if displaced.is_heard_behind(level, found, echoes, @config) { return false }
  @displaced.is_waiting() or level.could_have_become(found, @track.reach_mm(@last_shot_at))
}

fn Gauge.level_of(self, water: Echo) -> Int { Int(@config.elevation_mm) - water.distance_mm }

// The claims are written in terms of these, which are never compiled.

spec fn fault_of(reading: Reading) -> Fault? {
  match reading {
    :stale(Stale { reason: :fault(fault), .. }) | :unknown(:fault(fault)) => fault
    else => none
  }
}

spec fn reason_of(reading: Reading) -> Reason? {
  match reading {
    :stale(Stale { reason, .. }) | :unknown(reason) => reason
    :fresh(_) => none
  }
}

spec fn Gauge.has_recent_correction(self, now: MonotonicTime) -> Bool {
  @correction() is some(correction) and now - correction.measured_at <= 30m
}

// The last fresh level, and the time of its shot.
spec fn Gauge.last_level(self) -> (Int, MonotonicTime)? {
  last = try @track.surface
  (Int(@config.elevation_mm) - last.echo.distance_mm, last.at)
}

// Whether the last level is within 40 mm of this distance from the gauge.
spec fn Gauge.is_at(self, distance_mm: Int) -> Bool {
  @track.surface is some(gate) and displaced.is_at(gate.echo, distance_mm)
}

spec fn Gauge.shields(self, water_mm: Int, stray_mm: Int) -> Bool {
  @track.surface is some(gate)
    and @displaced.shields(gate.echo, water_mm, stray_mm)
    and (@is_at(water_mm) or @calm.keeps_wait())
}

// Whether the level is on a stray that the water has been heard in front of.
spec fn Gauge.doubts(self, water_mm: Int, stray_mm: Int) -> Bool {
  @is_at(stray_mm)
    and @shields(water_mm, stray_mm)
    and @displaced.has_heard_old_surface()
    and @calm.is_barred()
}

spec fn Gauge.is_far_from(self, level_mm: Int) -> Bool {
  not (@last_level() is some((last_mm, _)) and -150 <= level_mm - last_mm <= 150)
}

spec fn Gauge.could_reach(self, level_mm: Int, now: MonotonicTime) -> Bool {
  @last_level() is some((last_mm, at))
    and track.is_plausible(
      level_mm - last_mm,
      now - at,
      @config.max_rate_mm_per_hour,
      @config.ripple_mm,
    )
}

// Whether a shot has counted toward a jump to `water`, which was too far for the last level to
// reach at the maximum rate. The count goes up if the echo is the one that the shot before had
// counted.
spec fn Gauge.is_confirming(self, earlier: Gauge, water: Echo, now: MonotonicTime) -> Bool {
  level_mm = Int(@config.elevation_mm) - water.distance_mm
  not (earlier.last_level() is some((last_mm, at))
      and track.is_plausible(level_mm - last_mm, now - at, @config.max_rate_mm_per_hour, 0))
    and @track.has_sighted(water, now)
    and 1 <= @sightings() < @config.confirmations
    and if earlier.track.is_confirmed_by(water, now) { @sightings() == earlier.sightings() + 1 }
}

spec fn Gauge.sightings(self) -> Int { @track.sightings() }
