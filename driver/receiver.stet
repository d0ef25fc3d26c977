// Fires the gauge, streams its profile through the transfer buffer, and keeps the gain in step.

import ../transducer { Gain, Transducer, full_scale, max_gain_db }
import ./scan { Scan }
import ./scanner { Scanner, Shot, decibels }
import ./sound { Distance, Earshot, Temperature }

// Why a shot can't be used.
pub type Fault =
  | bad_temperature  // The thermometer didn't answer, or its reading is impossible.
  | misfire
  | overrun       // The gauge lost some samples.
  | bad_transfer  // A transfer was late, canceled or of an impossible size.
  | clipped       // An echo was too loud to measure, even at the lowest gain.
  | interference  // There were more echoes than any site has.

const buffer_samples = 256

// The loudest echo is kept near half of full scale, and left alone while it's within the slack.
const target_db = 66
const slack_db = 3

// The largest change of gain from one shot to the next.
const gain_step_db = 12

pub type Receiver {
  pub readonly gain_db: Gain = max_gain_db / 2,
  buffer: [u16; buffer_samples] = [0; buffer_samples],
}

pub fn Receiver.new() -> Receiver { Receiver {} }

// Returns the echoes of one whole profile. A clipped echo's strength is unknown, so its bounces
// couldn't be recognized, and the gauge is fired again with less gain.
pub fn Receiver.shoot(edit self, dead_zone_mm: Distance, range_mm: Earshot) -> Scan fails Fault {
  // Sound hardware only fails for what it heard.
  claim had_no_fault() == (succeeds or fails Fault.clipped or fails Fault.interference)
  claim Transducer.fire.calls.size <= 5

  tenths = Transducer.air_temperature() else fail :bad_temperature
  temperature = Temperature.of(tenths) else fail :bad_temperature
  speed = sound.speed_at(temperature)
  loop {
    invariant Transducer.fire.calls.size <= 4
      and @gain_db <= max(max_gain_db - gain_step_db * Transducer.fire.calls.size, 0)
    decreases @gain_db

    shot = Shot { gain_db: @gain_db, speed, dead_zone_mm, range_mm }
    scan = capture(shot, edit @buffer)
    @gain_db = next_gain(@gain_db, scan.peak)
    if scan.peak < full_scale {
      if scan.is_crowded { fail :interference }
      return scan
    }

    if shot.gain_db == 0 { fail :clipped }
  }
}

fn capture(shot: Shot, edit buffer: [u16]) -> Scan fails Fault {
  claim succeeds == had_no_transfer_fault()
  claim Transducer.fire.calls.size == 1

  // Every sample that the gauge was fired for has arrived.
  claim if succeeds {
    Transducer.fire(shot.sample_count()) returned true and received_count() == shot.sample_count()
  }

  // This is set for every shot, since a gauge that has restarted has forgotten it.
  Transducer.set_gain(shot.gain_db)
  if not Transducer.fire(shot.sample_count()) { fail :misfire }

  var reader = Scanner.new(shot)
  while reader.position < shot.sample_count() {
    invariant had_no_transfer_fault() and received_count() == reader.position
    decreases shot.sample_count() - reader.position

    room = min(buffer.size, shot.sample_count() - reader.position)
    match Transducer.transfer(edit buffer[..room]) {
      :filled(count) if 1 <= count <= room => reader.feed(buffer[..count])
      :overrun => fail :overrun
      :filled(_) | :timed_out | :canceled | :malformed | :cut_short(_) => fail :bad_transfer
    }
  }

  reader.finish()
}

fn next_gain(gain_db: Gain, peak: Size) -> Gain {
  claim never panics
  claim if peak >= full_scale and gain_db > 0 { result < gain_db }

  shortfall_db = if peak >= full_scale { -gain_step_db } else { target_db - Int(decibels(peak)) }
  if shortfall_db.abs() <= slack_db { return gain_db }
  (gain_db + min(shortfall_db, gain_step_db)).clamp(0, max_gain_db)
}

// The claims are written in terms of these, which are never compiled.

// Whether every answer from the hardware so far was a usable one.
pub spec fn had_no_fault() -> Bool {
  Transducer.air_temperature called
    and every Transducer.air_temperature returned answer {
      answer is some(tenths) and -600 <= tenths <= 850
    }
    and had_no_transfer_fault()
}

spec fn had_no_transfer_fault() -> Bool {
  every Transducer.fire returned has_fired { has_fired }
    and every Transducer.transfer(buffer) returned answer {
      answer is :filled(count) and 1 <= count <= buffer.size
    }
}

spec fn received_count() -> Int {
  Transducer.transfer.calls.sum(call => if call.result is some(:filled(count)) { count } else { 0 })
}
