// A simulated gauge above a reservoir, for demos and tests. Change its fields between shots to move
// the water or spoil the weather.
//
// It works in floating point and shares no formula with the driver, so that it can check it.

pub module

import random
import ./transducer { Gain, Transducer, full_scale, noise_samples, pulse_us, sample_us }

// Something that reflects while it's above the water. Its height is that of its echo, in converter
// counts at a gain of 0 dB.
pub data Obstacle { level_mm: Int, height: F64 }

// The last three spoil a profile halfway through.
pub type Fault = no_thermometer | misfire | overrun | broken_transfer | empty_transfer

pub type Simulator {
  // The level of the gauge's face.
  pub elevation_mm: Int,
  pub water_mm: Int,
  // The height of the water's echo. Set it to 0 for foam, which reflects nothing.
  pub water_height: F64 = 200.0,
  pub obstacles: List<Obstacle> = [],
  // These are heard even if they're below the water, as a path by way of a wall is.
  pub strays: List<Obstacle> = [],
  // The part of a returning pulse that the gauge's mounting sends down again.
  pub bounce: F64 = 0.3,
  // The part of every echo that gets through rain or mist.
  pub clarity: F64 = 1.0,
  // Each echo's height varies from shot to shot, by up to this part of it.
  pub flicker: F64 = 0.05,
  // The mean height of the noise, at a gain of 0 dB.
  pub noise: F64 = 0.5,
  pub air_celsius: F64 = 20.0,
  pub thermometer_error: F64 = 0.0,
  // The most samples that one transfer delivers.
  pub burst: Size = 1024,
  pub fault: Fault? = none,
  pub readonly gain_db: Gain = 0,
  rng: random.Rng,
  profile: List<u16> = [],
  sent: Size = 0,
}

// The transducer rings for this many samples after its pulse, which is about 0.3 m of range.
const ringing_samples = 52

// The converter adds this much noise of its own, whatever the gain.
const converter_noise = 2.0

const max_bounces = 6

// The same seed gives the same noise.
pub fn Simulator.new(elevation_mm: Int, water_mm: Int, seed: Int = 0) -> Simulator {
  Simulator { elevation_mm, water_mm, rng: random.new(seed) }
}

// Adds a rung every 300 mm, from the top one down.
pub fn Simulator.add_ladder(edit self, top_mm: Int, rung_count: Size, height: F64) {
  for rung in 0..rung_count {
    @obstacles.push(Obstacle { level_mm: top_mm - 300 * rung, height })
  }
}

pub Simulator is Transducer {
  fn air_temperature(self) -> Int? {
    if @fault == :no_thermometer { return none }
    ((@air_celsius + @thermometer_error) * 10.0).round().to_int()
  }

  fn set_gain(edit self, gain_db: Gain) { @gain_db = gain_db }

  fn fire(edit self, sample_count: Size) -> Bool {
    @profile = if @fault == :misfire { [] } else { @record(sample_count) }
    @sent = 0
    @fault != :misfire
  }

  fn transfer(edit self, edit buffer: [u16]) -> Transducer.transfer {
    if @sent >= @profile.size {
      panic("the driver asked for samples that it hadn't fired for")
    }

    if @sent >= @profile.size / 2 and @fault is some(fault) {
      match fault {
        :overrun => return :overrun
        :broken_transfer => return :malformed
        :empty_transfer => return :filled(0)
        :no_thermometer | :misfire => {}
      }
    }

    count = min(min(buffer.size, @burst), @profile.size - @sent)
    buffer[..count].copy_from(@profile[@sent..@sent + count])
    @sent += count
    :filled(count)
  }
}

fn Simulator.record(edit self, sample_count: Size) -> List<u16> {
  var signal = List.filled(sample_count, 0.0)
  for obstacle in copy @obstacles {
    if obstacle.level_mm > @water_mm { @reflect(edit signal, obstacle, max_bounces) }
  }

  for stray in copy @strays { @reflect(edit signal, stray, 1) }
  @reflect(edit signal, Obstacle { level_mm: @water_mm, height: @water_height }, max_bounces)

  gain = F64(10).pow(F64(@gain_db) / 20.0)
  mean_noise = @noise * gain + converter_noise
  var profile = List<u16>()
  for index, height in signal {
    // The envelope of Gaussian noise has a Rayleigh distribution. This one's mean is 1.
    rayleigh = (-(1.0 - @rng.float()).ln() * 1.273).sqrt()
    sample = (height * gain + rayleigh * mean_noise).to_int_clamped(0, full_scale)
    is_ringing = 0 <= index - noise_samples < ringing_samples
    profile.push(u16(if is_ringing { full_scale } else { sample }))
  }

  profile
}

// Adds a reflector's echo, and those of the pulse's later trips between it and the gauge.
fn Simulator.reflect(edit self, edit signal: [F64], reflector: Obstacle, trip_count: Int) {
  mm_per_us = 0.020_046 * (273.15 + @air_celsius).sqrt()
  samples_per_trip = 2.0 * (F64(@elevation_mm) - F64(reflector.level_mm)) / mm_per_us / sample_us
  var height = reflector.height * @clarity
  for trip in 1..=trip_count {
    flicker = 1.0 + @flicker * (2.0 * @rng.float() - 1.0)
    add_pulse(edit signal, noise_samples + F64(trip) * samples_per_trip, height * flicker)
    height *= @bounce
  }
}

fn add_pulse(edit signal: [F64], center: F64, height: F64) {
  half_width = F64(pulse_us / sample_us / 2)
  first = (center - half_width).ceil().to_int_clamped(0, signal.size)
  end = (center + half_width).ceil().to_int_clamped(0, signal.size)
  for index in first..end {
    offset = (F64(index) - center) / half_width
    signal[index] += height * (1.0 - offset * offset).powi(2)
  }
}
