// Finds the echoes in a profile in one pass, a buffer at a time, and keeps none of its samples.
//
// The samples from before the pulse set a threshold. An echo is a run of samples at or above it,
// which is cut in two at any valley that's a threshold deep on both sides. Its distance is that of
// its center of gravity, which is much finer than a sample.

import masks
import ../transducer { Gain, full_scale, max_gain_db, noise_samples, pulse_us, sample_us }
import ./echo { Echo, Echoes }
import ./sound { Distance, Speed }

// Noise reaches four times its mean in about one sample of 300,000.
const noise_factor = 4

// Keeps a very quiet receiver from taking its lowest bits for echoes.
const threshold_floor = 8

// Anything shorter is an electrical spike.
const min_echo_samples = 3

// An echo that was cut from its neighbor has lost about this much of its length to it.
const cut_samples = 4

const decibel_table: List<u8> = List.filled_by(full_scale + 1, height => {
  u8((20.0 * F64(max(height, 1)).log10()).round().to_int_clamped(0, 255))
})

// A height in whole decibels above one count. A clipped one counts as full scale.
pub fn decibels(height: Size) -> u8 { decibel_table[min(height, full_scale)] }

// How a shot was set up. Only echoes from `dead_zone_mm` to `range_mm` are kept.
pub data Shot { gain_db: Gain, speed: Speed, dead_zone_mm: Distance, range_mm: Distance }

// The index of the last sample that's taken before an echo from this distance peaks.
fn Shot.index_at(self, distance: Distance) -> Size {
  noise_samples + sound.flight_us(distance, @speed) / sample_us
}

// Enough samples for the whole of the farthest echo.
pub fn Shot.sample_count(self) -> Size { @index_at(@range_mm) + pulse_us / sample_us }

pub data Scan {
  echoes: Echoes = Echoes.new(),
  // Whether some echoes didn't fit in the list.
  is_crowded: Bool = false,
  // The height of the highest echo, or the threshold if there was none.
  peak: Size = 0,
}

// Running totals of the samples before `index`. The difference of two marks describes an echo.
data Mark { index: Size, weight: Int = 0, moment: Int = 0 }

// The echo that's being read. Its valley is its lowest sample since its peak.
data Run {
  start: Mark,
  end: Mark,
  after_valley: Mark,
  peak: Size = 0,
  valley: Size = 0,
  is_cut: Bool = false,
}

pub type Scanner {
  shot: Shot,
  // The number of samples that have been fed.
  pub readonly position: Size = 0,
  noise_total: Size = 0,
  run: Run? = none,
  scan: Scan = Scan {},
}

pub fn Scanner.new(shot: Shot) -> Scanner { Scanner { shot } }

// Reads the profile's next samples. It makes no difference where the profile is cut.
pub simd fn Scanner.feed(edit self, samples: [u16]) {
  require @position + samples.size <= @shot.sample_count()
  claim never allocates

  noise_end = (noise_samples - @position).clamp(0, samples.size)
  for sample in samples[..noise_end] { @noise_total += sample }

  threshold = @threshold()
  var at = (@shot.index_at(@shot.dead_zone_mm) - @position).clamp(0, samples.size)
  while at < samples.size {
    if @run is none { at = skip_quiet(samples, at, threshold) }
    if at < samples.size { at = @read_run(samples, at, threshold) }
  }

  @position += samples.size
}

// Ends the profile.
pub fn Scanner.finish(take self) -> Scan {
  claim never allocates

  var scanner = take self
  if scanner.run is some(run) { scanner.record(run) }
  scanner.scan.peak = max(scanner.scan.peak, scanner.threshold())
  scanner.scan
}

// This is only known once all of the noise has been read, and nothing uses it before then.
fn Scanner.threshold(self) -> u16 {
  u16(min(@noise_total * noise_factor / noise_samples + threshold_floor, full_scale))
}

// Returns the index of the next sample that reaches the threshold, or the end. Nearly all of a
// profile is quiet, so this tests 32 samples at a time.
inline fn skip_quiet(samples: [u16], from: Size, threshold: u16) -> Size {
  require from <= samples.size

  var at = from
  while at + 32 <= samples.size {
    loud = masks.bitmask_x32(lane => samples[at + lane] >= threshold)
    if loud != 0 { return at + loud.trailing_zeros() }
    at += 32
  }

  while at < samples.size and samples[at] < threshold { at += 1 }
  at
}

// Reads up to and including the next quiet sample, and returns the index after it.
inline fn Scanner.read_run(edit self, samples: [u16], from: Size, threshold: u16) -> Size {
  here = Mark { index: @position + from }
  var run = @run else Run { start: here, end: here, after_valley: here }
  for at in from..samples.size {
    height = Int(samples[at])
    if height < threshold {
      @record(run)
      @run = none
      return at + 1
    }

    weight = height - threshold + 1
    run.end = Mark {
      index: run.end.index + 1,
      weight: run.end.weight + weight,
      moment: run.end.moment + weight * run.end.index,
    }

    if min(run.peak, height) - run.valley >= threshold {
      @record(Run { ..run, end: run.after_valley, is_cut: true })
      (run.start, run.peak, run.is_cut) = (run.after_valley, 0, true)
    }

    if height > run.peak or height < run.valley {
      (run.peak, run.valley, run.after_valley) = (max(run.peak, height), height, run.end)
    }
  }

  @run = run
  samples.size
}

fn Scanner.record(edit self, run: Run) {
  Run { start, end, peak, is_cut, .. } = run
  length = end.index - start.index
  if length < min_echo_samples { return }

  center_us = (end.moment - start.moment) * sample_us / (end.weight - start.weight)
  distance = sound.distance_mm(center_us - noise_samples * sample_us, @shot.speed)
  if distance > @shot.range_mm { return }

  extra_samples = max(length - pulse_us / sample_us, 0) + if is_cut { cut_samples } else { 0 }
  found = Echo {
    distance_mm: u16(distance),
    blur_mm: u16(sound.distance_mm(extra_samples * sample_us, @shot.speed)),
    strength_db: decibels(peak) + u8(max_gain_db - @shot.gain_db),
    margin_db: decibels(peak) - decibels(@threshold()),
  }

  if not @scan.echoes.add(found) { @scan.is_crowded = true }
  @scan.peak = max(@scan.peak, peak)
}
