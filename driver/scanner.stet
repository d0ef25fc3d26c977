// Finds the echoes in a profile in one pass, a buffer at a time, and keeps none of its samples.
//
// The samples from before the pulse set a threshold. An echo is a run of samples at or above it,
// which is cut in two at any valley that's a threshold deep on both sides. Its distance is that of
// its center of gravity, which is much finer than a sample.

import masks
import ../transducer { Gain, full_scale, max_gain_db, noise_samples, pulse_us, sample_us }
import ./scan { Arrival, Scan }
import ./sound { Distance, Earshot, Speed }

// Noise reaches four times its mean in about one sample of 300,000.
const noise_factor = 4

// Keeps a very quiet receiver from taking its lowest bits for echoes.
const threshold_floor = 8

// Anything shorter is an electrical spike.
const min_echo_samples = 3

// An echo that was cut from its neighbor has lost about this much of its length to it.
const cut_samples = 4

const decibel_table: List<u8> = List.filled_by(full_scale + 1, height => {
  u8((20.0 * F64(max(height, 1)).log10()).round().to_int_clamped(0, 255))
})

// A height in whole decibels above one count. A clipped one counts as full scale.
pub fn decibels(height: Size) -> u8 { decibel_table[min(height, full_scale)] }

// How a shot was set up. Only echoes from `dead_zone_mm` to `range_mm` are kept.
pub data Shot { gain_db: Gain, speed: Speed, dead_zone_mm: Distance, range_mm: Earshot }

// The index of the last sample that's taken before an echo from this distance peaks.
fn Shot.index_at(self, distance: Earshot) -> Size {
  noise_samples + sound.flight_us(distance, @speed) / sample_us
}

// Enough samples for the whole of the farthest echo.
pub fn Shot.sample_count(self) -> Size { @index_at(@range_mm) + pulse_us / sample_us }

// Running totals of the samples before `index`. The difference of two marks describes an echo.
data Mark { index: Size, weight: Int = 0, moment: Int = 0 }

// The echo that's being read. Its valley is its lowest sample since its peak.
data Run {
  start: Mark,
  end: Mark,
  after_valley: Mark,
  peak: Size = 0,
  valley: Size = 0,
  is_cut: Bool = false,
}

pub type Scanner {
  pub readonly shot: Shot,
  // The number of samples that have been fed.
  pub readonly position: Size = 0,
  noise_total: Size = 0,
  run: Run? = none,
  scan: Scan,
}

pub fn Scanner.new(shot: Shot) -> Scanner {
  claim result.shot == shot and result.position == 0 and result.is_sound()

  Scanner { shot, scan: Scan.new(shot.speed) }
}

// Reads the profile's next samples. It makes no difference where the profile is cut.
pub simd fn Scanner.feed(edit self, samples: [u16]) {
  require @position + samples.size <= @shot.sample_count()
  proved require @is_sound()
  claim @is_sound() and @shot == old @shot and @position == old @position + samples.size
  claim never panics
  claim never allocates
  claim terminates

  noise_end = (noise_samples - @position).clamp(0, samples.size)
  for sample in samples[..noise_end] { @noise_total += sample }

  threshold = @threshold()
  var at = (@shot.index_at(@shot.dead_zone_mm) - @position).clamp(0, samples.size)
  while at < samples.size {
    // An open run reaches up to `at`. None starts before the dead zone's end, so the threshold that
    // it was opened with is final.
    invariant @has_sound_run(@position + at)
    invariant at == samples.size or @position + at >= @shot.index_at(@shot.dead_zone_mm)

    if @run is none { at = skip_quiet(samples, at, threshold) }
    if at < samples.size { at = @read_run(samples, at, threshold) }
  }

  @position += samples.size
}

// Ends the profile, which has to be whole. The farthest echo of a part could pass for the water.
pub fn Scanner.finish(take self) -> Scan {
  proved require @is_sound() and @position == @shot.sample_count()
  claim never panics
  claim never allocates
  claim terminates

  var scanner = take self
  if scanner.run is some(run) { scanner.record(run) }
  scanner.scan.peak = max(scanner.scan.peak, scanner.threshold())
  scanner.scan
}

// This is only known once all of the noise has been read, and nothing uses it before then.
fn Scanner.threshold(self) -> u16 {
  u16(min(@noise_total * noise_factor / noise_samples + threshold_floor, full_scale))
}

// Returns the index of the next sample that reaches the threshold, or the end. Nearly all of a
// profile is quiet, so this tests 32 samples at a time.
inline fn skip_quiet(samples: [u16], from: Size, threshold: u16) -> Size {
  require from <= samples.size

  var at = from
  while at + 32 <= samples.size {
    loud = masks.bitmask_x32(lane => samples[at + lane] >= threshold)
    if loud != 0 { return at + loud.trailing_zeros() }
    at += 32
  }

  while at < samples.size and samples[at] < threshold { at += 1 }
  at
}

// Reads up to and including the next quiet sample, and returns the index after it.
inline fn Scanner.read_run(edit self, samples: [u16], from: Size, threshold: u16) -> Size {
  proved require from < samples.size and threshold == @threshold()
  proved require @shot.index_at(@shot.dead_zone_mm) <= @position + from
  proved require @position + samples.size <= @shot.sample_count()
  proved require @has_sound_run(@position + from)
  claim from < result <= samples.size and @has_sound_run(@position + result)
  claim identical(self, Scanner { ..old self, run: @run, scan: @scan })

  here = Mark { index: @position + from }
  var run = @run else Run { start: here, end: here, after_valley: here }
  for at in from..samples.size {
    invariant run.is_sound(@position + at, threshold)

    height = Int(samples[at])
    if height < threshold {
      @record(run)
      @run = none
      return at + 1
    }

    weight = height - threshold + 1
    run.end = Mark {
      index: run.end.index + 1,
      weight: run.end.weight + weight,
      moment: run.end.moment + weight * run.end.index,
    }

    if min(run.peak, height) - run.valley >= threshold {
      @record(Run { ..run, end: run.after_valley, is_cut: true })
      (run.start, run.peak, run.is_cut) = (run.after_valley, 0, true)
    }

    if height > run.peak or height < run.valley {
      (run.peak, run.valley, run.after_valley) = (max(run.peak, height), height, run.end)
    }
  }

  @run = run
  samples.size
}

fn Scanner.record(edit self, run: Run) {
  proved require run.start.leads_to(run.end) and run.end.index <= @shot.sample_count()
  proved require run.start.index == run.end.index or run.peak >= @threshold()
  proved require @noise_total <= 65_535 * noise_samples
  claim identical(self, Scanner { ..old self, scan: @scan })
  claim never panics

  Run { start, end, peak, is_cut, .. } = run
  length = end.index - start.index
  if length < min_echo_samples { return }

  center_us = (end.moment - start.moment) * sample_us / (end.weight - start.weight)
  flight_us = center_us - noise_samples * sample_us
  if sound.distance_mm(flight_us, @shot.speed) > @shot.range_mm { return }

  proof decibels_rise(@threshold(), peak)
  extra_samples = max(length - pulse_us / sample_us, 0) + if is_cut { cut_samples } else { 0 }

  // No echo is longer than the profile, so its blur fits.
  spec longest_us = sound.flight_us(@shot.range_mm, @shot.speed)
  prove extra_samples * sample_us <= longest_us + 128
  @scan.add(Arrival {
    flight_us: u32(flight_us),
    blur_mm: u16(sound.distance_mm(extra_samples * sample_us, @shot.speed)),
    strength_db: decibels(peak) + u8(max_gain_db - @shot.gain_db),
    margin_db: decibels(peak) - decibels(@threshold()),
  })

  @scan.peak = max(@scan.peak, peak)
}

// The proofs are written in terms of these, which are never compiled.

// No profile is longer, even at the longest range and in the coldest air.
const max_samples = 13_300

// What holds between two pieces of a profile.
pub spec fn Scanner.is_sound(self) -> Bool {
  @position <= @shot.sample_count()
    and @noise_total <= 65_535 * min(@position, noise_samples)
    and @has_sound_run(@position)
}

spec fn Scanner.has_sound_run(self, next_index: Int) -> Bool {
  @noise_total <= 65_535 * noise_samples
    and if @run is some(run) {
      run.is_sound(next_index, @threshold()) and @shot.index_at(@shot.dead_zone_mm) <= next_index
    }
}

spec fn Run.is_sound(self, next_index: Int, threshold: Int) -> Bool {
  @end.index == next_index
    and @start.leads_to(@after_valley)
    and @after_valley.leads_to(@end)
    and (@start.index == @end.index or @peak >= threshold)
    and (@start.index < @end.index or @peak == 0)
    and 0 <= @start.weight
    and @end.weight <= 65_536 * @end.index
    and 0 <= @start.moment
    and @end.moment <= max_samples * @end.weight
}

// Each sample between two marks weighs at least 1, and lies between the pulse and the profile's
// end.
spec fn Mark.leads_to(self, later: Mark) -> Bool {
  weight = later.weight - @weight
  noise_samples <= @index <= later.index <= max_samples
    and later.index - @index <= weight <= 65_536 * (later.index - @index)
    and noise_samples * weight <= later.moment - @moment <= max_samples * weight
}

const is_table_rising: Bool = decibel_table.is_sorted() and decibel_table[full_scale] == 72

proof fn decibels_rise(low: Size, high: Size) {
  require low <= high
  claim decibels(low) <= decibels(high) <= 72

  prove is_table_rising
  prove decibel_table.is_sorted()
}
