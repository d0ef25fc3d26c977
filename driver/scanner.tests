import sim
import ./echo { Echo, max_echoes }

// At this speed a sample is exactly 5 mm, so the dead zone is the 100 samples after the pulse.
const shot = Shot { gain_db: max_gain_db, speed: 312_500, dead_zone_mm: 500, range_mm: 3000 }

// A profile whose noise gives a threshold of 48, with each shape drawn from its distance on.
fn profile_with(shapes: [(Int, List<u16>)], setup: Shot = shot) -> List<u16> {
  var profile = List.filled(setup.sample_count(), u16(10))
  for (distance, shape) in shapes {
    for offset, sample in shape { profile[noise_samples + distance / 5 + offset] = sample }
  }

  profile
}

fn scan_in_pieces(profile: [u16], piece_size: Size, setup: Shot = shot) -> Scan {
  var scanner = Scanner.new(setup)
  for piece in profile.chunks(piece_size) { scanner.feed(piece) }
  scanner.finish()
}

// This adds no limit to the scanner's own.
fn Scan.all_echoes(self) -> List<Echo> { copy @echoes(60_000).all() }

fn distances(shapes: [(Int, List<u16>)]) -> List<Int> {
  scan_in_pieces(profile_with(shapes), 256).all_echoes().map(found => Int(found.distance_mm))
}

test "an echo is placed between two samples" {
  expect distances([(1000, [100, 1000, 100])]) == [1005]
  expect distances([(1000, [100, 1000, 600])]) == [1007]
}

test "an echo's strength leaves out the gain" {
  profile = profile_with([(1000, [100, 1000, 100])])
  expect scan_in_pieces(profile, 256).all_echoes()
    == [Echo { distance_mm: 1005, strength_db: 60, margin_db: 26 }]

  expect scan_in_pieces(profile, 256, Shot { ..shot, gain_db: 12 }).all_echoes()[0].strength_db
    == 90
}

test "spikes, ringing and echoes from out of range are left out" {
  shapes: List<(Int, List<u16>)> = [
    (0, List.filled(60, u16(4095))),
    (1000, [4095, 4095]),
    (3010, [100, 4095, 100]),
  ]

  expect distances(shapes) == []
  expect scan_in_pieces(profile_with(shapes), 256).peak == 48
}

test "a deep valley parts two echoes, and a shallow one doesn't" {
  expect distances([(1000, [300, 900, 300, 48, 300, 900, 300])]) == [1005, 1025]
  expect distances([(1000, [300, 900, 890, 853, 890, 900, 300])]) == [1015]
}

test "a long echo is blurred by its extra length" {
  scan = scan_in_pieces(profile_with([(1000, List.filled(26, u16(500)))]), 256)
  expect scan.all_echoes().map(found => found.blur_mm) == [50]
}

test "echoes that were cut apart are blurred, however short they are" {
  scan = scan_in_pieces(profile_with([(1000, [300, 900, 300, 48, 300, 900, 300])]), 256)
  expect scan.all_echoes().map(found => found.blur_mm) == [20, 20]
}

test "a profile says when its echoes don't all fit" {
  count = each(max_echoes, max_echoes + 1)
  long = Shot { ..shot, range_mm: 60_000 }
  shapes = List.filled_by(count, n => (1000 + 100 * n, List.filled(3, u16(500))))
  expect scan_in_pieces(profile_with(shapes, long), 256, long).is_crowded == (count > max_echoes)
}

test "the longest profile can be one loud echo" {
  speed = each(290_000, 380_000)
  long = Shot { gain_db: 0, speed, dead_zone_mm: 0, range_mm: 60_000 }
  scan = scan_in_pieces(List.filled(long.sample_count(), u16(0xffff)), 256, long)
  expect scan.all_echoes().size == 1 and scan.peak >= full_scale
}

// The plain version has the whole profile, and looks back at it as often as it likes.
fn plain_echoes(profile: [u16]) -> List<Echo> {
  heights = profile.map(sample => Int(sample))
  threshold = min(heights[..64].sum() / 16 + 8, 4095)
  var echoes = List<Echo>(), start = 164
  while start < heights.size {
    end = plain_end(heights, start, threshold)
    if end - start >= 3 {
      weights =
        List.filled_by(end - start, n => (start + n - 64, heights[start + n] - threshold + 1))
      center_us = 32 * weights.sum(((at, weight)) => at * weight) / weights.sum(pair => pair.1)
      distance = (center_us * 5 + 16) / 32
      peak_db = plain_decibels(heights[start..end].max() else 0)
      is_cut =
        (start > 164 and heights[start - 1] >= threshold) or (heights.get(end) else 0) >= threshold
      if distance <= 3000 {
        echoes.push(Echo {
          distance_mm: u16(distance),
          blur_mm: u16(5 * max(end - start - 16, 0) + 20 * Int(is_cut)),
          strength_db: peak_db,
          margin_db: peak_db - plain_decibels(threshold),
        })
      }
    }

    start = max(end, start + 1)
  }

  echoes
}

fn plain_end(heights: [Int], start: Int, threshold: Int) -> Int {
  for at in start..heights.size {
    if heights[at] < threshold { return at }
    top = start + (heights[start..at].find_max_by(height => height) else continue)
    bottom = top + (heights[top..at].find_min_by(height => height) else continue)
    if min(heights[top], heights[at]) - heights[bottom] >= threshold { return bottom + 1 }
  }

  heights.size
}

fn plain_decibels(height: Int) -> u8 {
  u8((20.0 * F64(min(height, 4095)).log10()).round().to_int() else 0)
}

test "any cut of any profile gives the plain version's echoes" (piece_size: u8, roughness: u8) {
  noise = Sim.below(40)
  var profile = List.filled_by(shot.sample_count(), _ => u16(Sim.below(noise + 1)))
  for _ in 0..Sim.below(30) {
    start = 60 + Sim.below(profile.size - 60)
    height = Sim.below(1 << Sim.below(14))
    for at in start..min(start + Sim.below(40), profile.size) {
      profile[at] = u16(height + Sim.below(Int(roughness) + 1))
    }
  }

  expect scan_in_pieces(profile, Int(piece_size) + 1).all_echoes() == plain_echoes(profile)
}
