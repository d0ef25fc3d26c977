// The water may move 1 mm a second.
const limits = Limits { max_rate: 3600, ripple_mm: 10, confirmations: 3 }

fn at(elapsed: Duration) -> MonotonicTime { MonotonicTime.distant_past() + elapsed }

// Takes a shot with at most one echo, and returns the distance if it was accepted.
fn Track.see(edit self, elapsed: Duration, distance: u16?) -> u16? {
  now = at(elapsed)
  echo = distance.map(mm => Echo { distance_mm: mm, strength_db: 60 })
  is_allowed = echo is some(seen) and @allows(seen, now)
  match if is_allowed { @update(now, echo, none) } else { @update(now, none, echo) } {
    :followed(surface) | :jumped(surface) => surface.distance_mm
    :unconfirmed | :missed => none
  }
}

fn locked_at(distance: u16) -> Track {
  var track = Track.new(limits)
  expect track.see(0s, distance) is none and track.see(0s, distance) is none
  expect track.see(0s, distance) == distance
  track
}

test "the surface may move by the rate and one ripple, and no more" {
  (distance, is_followed) = each((5070, true), (5071, false), (4930, true), (4929, false))
  var track = locked_at(5000)
  expect (track.see(60s, u16(distance)) is not none) == is_followed
}

test "the rate is counted to the microsecond" {
  var track = locked_at(5000)
  expect track.see(1s - 1us, 5011) is none
  expect track.see(1s, 5011) == 5011
}

test "a level can't creep by a ripple on every shot" {
  var track = locked_at(5000)
  expect track.see(1ms, 5010) == 5010
  expect track.see(2ms, 5020) is none
}

test "a jump is accepted on the third shot in a row" {
  var track = locked_at(5000)
  expect track.see(1s, 4000) is none and track.see(2s, 4005) is none
  expect track.see(3s, 4002) == 4002
  expect track.see(4s, 5000) is none
}

test "a gap, the old surface or another jump starts a jump's count again" {
  between: u16? = each(none, some(u16(5000)), some(u16(3000)))
  var track = locked_at(5000)
  expect track.see(1s, 4000) is none and track.see(2s, 4000) is none
  _ = track.see(3s, between)
  expect track.see(4s, 4000) is none and track.see(5s, 4000) is none
  expect track.see(6s, 4000) == 4000
}

test "a confirmed rival replaces a surface that's still heard" {
  var track = locked_at(5000)
  old_echo = Echo { distance_mm: 5000, strength_db: 60 }
  new_echo = Echo { distance_mm: 9000, strength_db: 60 }
  for _ in 0..2 {
    expect track.update(at(1s), old_echo, new_echo) == :followed(old_echo)
  }

  expect track.update(at(1s), old_echo, new_echo) == :jumped(new_echo)
}

test "the fastest rate and the longest silence don't overflow" {
  var track = Track.new(Limits { max_rate: 0xffff_ffff, ripple_mm: 0xffff, confirmations: 2 })
  expect track.see(0s, 0) is none and track.see(0s, 0) == 0
  expect track.see(MonotonicTime.distant_future() - at(0s), 60_000) == 60_000
}

type Pause = Int where 0 <= it <= 20
type Offset = Int where 0 <= it <= 60

// Whether water could have got from every one of these earlier points to the new one.
fn is_reachable(series: [(Int, Int)], second: Int, distance: Int) -> Bool {
  series.all(((then, there)) => (distance - there).abs() <= 10 + (second - then))
}

test "the track agrees with a model that remembers every echo" (shots: List<(Pause, Offset?)>) {
  var track = Track.new(limits), second = 0
  var surface = List<(Int, Int)>(), rival = List<(Int, Int)>()
  for (pause, offset) in shots {
    second += pause
    distance = offset.map(mm => u16(5000 + mm))
    var expected: u16? = none
    if distance is some(mm) {
      if not surface.is_empty() and is_reachable(surface, second, mm) {
        surface.push((second, Int(mm)))
        (rival, expected) = ([], mm)
      } else {
        if not is_reachable(rival, second, mm) { rival.clear() }
        rival.push((second, Int(mm)))
        if rival.size == 3 { (surface, rival, expected) = (rival, [], mm) }
      }
    } else {
      rival.clear()
    }

    expect track.see(second * 1s, distance) == expected
  }
}
