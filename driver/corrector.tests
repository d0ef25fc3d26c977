const speed = 340_000

fn at(elapsed: Duration) -> MonotonicTime { MonotonicTime.distant_past() + elapsed }

test "a correction that changes by 0.3% is taken at once, and a larger change isn't" {
  (factor, is_taken) =
    each((1_003_000, true), (1_003_001, false), (997_000, true), (996_999, false))
  var corrector = Corrector.new()
  corrector.note_heard(uncorrected, speed, at(0s), 3, map_scale: uncorrected)
  corrector.note_heard(factor, speed, at(1s), 3, map_scale: uncorrected)
  expect corrector.factor == if is_taken { factor } else { uncorrected }
  expect corrector.is_confirming() != is_taken
}

fn target_of(strength_db: u8) -> Echo { Echo { distance_mm: 4000, strength_db } }

test "the plate is within 3 dB of the target in the last shot that heard it and was trusted" {
  (strength_db, is_plate) = each((76, false), (77, true), (83, true), (84, false))
  var corrector = Corrector.new()
  corrector.note_level(target_of(80), is_trusted: false)
  expect corrector.recognize(target_of(80), 6) is none

  corrector.note_level(target_of(70), is_trusted: true)
  corrector.note_level(target_of(80), is_trusted: true)
  corrector.note_level(target_of(82), is_trusted: false)
  corrector.note_level(none, is_trusted: true)
  expect (corrector.recognize(target_of(u8(strength_db)), 6) is not none) == is_plate
}

// Steps of 0.2%, so that neighbors agree and no others do.
type Notch = Int where 0 <= it <= 5
type Count = Int where 2 <= it <= 4

test "the corrector agrees with a model that remembers every shot" (
  shots: List<Notch?>,
  confirmations: Count,
) {
  var corrector = Corrector.new(), taken: (Int, Int)? = none, waiting = List<Int>()
  for second, shot in shots {
    if shot is some(notch) {
      factor = 995_000 + 2000 * notch
      corrector.note_heard(factor, speed, at(second * 1s), confirmations, map_scale: uncorrected)
      waiting.push(notch)
      run = copy waiting.last_items(confirmations)
      is_confirmed = run.size == confirmations
        and every i in 1..run.size { (run[i] - run[i - 1]).abs() <= 1 }
      if taken is not some((in_use, _)) or (notch - in_use).abs() <= 1 or is_confirmed {
        (taken, waiting) = ((Int(notch), Int(second)), [])
      }
    } else {
      corrector.note_unheard()
      waiting.clear()
    }

    expect corrector.is_confirming() != waiting.is_empty()
    if taken is some((notch, then)) {
      expect corrector.factor == 995_000 + 2000 * notch
      expect corrector.in_use?.measured_at == at(then * 1s)
    } else {
      expect corrector.factor == uncorrected and corrector.in_use is none
    }
  }
}
