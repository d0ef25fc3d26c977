fn explains(distance_mm: u16, strength_db: u8, parent_blur_mm: u16) -> Bool {
  parent = Echo { distance_mm: 5000, strength_db: 80, blur_mm: parent_blur_mm }
  found = Echo { distance_mm, strength_db }
  is_bounce(found, [parent, found], 6)
}

test explains {
  10_000, 74, 0  => true
  10_000, 75, 0  => false
  10_040, 70, 0  => true
  10_041, 70, 0  => false
  9960, 70, 0    => true
  9959, 70, 0    => false
  10_100, 70, 30 => true
  15_060, 68, 0  => true
  15_000, 69, 0  => false
  5010, 20, 0    => false
  7500, 20, 0    => false
}

test "one echo's second trip and another's third add up to a bounce" {
  parents = [
    Echo { distance_mm: 3000, strength_db: 80 },
    Echo { distance_mm: 4500, strength_db: 74 },
  ]
  expect is_bounce(Echo { distance_mm: 9000, strength_db: 74 }, parents, 6)
  expect not is_bounce(Echo { distance_mm: 9000, strength_db: 75 }, parents, 6)
}

type Meters = Int where 0 <= it <= 12

test "the search for a double bounce's parent changes no answer" (
  samples: List<(Meters, u8)>,
  loss_db: Loss,
) {
  echoes = samples.sorted()
    .map(((meters, strength_db)) => { Echo { distance_mm: u16(1000 * meters), strength_db } })

  for found in echoes {
    total = echoes.sum(parent => Int(share(found, parent, loss_db)))
    expect is_bounce(found, echoes, loss_db) == (total >= 1000)
  }
}
