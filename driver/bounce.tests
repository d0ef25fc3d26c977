fn explains(distance_mm: u16, strength_db: u8, parent_blur_mm: u16) -> Bool {
  parent = Echo { distance_mm: 5000, strength_db: 80, blur_mm: parent_blur_mm }
  found = Echo { distance_mm, strength_db }
  is_bounce(found, [parent, found], 6)
}

test explains {
  10_000, 74, 0  => true
  10_000, 75, 0  => false
  10_040, 70, 0  => true
  10_041, 70, 0  => false
  9960, 70, 0    => true
  9959, 70, 0    => false
  10_100, 70, 30 => true
  15_060, 68, 0  => true
  15_000, 69, 0  => false
  5010, 20, 0    => false
  7500, 20, 0    => false
}

data Sample { distance: Int, strength: u8 } where 0 <= distance <= 3000

test "the shortcuts skip no parent" (samples: List<Sample>, loss_db: Loss) {
  echoes = samples.sorted_by(sample => sample.distance).map(sample => {
    Echo { distance_mm: u16(sample.distance), strength_db: sample.strength }
  })

  for found in echoes {
    expect is_bounce(found, echoes, loss_db)
      == echoes.any(parent => is_bounce_of(found, parent, loss_db))
  }
}
