const rung = Echo { distance_mm: 4016, strength_db: 70 }

fn FixedMap.hear(edit self, shots: Int, echoes: [Echo], water_mm: Distance = 9000) {
  for _ in 0..shots { @learn(echoes, water_mm) }
}

fn map_with_rung() -> FixedMap {
  var map = FixedMap.new()
  map.hear(200, [rung])
  map
}

test "an echo is known after three shots" {
  var map = FixedMap.new()
  map.hear(2, [rung])
  expect map.list() == []
  map.hear(1, [rung])
  expect map.list() == [FixedEcho { distance_mm: 4016, strength_db: 70 }]
}

test "an echo that's heard every other shot is learned, and a rare one isn't" {
  (gap, is_learned) = each((1, true), (3, false))
  var map = FixedMap.new()
  for _ in 0..20 {
    map.hear(gap, [])
    map.hear(1, [rung])
  }

  expect (map.strength_at(4016) is not none) == is_learned
}

test "a known echo is recognized when it drifts a little" {
  map = map_with_rung()
  expect map.strength_at(3981) == 70 and map.strength_at(4051) == 70
  expect map.strength_at(3980) is none and map.strength_at(4052) is none
}

test "an obstacle that has gone is forgotten" {
  var map = map_with_rung()
  map.hear(248, [])
  expect map.strength_at(4016) == 70
  map.hear(1, [])
  expect map.list() == []
}

test "an obstacle under the water is remembered" {
  var map = map_with_rung()
  map.hear(1000, [], water_mm: each(3000, 4016, 4100))
  expect map.strength_at(4016) == 70
}

test "rain doesn't lower a strength, and one loud shot hardly raises it" {
  var map = map_with_rung()
  map.hear(100, [Echo { ..rung, strength_db: 55 }])
  expect map.strength_at(4016) == 70
  map.hear(1, [Echo { ..rung, strength_db: 90 }])
  expect map.strength_at(4016) == 71
}

test "nothing at, near or behind the water is learned" (water_mm: Distance) {
  var map = FixedMap.new()
  for offset in [-80, -1, 0, 1, 500] {
    distance_mm = u16((water_mm + offset).clamp(0, max_distance_mm))
    map.hear(5, [Echo { distance_mm, strength_db: 70 }], water_mm)
  }

  expect map.list() == []
}

test "a map that's made from another's list has the same list" (known: List<FixedEcho>) {
  listed = FixedMap.new(known).list()
  expect FixedMap.new(listed).list() == listed
  expect known.all(fixed => FixedMap.new(listed).strength_at(fixed.distance_mm) is not none)
}

test "an echo that's added is known at once, and lasts as long as one that was learned" {
  var map = FixedMap.new()
  expect map.add([rung]) == [FixedEcho { distance_mm: 4016, strength_db: 70 }]
  map.hear(248, [])
  expect map.strength_at(4016) == 70
  map.hear(1, [])
  expect map.list() == []
}

test "an echo that's added doesn't take the strength of a bird that was there before" {
  var map = FixedMap.new()
  map.hear(1, [Echo { ..rung, strength_db: 90 }])
  _ = map.add([rung])
  expect map.strength_at(4016) == 70
}

test "two echoes that are added in one cell are one obstacle, as loud as the louder" {
  var map = map_with_rung()
  added = map.add([
    Echo { distance_mm: 6401, strength_db: 80 },
    Echo { distance_mm: 6430, strength_db: 60 },
  ])

  expect added == [FixedEcho { distance_mm: 6416, strength_db: 80 }]
  expect map.list() == map_with_rung().list() + added
}

test "a rough echo is learned along its whole length, but not near the water" {
  (water_mm, last_mm) = each((9000, 4112), (4150, 4048))
  var map = FixedMap.new()
  map.hear(3, [Echo { ..rung, blur_mm: 200 }], water_mm)
  expect map.list().map(fixed => fixed.distance_mm)
    == [3920, 3952, 3984, 4016, 4048, 4080, 4112].filter(at_mm => at_mm <= last_mm)
}

test "a scale moves what's known and what's learned, but not the list" {
  var map = map_with_rung()
  map.scale = 980_000
  expect map.strength_at(4016) is none and map.strength_at(4098) == 70

  map.hear(3, [Echo { distance_mm: 8180, strength_db: 60 }])
  expect map.list() == map_with_rung().list() + [FixedEcho { distance_mm: 8016, strength_db: 60 }]
}

test "an echo that's added to a stretched map goes where a shot would have learned it" {
  var map = FixedMap.new()
  map.scale = 980_000
  expect map.add([Echo { distance_mm: 8180, strength_db: 60 }])
    == [FixedEcho { distance_mm: 8016, strength_db: 60 }]
  expect map.is_taken(8180) and not map.is_taken(8016)
}
