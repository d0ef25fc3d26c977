import ../simulator { Simulator }

// The water is 12 m from the gauge.
fn reservoir() -> Simulator { Simulator.new(180_000, 168_000) }

fn Receiver.distances(edit self, edit site: Simulator) -> List<Int> {
  scan = with Transducer = edit site { @shoot(500, 20_000) }
  scan.echoes(20_000).all().map(found => Int(found.distance_mm))
}

test "the distance is right to 2 mm, at any temperature and with any size of transfer" {
  var receiver = Receiver.new(), site = reservoir()
  site.air_celsius = each(-60.0, -5.0, 20.0, 43.0, 85.0)
  site.burst = each(1, 37, 1024)
  expect receiver.distances(edit site) is [distance] and (distance - 12_000).abs() <= 2
}

test "the gain settles within three shots, for a faint echo or a loud one" {
  var receiver = Receiver.new(), site = reservoir()
  site.water_height = each(20.0, 200.0, 2000.0)
  for _ in 0..3 { expect receiver.distances(edit site).size == 1 }

  settled = receiver.gain_db
  scan = with Transducer = edit site { receiver.shoot(500, 20_000) }
  expect 1400 < scan.peak < 3000
  expect site.gain_db == settled and receiver.gain_db == settled
}

test "with no echo, the gain rises only until the noise is loud" {
  var receiver = Receiver.new(), site = reservoir()
  (site.water_height, site.noise) = (0.0, 20.0)
  for _ in 0..10 { expect receiver.distances(edit site) == [] }
  expect 24 <= receiver.gain_db <= 31
}

test "a clipped shot is fired again with less gain" with Transducer = reservoir() {
  var receiver = Receiver { gain_db: max_gain_db }
  expect receiver.shoot(500, 20_000).echoes(20_000).all().size == 1
  expect Transducer.set_gain.calls.map(call => Int(call.args.gain_db)) == [42, 30, 18]
}

test "an echo that clips at the lowest gain is never measured" {
  var receiver = Receiver.new(), site = reservoir()
  site.water_height = 5000.0
  for _ in 0..4 { expect receiver.distances(edit site) fails :clipped }
  expect receiver.gain_db == 0
}

test "a fault spoils one shot, and the next one works" {
  (fault, expected) = each(
    (simulator.Fault.no_thermometer, Fault.bad_temperature),
    (:misfire, :misfire),
    (:overrun, :overrun),
    (:broken_transfer, :bad_transfer),
    (:empty_transfer, :bad_transfer),
  )

  var receiver = Receiver.new(), site = reservoir()
  site.fault = fault
  _ = receiver.distances(edit site) catch reported {
    expect reported == expected
    site.fault = none
    expect receiver.distances(edit site).size == 1
    return
  }

  expect false
}

test "an impossible temperature is a fault" {
  var receiver = Receiver.new(), site = reservoir()
  site.thermometer_error = each(-80.1, 65.1)
  expect receiver.distances(edit site) fails :bad_temperature
}

test "a late or oversized transfer is a fault" with Transducer = reservoir() {
  var receiver = Receiver.new()
  Transducer.transfer.answer_next(each(:timed_out, :canceled, :filled(buffer_samples + 1)))
  expect receiver.shoot(500, 20_000) fails :bad_transfer
}

test "a profile with too many echoes is interference" {
  var receiver = Receiver.new(), site = reservoir()
  site.strays = List.filled_by(550, n => {
    simulator.Obstacle { level_mm: 179_000 - 100 * n, height: 50.0 }
  })

  with Transducer = edit site { expect receiver.shoot(500, 60_000) fails :interference }
}
