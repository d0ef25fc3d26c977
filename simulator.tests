// Returns the profile's samples from the pulse on.
fn listen(take reservoir: Simulator, gain_db: Gain) -> List<u16> {
  var profile = List<u16>(), buffer = [u16(0); 100]
  with Transducer = take reservoir {
    Transducer.set_gain(gain_db)
    expect Transducer.fire(3000)
    while profile.size < 3000 {
      :filled(count) = Transducer.transfer(edit buffer) else panic("a transfer failed")
      profile.extend(buffer[..count])
    }
  }

  copy profile[noise_samples..]
}

// At 20 degrees a sample is 5.49 mm, so 5,492 mm is 1,000 samples.
fn reservoir() -> Simulator {
  Simulator { ..Simulator.new(10_000, 10_000 - 5492), flicker: 0.0 }
}

test "the water echoes at its distance, and more faintly at twice that" {
  profile = listen(reservoir(), 0)
  expect 200 <= profile[1000] <= 210
  expect 60 <= profile[2000] <= 70
  expect profile[100..990].all(sample => sample < 15)
}

test "gain multiplies an echo until it clips" {
  expect 2000 <= listen(reservoir(), 20)[1000] <= 2030
  expect listen(reservoir(), 30)[1000] == full_scale
}

test "an obstacle only echoes while it's above the water" {
  var scene = reservoir()
  scene.obstacles = [
    Obstacle { level_mm: 10_000 - 2197, height: 80.0 },
    Obstacle { level_mm: 10_000 - 8238, height: 80.0 },
  ]

  profile = listen(scene, 0)
  expect 80 <= profile[400] <= 90
  expect profile[1500] < 15
}
