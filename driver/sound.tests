// These are the textbook speeds in dry air, in tenths of a meter a second.
test "the speed of sound agrees with the tables" {
  (temperature, expected) = each((-250, 3158), (0, 3313), (200, 3432), (350, 3519))
  expect (speed_at(temperature) - 100 * expected).abs() <= 50
}

test "the same echo is 2 m farther away in a Chongqing summer than in winter" {
  expect distance_mm(175_000, speed_at(0)) == 28_989
  expect distance_mm(175_000, speed_at(400)) == 31_039
}

test "a distance survives the trip to a time and back" (
  distance: Distance,
  temperature: Temperature,
) {
  speed = speed_at(temperature)
  expect distance_mm(flight_us(distance, speed), speed) == distance
}

type Error = Int where -80 <= it <= 80

test "the factor that a wrong thermometer needs gives its error back" (
  temperature: Temperature,
  error: Error,
) {
  reading = Temperature.of(temperature + error) else return
  factor = speed_at(temperature) * uncorrected / speed_at(reading)
  expect thermometer_error(speed_at(reading), factor) == error
}
