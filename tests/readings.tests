import echogauge { Config, Reading, Reason, Stale, TimeWentBack }
import ../simulator { Obstacle }
import ./station { Station }

test "the first level needs three shots" {
  var station = Station.new(172_000)
  for _ in 0..2 { expect station.shoot(10s) == :unknown(:unconfirmed) }
  station.expect_water(within_mm: 3, pause: 10s)
}

test "there's no level before any echo" {
  var station = Station.new(172_000)
  station.site.water_height = 0.0
  for _ in 0..5 { expect station.shoot(10s) == :unknown(:no_echo) }
}

test "the level holds while the air goes from frost to heat" {
  var station = Station.new(169_000)
  station.settle()
  for celsius in -10..=45 by 5 {
    station.site.air_celsius = F64(celsius)
    station.expect_water(within_mm: 3, pause: 10s)
  }
}

type OpenDistance = Int where 1250 <= it <= 59_950
type Tenths = Int where -600 <= it <= 850

test "open water is right to 3 mm, at any distance and temperature" (
  distance_mm: OpenDistance,
  tenths: Tenths,
  seed: u32,
) {
  var station =
    Station.new(200_000 - distance_mm, seed, Config { elevation_mm: 200_000, range_mm: 60_000 })
  station.site.air_celsius = F64(tenths) / 10.0
  station.run(2, pause: 10s)
  for _ in 0..3 { station.expect_water(within_mm: 3, pause: 10s) }
}

test "a stale reading has the last level and its exact age, whatever the cause" {
  var station = Station.new(172_000)
  station.settle()
  :fresh(last) = station.shoot(10s) else panic("the water was lost")
  level_mm = last.level_mm

  station.site.water_height = 0.0
  expect station.shoot(1_500_001us)
    == :stale(Stale { level_mm, age: 1_500_001us, reason: :no_echo })

  station.site.fault = :overrun
  expect station.shoot(24h)
    == :stale(Stale { level_mm, age: 24h + 1_500_001us, reason: :fault(:overrun) })
}

test "a jump up or down is stale until its third shot" {
  var station = Station.new(172_000)
  station.settle()
  station.site.water_mm += each(-1500, 200, 1500, 3000)
  for shot in 1..=2 {
    stale = station.stale_at(172_000, within_mm: 3, pause: 10s)
    expect stale.reason == :unconfirmed and stale.age == shot * 10s
  }

  station.expect_water(within_mm: 3, pause: 10s)
}

test "a rise of 1.5 m isn't a jump if it took an hour" {
  var station = Station.new(172_000)
  station.settle()
  station.site.water_mm += 1500
  station.expect_water(within_mm: 3, pause: 1h)
}

test "a fault starts a jump's count again" {
  var station = Station.new(172_000)
  station.settle()
  station.site.water_mm += 1500
  for fault in [none, none, some(simulator.Fault.misfire), none, none] {
    station.site.fault = fault
    expect station.shoot(10s) is :stale(_)
  }

  station.expect_water(within_mm: 3, pause: 10s)
}

test "a loud echo that comes and goes doesn't move the level" {
  var station = Station.new(172_000)
  station.settle()
  ghost = Obstacle { level_mm: each(175_000, 170_000), height: 250.0 }
  for shot in 0..9 {
    station.site.strays = if shot % 3 == 2 { [] } else { [ghost] }
    station.expect_water(within_mm: 3, pause: 10s)
  }
}

test "a faint echo from behind the water is ignored" {
  var station = Station.new(172_000)
  station.site.strays = [Obstacle { level_mm: 171_700, height: 35.0 }]
  station.settle()
  station.expect_water(within_mm: 3, pause: 1h)
}

test "a shot from before the last one is refused" {
  var station = Station.new(172_000)
  station.settle()
  expect station.shoot(-1us) fails TimeWentBack {}
  station.expect_water(within_mm: 3, pause: 1us)
}

// With a shot a minute, the water can move by 30 mm without a jump.
fn station_with_tight_limits(seed: Int) -> Station {
  setup = Config { elevation_mm: 185_000, max_rate_mm_per_hour: 600, ripple_mm: 20 }
  var station = Station.new(155_000, seed, setup)
  station.run(20)
  station
}

test "a move that's within the configured rate and ripple is followed at once" {
  var station = station_with_tight_limits(each(0..10))
  station.site.water_mm += each(25, -25)
  for _ in 0..5 { expect station.grade_of_water(within_mm: 11) == :good }
}

test "a move that's beyond the configured rate and ripple is stale until the rate allows it" {
  var station = station_with_tight_limits(each(0..10))
  station.site.water_mm += each(35, -35)
  stale = station.stale_at(155_000, within_mm: 11)
  expect stale.reason == :unconfirmed and stale.age == 1m
  expect station.grade_of_water(within_mm: 11) == :fair
  for _ in 0..3 { expect station.grade_of_water(within_mm: 11) == :good }
}
