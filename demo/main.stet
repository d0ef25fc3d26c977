// A flood rises past a ladder and a beam, through foam, a warm afternoon and a surge. The gauge
// fires once a minute, and this prints every tenth reading and each one that's stale. The sun gets
// on the thermometer, and a plate under the gauge makes up for it.

import echogauge { Config, Gauge, Reading }
import ../simulator { Obstacle, Simulator }
import ../transducer { Transducer }

const elevation_mm = 185_000
const target_mm = 4000

fn reservoir() -> Simulator {
  var site = Simulator.new(elevation_mm, water_mm: 170_000)
  site.obstacles = [Obstacle { level_mm: elevation_mm - target_mm, height: 100.0 }]
  site.add_ladder(top_mm: 180_050, rung_count: 40, height: 40.0)
  site.obstacles.push(Obstacle { level_mm: 171_200, height: 450.0 })
  site
}

// Sets the scene for one minute, and returns what's happening.
fn advance(edit site: Simulator, minute: Int) -> Str {
  site.water_mm += if minute == 95 { 900 } else { 16 }
  site.air_celsius = 18.0 + F64(minute) / 10.0
  site.thermometer_error = F64(minute) / 30.0
  site.obstacles[0].level_mm = elevation_mm - target_mm + if minute is 15..=16 { 50 } else { 0 }
  site.water_height = if minute is 34..=36 { 0.0 } else { 200.0 }
  site.fault = if minute == 55 { :overrun } else { none }
  match minute {
    15..=16 => "bird on the plate"
    34..=36 => "foam"
    55 => "lost samples"
    69..=79 => "passing the beam"
    95..=97 => "surge"
    else => ""
  }
}

fn meters(level_mm: Int) -> Text { (F64(level_mm) / 1000.0).to_fixed(3) }

fn describe(reading: Reading) -> Text {
  match reading {
    :fresh(fresh) => "{meters(fresh.level_mm)}  {fresh.grade}"
    :stale(stale) => "{meters(stale.level_mm)}  stale for {stale.age}: {stale.reason}"
    :unknown(reason) => "      ?  {reason}"
  }
}

fn main() {
  var site = reservoir(), gauge = Gauge.new(Config { elevation_mm, target_mm })
  start = Clock.monotonic()
  Console.print("minute    water    gauge")
  for minute in 0..=120 {
    event = advance(edit site, minute)
    reading = with Transducer = edit site { gauge.measure(start + minute * 1m) }
    if minute % 10 == 0 or reading is not :fresh(_) {
      row =
        "{"{minute}".pad_start(6)}  {meters(site.water_mm)}  {describe(reading).pad_end(49)}{event}"
      Console.print(row.trim_end())
    }
  }

  Console.print("The map has {gauge.fixed_echoes().size} fixed echoes.")
  if gauge.correction() is some(correction) {
    minute = (correction.measured_at - start).seconds() / 60
    degrees = (F64(correction.thermometer_error_tenths) / 10.0).to_fixed(1)
    Console.print("By the target, the thermometer read {degrees} degrees high at minute {minute}.")
  }
}
