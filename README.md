# echogauge
A driver for an ultrasonic level gauge above a reservoir. It fires the gauge, sets its gain, and finds the echoes in one pass as the profile streams through a 256-sample buffer. It learns the fixed echoes of ladders and walls, rejects double bounces, corrects for air temperature, and follows the water as it rises past the obstacles. It comes with a simulated gauge.

## Using it
Add this folder to your project with `stet add DIR river/echogauge`. It needs no permissions.

```stet
import river/echogauge { Config, Gauge }
import river/echogauge/simulator { Simulator }
import river/echogauge/transducer { Transducer }

fn main() {
  var site = Simulator.new(elevation_mm: 185_000, water_mm: 170_000)
  site.add_ladder(top_mm: 180_050, rung_count: 40, height: 40.0)

  var gauge = Gauge.new(Config { elevation_mm: 185_000 })
  for _ in 0..4 {
    reading = with Transducer = edit site { gauge.measure(Clock.monotonic()) }
    Console.print(match reading {
      :fresh(fresh) => "{fresh.level_mm} mm, {fresh.grade}"
      :stale(stale) => "{stale.level_mm} mm, but {stale.age} old: {stale.reason}"
      :unknown(reason) => "no level yet: {reason}"
    })
  }
}
```

For real hardware, provide the four operations of the port in transducer.stet. demo/main.stet is a longer program, which follows a flood through foam, a fault and a surge.

| Grade | Means |
|-|-|
| `good` | A strong, clean echo, away from known obstacles, that follows from the shot before |
| `fair` | Near an obstacle or another echo, weak, much fainter than it was, or the first after a gap or a jump |
| `poor` | Mixed with a loud obstacle, barely above the noise, or possibly not the water at all |

| Setting | Default | What it is |
|-|-|-|
| `elevation_mm` | | The level of the gauge's face |
| `range_mm` | 40,000 | The farthest that the water can be, up to 60,000 |
| `dead_zone_mm` | 400 | Nothing nearer is listened to |
| `safety_mm` | 1,200 | Nearer water is `too_close`. Keep it at three times the dead zone |
| `max_rate_mm_per_hour` | 2,000 | Anything faster is a jump |
| `ripple_mm` | 100 | What waves may add to that, once and not on every shot |
| `confirmations` | 3 | The shots in a row that a jump, or the first level, needs |
| `bounce_loss_db` | 6 | The least that a pulse loses on each extra trip |
| `stray_loss_db` | 12 | An echo that's more than this much weaker than a nearer one isn't the water |

To keep the map over a restart, save `gauge.fixed_echoes()` and pass it as the second argument of `Gauge.new`. You can list surveyed obstacles there too, as `FixedEcho { distance_mm: 7000 }`.

## What echoes can't tell it
The water is taken to be the farthest echo that isn't a known obstacle, a bounce or a stray, since nothing under water echoes.
- An obstacle that hasn't been learned can pass for the water while the water is silent, or is hidden in a bounce. That can happen on a first start, or for a rung within about 150 mm of the water or just uncovered by it. The gauge returns to the water once it hears it again.
- On a first start, an obstacle that's more than `stray_loss_db` louder than the water is taken for it, and graded `poor`. One inside the safety distance that's louder than the water gives `too_close`. List such obstacles in `Gauge.new`.
- A lasting echo from behind the water that's within `stray_loss_db` of it is confirmed as a fall, and reported as `poor`. The water isn't learned meanwhile, and is reported again within three shots of the stray's end. But water that was never tracked is learned, if the stray is there from the first start. Once the stray has gone, readings are then stale until the water moves. Lower the setting at such a site.
- Readings are stale for some 100 mm while the water passes an obstacle that sounds like it, or is at twice the distance of a much louder one.
- A thermometer that's off by one degree moves the level by 0.17% of the distance.

## What's proved
- The map changes only on a shot that gives a level, and never within 80 mm above that level or anywhere below it. So the echo that's being tracked is never learned.
- A first level, or one that has moved by more than the rate and one ripple allow, needs the configured number of shots in a row, each with an echo within reach of the one before. Following the water never makes room for a faster move later.
- A stale reading has the last fresh level and the exact time since its shot. A reading is `unknown` only until the first level.
- A fresh level is that of an echo in the same shot. That echo isn't within 3 dB of the strength that the map gives for its distance, and isn't the double bounce of another, which means within 40 mm of twice its distance and at least `bounce_loss_db` weaker. That leaves out bounces of anything within 100 mm of the gauge.
- Once a profile's echoes have been found, judging them can't panic or loop forever. Neither finding nor judging them allocates.

## What's only tested
- That the water is found and followed at all, that obstacles are learned and looked up with the right drift, and the grades. In generated floods through ladders, once the water has been found, `good` levels are within 20 mm of the truth and the rest within 70 mm. In open water at 8 to 12 m they're within 3 mm.
- Finding the echoes, which is compared with a plain version. Its arithmetic is checked at run time.
- Triple and overlapping bounces, the gain, the temperature correction, and the handling of hardware faults.

bench/main.stet times the driver on 60 m profiles, each of which takes 350 ms to arrive. One server core needs about 2 µs for open water, and 30 µs with 190 echoes.
