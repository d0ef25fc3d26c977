# echogauge
A driver for an ultrasonic level gauge above a reservoir. It fires the gauge, sets its gain, and finds the echoes in one pass as the profile streams through a 256-sample buffer. It learns the fixed echoes of ladders and walls, rejects double bounces, corrects for air temperature, by a reference target if the site has one, and follows the water as it rises past the obstacles. It comes with a simulated gauge.

## Using it
Add this folder to your project with `stet add DIR river/echogauge`. It needs no permissions.

```stet
import river/echogauge { Config, Gauge }
import river/echogauge/simulator { Simulator }
import river/echogauge/transducer { Transducer }

fn main() {
  var site = Simulator.new(elevation_mm: 185_000, water_mm: 170_000)
  site.add_ladder(top_mm: 180_050, rung_count: 40, height: 40.0)

  var gauge = Gauge.new(Config { elevation_mm: 185_000 })
  for _ in 0..4 {
    reading = with Transducer = edit site { gauge.measure(Clock.monotonic()) }
    Console.print(match reading {
      :fresh(fresh) => "{fresh.level_mm} mm, {fresh.grade}"
      :stale(stale) => "{stale.level_mm} mm, but {stale.age} old: {stale.reason}"
      :unknown(reason) => "no level yet: {reason}"
    })
  }
}
```

For real hardware, provide the four operations of the port in transducer.stet. demo/main.stet is a longer program, which follows a flood through foam, a fault and a surge, with a target and a thermometer in the sun.

| Grade | Means |
|-|-|
| `good` | A strong, clean echo, away from known obstacles, that follows from the shot before |
| `fair` | Near an obstacle or another echo, weak, much fainter than it was, the first after a gap or a jump, or without a recent correction from the site's target |
| `poor` | Mixed with a loud obstacle, barely above the noise, in the target's window, or possibly not the water at all |

| Setting | Default | What it is |
|-|-|-|
| `elevation_mm` | | The level of the gauge's face |
| `range_mm` | 40,000 | The farthest that the water can be, up to 60,000 |
| `dead_zone_mm` | 400 | Nothing nearer is listened to |
| `safety_mm` | 1,200 | Nearer water is `too_close`. Keep it at three times the dead zone |
| `max_rate_mm_per_hour` | 2,000 | Anything faster is a jump |
| `ripple_mm` | 100 | What waves may add to that, once and not on every shot |
| `confirmations` | 3 | The shots in a row that a jump, the first level or a sudden correction needs |
| `bounce_loss_db` | 6 | The least that a pulse loses on each extra trip |
| `stray_loss_db` | 12 | An echo that's more than this much weaker than a nearer one isn't the water |
| `target_mm` | none | The surveyed distance of a reference target: 2,000 to 10,000, beyond `safety_mm` and short of `range_mm` |

To keep the map over a restart, save `gauge.fixed_echoes()` and pass it as the second argument of `Gauge.new`. You can list surveyed obstacles there too, as `FixedEcho { distance_mm: 7000 }`.

The map follows a thermometer that drifts, even in foam, by stretching to fit the obstacles that are heard above the water. That changes neither the level nor the distances in `fixed_echoes()`, which keep to the thermometer's error when the first of them was learned.

## Learning obstacles on request
If you can see how far down the steelwork goes, there's no need to survey it. Between any two shots, `gauge.learn_obstacles(down_to_mm)` puts what the last shot heard at that distance or nearer in the map, and returns the obstacles that are new, nearest first. Here is a first start under a beam that's ten times as loud as the water, and would otherwise be taken for it.

```stet
import river/echogauge { Config, Gauge }
import river/echogauge/simulator { Obstacle, Simulator }
import river/echogauge/transducer { Transducer }

fn main() {
  var site = Simulator.new(elevation_mm: 185_000, water_mm: 155_000)
  site.obstacles = [Obstacle { level_mm: 178_000, height: 2000.0 }]

  var gauge = Gauge.new(Config { elevation_mm: 185_000 })
  with Transducer = edit site {
    _ = gauge.measure(Clock.monotonic())
    for fixed in gauge.learn_obstacles(down_to_mm: 10_000) {
      Console.print("an obstacle at {fixed.distance_mm} mm")
    }

    // The third of these is the water's level.
    for _ in 0..3 { Console.print("{gauge.measure(Clock.monotonic())}") }
  }
}
```

**On a first start, ask after the first shot, and keep the distance short of the water.** Until there's a level the gauge takes your word, and water that it has learned gives no level until it moves.

Each obstacle has the strength that it had in that shot, so ask in clear air. It counts as having been there for long, and is listed, saved and forgotten like any other. Its bounces within the distance are learned too, and a wall is listed as a row of obstacles. The distances are as `fixed_echoes()` gives them, and are the corrected ones if the shot heard the target. What the map already knew stays as it was, even if it now sounds louder. A request fires no shot, and changes neither the last level nor the correction. Nor does it end a wait that's keeping levels `poor`.

A request that's refused fails with a `Refusal`, and changes nothing.

| Refusal | What to do |
|-|-|
| `no_shot`, `fault`, `unconfirmed_correction` | Take a shot, and ask again |
| `could_be_water(distance_mm)` | Ask for less than that distance. If you know that the echo there is steel, start again with `Gauge.new(gauge.config, gauge.fixed_echoes())`, take one shot and ask. That loses the last level and the correction |

Once there has been a level, a request is refused if it would learn any of these:
- An echo at or behind the last level, or too near above it to tell apart, which is up to about 150 mm. That includes a beam or a rung that has already become the level, since it sounds just like water.
- While shots learn nothing because a stray may have the track: an echo that's within 3 dB of the old surface, or that it could have reached at the configured rate. Unless that surface is still heard behind it, also a loud echo, or one that's in the table under "New obstacles that go unlearned".
- After a shot that gave no level: an echo that has come since the last level, if it's in that table, or is loud and that level may have been a faint stray's. Unless the last level is still heard behind it, also one that's within 3 dB of that level or within its reach, and during a wait any at all.

For anything else the gauge takes your word. So a request that reaches the water can learn it if it has both outrun the rate and changed by over 3 dB since its last level, or if a surge has put its stray in its place.

## A reference target
Sun warms the thermometer more than the air, and 3 degrees too many put water that's 30 m down 153 mm too low. Hang a plate under the gauge and set `target_mm`, and the gauge corrects the speed of sound by the plate's echo. The level, the map, the rate, the safety distance and the range then go by corrected distances.

The target's *window* is everything within 2% of its distance, by the thermometer. A shot hears the target if the window has one clean echo, a real echo lies at least 500 mm behind it, and any last level is at least 500 mm below the target.
- A correction that's over 0.3% from the one in use needs `confirmations` shots in a row. Until then readings are stale, as `unconfirmed_correction`.
- While the target isn't heard, as under a flood, the last correction stays in use. Levels are at best `fair` once it's over 30 minutes old, and before the first one. A restart loses it.
- A plate that's been hidden, for however long, is known again if it's heard within 3 dB of how it sounded in the last shot that heard it and gave a `good` or `fair` level. Neither it nor its bounces then count as a new echo or an old surface, so its return costs no trusted level and doesn't stop the correction. A wait that had already begun goes on.
- Water is followed through the window, but as `poor`. An echo there that's over 150 mm from the last level gives none, so water that starts there, or jumps there, isn't measured until it leaves.

For maintenance, `gauge.correction()` gives the correction in use, or none before the first. Its `measured_at` is the time of the shot, and `thermometer_error_tenths` is how much too high the thermometer then read.

**Siting it.**
- Fix the plate rigidly, and survey its distance from the gauge's face. Each millimeter of error there is multiplied by the water's distance over the target's.
- Hang it as far down as you can, but over 500 mm above the water that you most need to measure.
- Keep rungs and brackets at least 4% of that distance above or below it, and at least 130 mm. A thermometer that's out can otherwise bring one into the window.
- Keep them 130 mm from two and three times its distance as well, if you can. One that its bounce lands on sounds different while the plate is hidden, and after foam or a sudden fall that can leave still water `poor` until it moves.
- Make its echo clear, but at least 6 dB fainter than the water's. High water has the plate's bounce behind it, and a loud one keeps the level `poor` until it moves.
- Avoid half the distance of a level at which the water is held, since the plate's double bounce pulls water within 100 mm of it by up to 20 mm.

**Its limits.**
- The target only samples the air above it. If the air lower down is colder or warmer, the level is still out, at any grade.
- A plate that's been knocked is believed, and so is anything else that stays alone in the window. That includes water that the gauge isn't following, if a stray lies behind it. A reported error that makes no sense is the sign.
- Water that comes back in the window sounding like the plate is taken for it. It sets the correction, and a stray behind it can be trusted.
- A bird near the plate that sounds like it can stop the correction for as long as levels are `poor`.
- A plate that comes back over 3 dB louder or fainter, or before any trusted level has heard it, is a new echo like any other.
- So a plate that's partly hidden can cost more than one that's silent. One trusted shot that hears it over 3 dB fainter replaces its strength, and it's a new echo when it recovers. After foam or a sudden fall, that can leave levels `poor`, and stop the correction and learning, until the water has moved 300 mm.
- A thermometer that's out by over 11 degrees, or 8 in the hardest frost, puts the plate outside its window. It's then an obstacle like any other, and can pass for the water if it hasn't been learned there.
- A ladder that's first learned while the target goes unheard has the thermometer's error. If the next correction moves it by a long way, its rungs count as new obstacles, and can leave still water `poor` until it has moved 300 mm.

## What echoes can't tell it
The water is taken to be the farthest echo that isn't a known obstacle, a bounce or a stray, since nothing under water echoes.
- An obstacle that hasn't been learned can pass for the water while the water is silent, or is hidden in a bounce. That can happen on a first start, or for a rung within about 150 mm of the water or just uncovered by it. The level is `poor` if the rung had been heard apart from the water. One whose echo was still mixed with the water's can be `good` or `fair`, and stays where it is while the water moves on. The gauge returns to the water once it hears it again.
- An unknown obstacle that's more than `stray_loss_db` louder than the water can be taken for it, graded `poor`, however far the water then falls. That happens on a first start, and when the water uncovers it by degrees or while the weather changes. List such obstacles in `Gauge.new`, or have them learned on request.
- So a first level with an echo behind it that could be the water stays `poor` until it has moved 150 mm, even if that echo goes. That includes real water that had a faint stray or a loud bounce behind it. A move counts even if it's the thermometer's, as 6 degrees are at 15 m.
- A trusted level that has had a loud echo behind it for a shot or two is `poor` until it has moved 10 mm, or rested for 30 levels. A bracket that foam uncovered is trusted again after those, since it sounds just like water after a stray.
- A new obstacle or a bird sounds just like water that has risen and left a stray behind, if it's within 3 dB of the water and within its reach. By default that's 133 mm with a shot a minute, and 2.1 m with one an hour. It isn't learned, and the level is `poor` until it has moved 300 mm.
- A stray can be trusted with the water heard in front of it if it comes within 100 mm of the water, or sounds like it and comes with the fourth or a later fall of over 80 mm in a row. Both sound like water that has uncovered a rung. The water isn't learned.
- Anything unknown inside the safety distance that's louder than the water gives `too_close` for as long as it's there, and is only learned on request.
- A lasting echo from behind the water that's within `stray_loss_db` of it is confirmed as a fall. It's `poor` once the water has been heard in front of it, and can be `good` while foam, an obstacle or the plate's bounce hides the water. Nothing is learned meanwhile. The water is confirmed again once the stray has gone, and is `poor` until it has moved, or has rested for 30 levels within 80 mm and 3 dB of where it was last trusted. Lower the setting at such a site.
- So a rung that hasn't been learned, and is within 80 mm and 3 dB of the last trusted level, can be trusted after 30 shots in which the water is silent or hidden. Calm water can still stay `poor` until it moves, if waves came while it was within 50 mm under a louder rung, or if a bounce comes and goes within 500 mm behind it.
- A fall is trusted while the old surface goes unheard, and so is a stray that has moved 300 mm with silent water. It's `poor` again when the water is heard.
- A stray that's there from the first start, or drifts 150 mm while the water is still, passes for the water at any grade, and the real water is learned. A faint one does too, if the gauge starts in foam. That outlasts the stray: readings are stale until the water moves, or you start a gauge without that entry in its map.
- Water that comes back from foam is learned too if it's outside the table below, or hidden in an obstacle's echo or a bounce. A stray within 3 dB of the water can bring that about by taking the track in foam without a fall of over 150 mm, or if the water comes back as it stops falling quickly. So can one within 160 mm, as the water falls past a rung that isn't known, or one that comes just as the water's echo is mixed with a rung's.
- A faint stray can be given as a `poor` level while the water is silent or hidden. It keeps the level afterward if the water faded by degrees.
- A far bounce of water that's in the dead zone can be given as a `poor` level, a meter or more too low, when known obstacles hide its nearer ones.
- A rung that has only been heard in rain or mist sounds louder in clear air. If foam comes just then, it can be given as a level, which is `poor` unless the last one was within 150 mm of it. Water that gets onto a faint rung by a longer step, or is there at the start, sounds the same and is `poor` until it leaves. A surveyed obstacle within 150 mm of the last level can be given as a `poor` one in foam.
- Readings are stale while the water is at an obstacle that sounds like it, or at two, three or four times the distance of a much louder one. That's a band of some 100 to 200 mm, plus the length of a wall or its bounce, and lasts for as long as the water rests there. So does water that's just over a louder obstacle, if it got there in one step of over 150 mm or the gauge has restarted.
- Without a target, a thermometer that's off by one degree moves the level by 0.17% of the distance.
- The map can only follow that by obstacles that it hears. If the error changes while they're all under water, they come back as unknown ones. So they do if the air changes by over half a degree between two shots and the thermometer misses it.
- A lone obstacle that seems to creep away is taken to be drifting, for up to 2.1% of its distance. If that's really water, which got there unheard or was learned, readings are stale for that far.
- After a restart, the map is fitted to the first shot by up to 1.1%. Water that's that near a lone obstacle and sounds like it can be taken for it, and is then stale. If the error has changed since the map was learned, that obstacle, or rarely one end of a wall, can then be trusted.
- While the thermometer drifts in foam, a piece of a wall can now and then be a `poor` level. In rain, so can a rung that comes within 150 mm of the last level.

## New obstacles that go unlearned
If the level may have changed echoes, it could be a stray's, with the water silent above it. An echo that then appears where the water could be makes the level `poor`, even after it has gone again, and nothing is learned until the level has moved 300 mm without it. A new obstacle, or a bird, is treated the same way.

Below, a loud echo is one that's at most 3 dB fainter than the level's. The reach is that step's fall, plus one ripple and what the rate allows in that time.

| After | These go unlearned |
|-|-|
| A fall of over 80 mm in one step, or a drop of over 3 dB | Any echo within the reach above the level. Falls of over 150 mm add up |
| Shots that gave no level | A loud echo within the reach above the level |
| A fall of over 150 mm, or such a drop together with a fall or a gap | A loud echo at any height |

That leaves out a faint bounce, a plate that's known again and its bounces, and anything above a known obstacle that's still heard. Neither time nor moving ends it. The doubt from a stray ends when the level goes back up to the louder water that it left, or has rested there for 30 `poor` levels, and all of it ends with a restart.

## What's proved
The proofs start from a shot's list of echoes. Finding those in the profile, and turning their times into millimeters, are only tested.

**It isn't proved that a level is the water's, even a `good` one.** The rules below say which echoes can't be a level, or can't be trusted. They protect you from an obstacle only while it's heard where the map has it. That the map covers the whole of a wall, and stretches to follow a drifting thermometer, is only tested. Below, distances in the map go by its stretch in that shot, which is at most 2.1%, and none if the target corrected that shot. Stretching doesn't count as a change. REVIEWS.md has cases in which a `good` level was meters out, and not all of them are mended.

**Keeping the water out of the map.**
- The map changes only on a shot that gives a level, or on request. It never changes within 80 mm above the latest level, or anywhere below it. So the water is safe while it's the level.
- It's also safe from one stray behind it, if the water was still and had given two levels in a row. The stray has to be over 230 mm behind it (or a ripple plus 80 mm, if that's more), and each level has to be within 40 mm of one of the two. While that stray is the level, no shot changes the map at all, wherever the water goes.
- That stray's levels are all `poor` if the water was heard in the shot that gave the first of them, and didn't pass for a known obstacle, the plate or the plate's bounce.
- Nearer strays, several strays, moving strays, water that moves as a stray comes, and requests made meanwhile are only tested.

**Jumps.**
- A first level, or one that has moved by more than the rate and one ripple allow, needs the configured number of shots in a row. Each has to have an echo within that reach of the one before. A run of levels can't creep by one ripple a shot.
- A clear echo that has moved no faster than the rate gives its level at once. Any other clear echo gives it by the configured number of shots in a row, if it keeps to the rate between them.
- An echo is *clear* if it's outside the safety distance, it's over 3 dB louder than any obstacle there, and no other echo's bounce could land on it. Every other echo has to be a double bounce, or an obstacle within 3 dB of its strength in the map. That the water is found in busier scenes, or beside an obstacle that was surveyed without a strength, is only tested.
- With a target, a clear echo needn't give a level while a correction waits to be confirmed. Nor need one that's in the window and over 150 mm from the last level, or one that was a known obstacle before a correction that has just come.

**Stale readings.**
- A stale reading has the last fresh level and the exact time since its shot. A reading is `unknown` only until the first level.

**Obstacles and bounces.** The map keeps distances in steps of 32 mm. An echo is *at* an obstacle if it's within 16 mm, plus 0.1% of its distance, of that obstacle's step.
- A fresh level is that of an echo in the same shot. If that echo is at any obstacles, it's never within 3 dB of the loudest, and it's `poor` unless it's at least 9 dB louder than that.
- A level at an obstacle is `poor` if it's the first, or is over 150 mm from the last. So is each level after it, until one is at no obstacle.
- No level is the double bounce of another echo in its shot, which means within 40 mm of twice its distance and at least `bounce_loss_db` weaker. That leaves out the bounces of anything in the dead zone, which isn't heard, or within 100 mm of the gauge.
- A level that's over 80 mm from the last one is `poor` if its echo is more than `stray_loss_db` fainter than the water's remembered strength. How that strength is kept, and that the levels after it stay `poor`, are only tested.
- The map starts with each obstacle that's passed to `Gauge.new`. It gains an echo that's in the same step, well above the level, in three shots in a row that it learns from. Which shots it learns from, how far above is enough, and the strength that it learns are only tested.

**Requests.**
- A request can't panic, uses no hardware, and leaves the last level, its time and the correction as they were. One that's refused changes nothing.
- It's refused before the first shot, and after one that had a fault or waited for a correction. Until the first level, it's refused for nothing else. When it's granted after that is only tested.
- One that's granted puts each echo of the last shot that's within the distance in the map. It may leave an echo out if the map already has its step, however faintly, or if it's at an obstacle and at most 3 dB louder.
- Known obstacles stay as they were, and so does every step beyond the distance.
- The answer, how long the new obstacles last, and that later shots know them are only tested.

**The target.**
- A level is the corrected distance of an echo in its shot. If the thermometer puts that echo in the window, the level is `poor`, and within 150 mm of the last one.
- The correction never changes on a fault, or while the last level is less than 500 mm below the target.
- A correction puts an echo at the surveyed distance. That echo is the only one in the window, and is about as short as one reflector's. It isn't proved to be the plate's alone, or to make the level more accurate. That a real echo lies behind it, that the target is heard when it should be, and the reported error are only tested.
- After the first correction, a change of over 0.3% needs the configured number of shots in a row, each within 0.3% of the one before. Those before the last give no new level.
- The plate is known again just when the target is heard within 3 dB of how it sounded in the last shot that heard it and gave a `good` or `fair` level. If only that plate and its double bounce are in front of the level, neither is taken for the old surface, and only a fall of over 80 mm stops the map learning. That the level is then trusted and the target still heard is only tested, as are later bounces and busier scenes.
- With a target set, a `good` level has a correction that's at most 30 minutes old. With none, there's never a correction.

**Faults.**
- A missing or impossible temperature, a misfire, and a transfer that's lost, late or of an impossible size each give a reading with a `fault` and no new level. Echoes are only judged once every sample of their profile has arrived. Working hardware gives no fault but `clipped` or `interference`, and when it gives those is only tested.
- No answer from the hardware can make the driver panic or loop forever, and one call fires at most five times. That doesn't cover your `Transducer`'s own code, or the simulator. Neither finding echoes nor judging them allocates.

## What's only tested
All of this is against the simulator, and none against a real gauge.
- In open water, a level is within 3 mm of the truth from 1.25 to 59.95 m and from -60 to 85 °C, given a true thermometer.
- With a target heard and the thermometer up to 8 degrees out, it's within 3 mm plus the water's distance divided by the target's, away from the plate's double bounce. The reported error is within 0.3 degrees.
- That water is followed past the plate and back, that a stray behind water in the window doesn't get it taken for the target, and that a late correction doesn't make a rung a trusted level.
- That open water is trusted and the target heard whenever both echo, after foam, surges and a hidden plate, if the plate's loud bounces are in front of the water. That a bracket isn't new when the plate's bounce comes back on top of it.
- The grades, on water that rises or falls by up to 15 mm a shot past a ladder, with waves and rain. `good` levels are within 20 mm, and `fair` ones within 50 mm. In foam, either is within 70 mm, plus what the water has moved since it was last heard. A `poor` level has no limit in any weather: a first start under rungs that were louder than the water gave one 8.9 m out.
- That a learned wall isn't trusted in foam. Nor is a wall, a ladder or a bracket while the thermometer drifts by up to 6 degrees, and the level then comes back to the water's.
- That open water which keeps to the rate isn't learned, however it moves as a stray comes.
- That a beam which is `poor` from the first start stays so when the water fades or goes silent.
- That 30 calm levels end the wait after a stray, or after waves or foam under a rung, and that nearer strays and ones that came in foam gain nothing by it.
- That waves within the ripple, with each rung heard apart from the water, neither make a level `poor` nor stop the ladder being learned.
- That strays which come and go, or move with the water, don't get the water learned, even in foam or past a ladder. In open water, that their levels are `poor` while it's heard, and that it's found again after them.
- That no request learns water that has jumped and sounds as it did, or that a stray has displaced, while it drifts, surges, fades or goes silent.
- That the water is found again under a beam that's up to 15 times as loud, and that the beam's own levels are `poor` once they're 70 mm out.
- Finding the echoes, which is compared with a plain version.
- Triple and overlapping bounces, the gain, and forgetting an obstacle.

bench/main.stet times the driver on 60 m profiles, each of which takes 350 ms to arrive. One server core needs about 2 µs for open water, and 35 µs with 190 echoes, with a target or without. The slowest case that was tried took 6 ms, with 495 obstacles and a thermometer that leapt by 65 degrees on every shot.
