# echogauge
This package measures a reservoir's level with an ultrasonic gauge that hangs above the water. Such a gauge times an echo, but ladders, walls and beams echo too. The driver learns where those are, follows the water as it rises past them, and gives each level in millimeters with a grade that says how far to trust it. It comes with a simulated gauge, and has never met a real one.

## Measuring a level
Add this folder to your project with `stet add DIR river/echogauge`. It needs no permissions. Then call `gauge.measure` once for each shot, such as once a minute.

```stet
import river/echogauge { Config, Gauge }
import river/echogauge/simulator { Simulator }
import river/echogauge/transducer { Transducer }

fn main() {
  var site = Simulator.new(elevation_mm: 185_000, water_mm: 170_000)
  site.add_ladder(top_mm: 180_050, rung_count: 40, height: 40.0)

  var gauge = Gauge.new(Config { elevation_mm: 185_000 })
  for _ in 0..4 {
    reading = with Transducer = edit site { gauge.measure(Clock.monotonic()) }
    Console.print(match reading {
      :fresh(fresh) => "{fresh.level_mm} mm, {fresh.grade}"
      :stale(stale) => "{stale.level_mm} mm, but {stale.age} old: {stale.reason}"
      :unknown(reason) => "no level yet: {reason}"
    })
  }
}
```
```text
no level yet: unconfirmed
no level yet: unconfirmed
170000 mm, fair
170000 mm, good
```

A reading is `unknown` until three shots have agreed on the first level. After that it's `fresh` if this shot gave a level, and otherwise `stale`, with the last level and its age. You can act on a `good` or `fair` level, within the [limits](#limits) below. A `poor` one can be meters out.

For real hardware, provide the four operations of the port in transducer.stet. demo/main.stet is a longer program, which follows a flood.

## How it finds the water
Nothing under water echoes, so the gauge takes the water to be the farthest echo that it can't explain otherwise. *In front* means nearer to the gauge, and so higher. *Behind* means farther, and so lower.

- A **shot** is one pulse, and its **profile** is what the gauge then hears. A **gap** is a run of shots that gave no level.
- A **trusted** level is one that's `good` or `fair`.
- An **obstacle** is anything fixed that echoes, such as a rung. The gauge **learns** one by hearing it above the water in three shots, and keeps it in its **map**.
- A **bounce** is a pulse that has made the trip again. It's heard more faintly, at two or more times its reflector's distance.
- A **stray** is an echo that has taken a detour, as by way of a wall, and so seems to come from behind the water.
- **Foam** is anything that silences the water's echo.
- Two echoes **sound alike** if they're within 3 dB of each other, since an echo's strength **flickers** from shot to shot. A **loud** echo is at most 3 dB fainter than the level's.
- The water's **reach** is how far it can have moved since the last level, at the configured rate, plus one **ripple** for waves. By default that's 133 mm in a minute, and 2.1 m in an hour. A longer move is a **jump**, and has to be confirmed by several shots in a row.
- A **wait** begins when the level may have left the water for a stray, as after a sudden fall. Shots then learn nothing, and levels are `poor` once an echo that could be the water has been heard in front. The wait ends when the level has moved 150 mm in small steps, or 300 mm if that echo is new or has moved. It also ends when the water has rested for 30 levels where it was last trusted.
- A **target** is an optional **plate** at a surveyed distance under the gauge, whose echo gives a **correction** to the speed of sound. Its **window** is everything within 2% of that distance, by the thermometer.

| Grade | What it means |
|-|-|
| `good` | The echo is strong and clean, is away from known obstacles, and follows from the shot before. |
| `fair` | The echo is weak or has faded, is near another, or is the first after a gap or a jump. Or the site's target has given no correction for 30 minutes. |
| `poor` | The echo is mixed with a loud obstacle's, is barely above the noise, is in the window, or may not be the water's at all. |

| Setting | Default | What it is |
|-|-|-|
| `elevation_mm` | | The level of the gauge's face. |
| `range_mm` | 40,000 | The farthest that the water can be, up to 60,000. |
| `dead_zone_mm` | 400 | Nothing nearer is listened to. |
| `safety_mm` | 1,200 | Nearer water is `too_close`. Keep it at three times the dead zone. |
| `max_rate_mm_per_hour` | 2,000 | The fastest that the water moves. |
| `ripple_mm` | 100 | What waves may add to that, once and not on every shot. |
| `confirmations` | 3 | The shots in a row that a jump, the first level or a sudden correction needs. |
| `bounce_loss_db` | 6 | The least that a pulse loses on each extra trip. Set it about 3 dB under the usual loss, since echoes flicker. |
| `stray_loss_db` | 12 | An echo that's more than this much fainter than a nearer one is taken for a stray. |
| `target_mm` | none | The plate's distance, from 2,000 to 10,000. It has to be beyond `safety_mm` and short of `range_mm`. |

## Telling it about obstacles
To keep the map over a restart, save `gauge.fixed_echoes()` and pass it as the second argument of `Gauge.new`. You can list surveyed obstacles there too, as `FixedEcho { distance_mm: 7000 }`. The listed distances don't move when the thermometer drifts, since the gauge stretches the whole map to follow that.

If you can see how far down the steelwork goes, make a **request** instead of a survey. `gauge.learn_obstacles(down_to_mm)` adds what the last shot heard at that distance or nearer, and returns the obstacles that are new to the map. Here is a first start under a beam that's ten times as loud as the water, and would otherwise be taken for it.

```stet
import river/echogauge { Config, Gauge }
import river/echogauge/simulator { Obstacle, Simulator }
import river/echogauge/transducer { Transducer }

fn main() {
  var site = Simulator.new(elevation_mm: 185_000, water_mm: 155_000)
  site.obstacles = [Obstacle { level_mm: 178_000, height: 2000.0 }]

  var gauge = Gauge.new(Config { elevation_mm: 185_000 })
  with Transducer = edit site {
    _ = gauge.measure(Clock.monotonic())
    for fixed in gauge.learn_obstacles(down_to_mm: 10_000) {
      Console.print("an obstacle at {fixed.distance_mm} mm")
    }

    for _ in 0..4 {
      if gauge.measure(Clock.monotonic()) is :fresh(fresh) {
        Console.print("{fresh.level_mm} mm, {fresh.grade}")
      }
    }
  }
}
```
```text
an obstacle at 6992 mm
155001 mm, fair
155001 mm, good
```

**On a first start, ask after the first shot, in clear air, and keep the distance short of the water.** Until there's a level, the gauge takes your word. After that it refuses to learn an echo that could be the water, by the rules in NOTES.md.

| Refusal | What to do |
|-|-|
| `no_shot`, `fault`, `unconfirmed_correction` | Take a shot, and ask again. |
| `could_be_water(distance_mm)` | Ask for less than that distance. If you know that the echo is steel, start again with `Gauge.new(gauge.config, gauge.fixed_echoes())`, take one shot and ask. That loses the last level and the correction. |

## Correcting it by a target
Sun warms the thermometer more than the air, and 3 degrees too many put water that's 30 m down 153 mm too low. To correct that, hang a plate under the gauge and set `target_mm`. The gauge hears the target when the window has one clean echo and the water is at least 500 mm below it. Otherwise, as in a flood, the last correction stays in use, until a restart loses it. A change of over 0.3% has to be confirmed, and readings are stale meanwhile. `gauge.correction()` says when the one in use was measured, and how much too high the thermometer then read.

- Fix the plate rigidly, and survey its distance from the gauge's face. Each millimeter of error is multiplied by the water's distance over the plate's.
- Hang it as far down as you can, but over 500 mm above the water that you most need to measure.
- Keep rungs and brackets at least 4% of that distance, and at least 130 mm, from the plate. Keep them as far from a half and a third of that distance.
- If you can, keep them 130 mm from two and three times that distance too.
- Make its echo clear, but at least 6 dB fainter than the water's.

## Limits
Echoes can't tell every scene apart. Where no remedy is given below, none is known.

### A wrong level that's `good` or `fair`
**An obstacle is taken for the water.**
- One that isn't in the map can be trusted while the water is silent or hidden in a bounce, unless it had been heard apart from the water. That happens on a first start in foam, when falling water uncovers it in foam, and when its echo was still mixed with the water's. The gauge returns to the water once it hears it again. Survey such obstacles or make a request, and keep the map over restarts.
- A bird that sits under the gauge in foam is confirmed as a rise, even one of 25 m. Once it has gone, stale readings repeat its level until the foam clears. Distrust a great jump that follows stale readings.
- An unlearned rung that's within 80 mm of the last trusted level, and sounds like it, can be trusted after 30 shots in which the water is silent or hidden. So can a bracket that foam uncovered, 30 shots after the water was last heard behind it.
- A rung that has only been heard in rain or mist sounds louder in clear air, and can be the level if foam comes just then. That level is `poor` unless the last one was within 150 mm of it.
- A request doesn't make an obstacle last if the map has only just learned it, as on its third shot. The answer is empty, one shot that misses the obstacle forgets it, and it can then be trusted in foam. Check `fixed_echoes()` a few shots later, and ask again if it's missing.
- The map only follows the thermometer by obstacles that it hears. They count as unlearned if its error changes while they're all under water, or if it misses a change of over half a degree between two shots. If the error has changed over a restart, a lone obstacle, or rarely the end of a wall, can be trusted. A target helps while it's heard.
- A beam that was taken for the water on a first start is `poor` until it seems to move 150 mm. A drift of 6 degrees does that at 15 m or more, so put the beam in the map.
- A thermometer that's out by over 11 degrees, or 8 in the hardest frost, puts the plate outside its window. It's then an obstacle like any other, and can pass for the water unless it has been learned there. Shade the thermometer.

**A stray or a bounce is taken for the water.**
- A lasting stray that's within `stray_loss_db` of the water is confirmed as a fall. It can be trusted while foam, an obstacle or the plate's bounce hides the water, even after it has moved 300 mm. It's `poor` once the water is heard in front of it. Lower that setting at such a site.
- A stray can be trusted with the water heard in front of it, if it comes within 100 mm of the water. So can one that sounds like the water, and comes with the fourth or a later fall of over 80 mm in a row. The water isn't learned in either case.
- A stray that's there from the first start, or drifts 150 mm while the water is still, passes for the water, and the real water is learned. So does a faint one if the gauge starts in foam.
- After foam that came by degrees, even a stray that's 20 dB fainter than the water can be `good`. It can stay so once the water is back, and the water is then learned.
- If flicker can bring a bounce within `bounce_loss_db` of the water, most levels are `poor`, or the bounce is `good` and the water is learned. Give that setting its margin.

**The speed of sound is wrong.**
- Without a target, each degree of error in the thermometer moves the level by 0.17% of its distance. With one, the level is still out if the air below the plate is colder or warmer than the air above it.
- A plate that's been knocked is believed. At 4 m, a knock of 40 mm puts water that's 30 m down 297 mm out. Anything else that stays alone in the window is believed too, including water that the gauge isn't following, if a stray lies behind it. Inspect the plate if the thermometer's reported error makes no sense.
- Water that comes back in the window sounding like the plate is taken for it. It sets the correction, and a stray behind it can be trusted. Keep the plate fainter than the water.
- A bracket at about half the plate's distance has its bounce in the window. With the plate at 4 m and the water at 30 m, that puts `good` levels up to 37 mm out. If the bracket is 15 to 40 mm from there, the target is never heard, and levels are `fair` and uncorrected. Move one of the two.
- Noise spoils the correction. At 30 times the simulator's usual noise, trusted levels were up to 31 mm out with a target, and 2 mm without one. At 50 times, one was 69 mm out. At a noisy site, a shaded thermometer may do better than a target.
- The plate's double bounce pulls water that's within 100 mm of it by up to 20 mm. Don't hang the plate at half the distance of a level at which the water is held.

### A wrong level that's `poor`
- An unlearned obstacle that's more than `stray_loss_db` louder than the water can keep the level, however far the water falls. That happens on a first start, and when the water uncovers it by degrees or while the weather changes. One gave a level that was 8.9 m out. Survey it, or restart and make a request.
- An unlearned rung that had been heard apart from the water can be the level while the water is silent or hidden in a bounce.
- Noise makes the map forget a faint obstacle, even a surveyed one. It then counts as unlearned, and can be the level in foam. Make a request once the noise has stopped.
- A request leaves out a new obstacle if the map already has something there, even a faint bounce. And what it learns before the first correction may only be known until the first level, so ask again then. Either obstacle can be the level in foam.
- In foam, a surveyed obstacle within 150 mm of the last level can be the level. So can a learned one in rain, and now and then a piece of a wall while the thermometer drifts.
- A faint stray can be the level while the water is silent or hidden.
- Water in the dead zone can give a far bounce as its level, a meter or more too low, if known obstacles hide its nearer bounces. Mount the gauge above the highest flood.

### A right level that stays `poor`
These last until the water moves, unless another end is given.

- Any stray, however faint, keeps still water `poor` while it's heard. So does the bounce of a loud plate behind high water, so keep the plate faint.
- A first level with a stray or a loud bounce behind it is `poor` until it has moved 150 mm, even if that echo goes.
- A level that has had a loud echo behind it for a shot or two is `poor` until it has moved 10 mm, or rested for 30 levels.
- After a stray has had the level, the water is `poor` until it has rested for 30 levels within 80 mm and 3 dB of its last trusted one. Resting may not be enough if waves came while it was within 50 mm under a louder rung, or if a bounce comes and goes within 500 mm behind it.
- After a sudden fall, still water is `poor` until it has moved 150 mm if it's under an obstacle that was surveyed without a strength. Let the gauge learn that obstacle instead. A learned one does the same if the fall comes in rain.
- Water that starts on a faint known rung, or gets onto one by a step of over 150 mm, is `poor` until it leaves. So is water in the window.
- A new obstacle or a bird that could be the water starts a wait of 300 mm, even if it goes again. It isn't learned meanwhile. That's one that sounds like the water and is within its reach, or one in the table below.
- A plate that comes back from being hidden is a new echo too, unless it sounds as it did at the last trusted level that heard it. So one shot in which it's partly hidden can cost more than silence. Its wait also stops the correction, as does one for a bird that's near the plate and sounds like it.
- An obstacle that the plate's bounce lands on can seem new while the plate is hidden, so keep steel away from there. A ladder that was learned while the target went unheard seems new if the next correction moves it a long way.

| After | A new echo could be the water if |
|-|-|
| A fall of over 80 mm in one step, or a drop of over 3 dB | It's no higher above the level than that fall plus the reach. Falls of over 150 mm add up. |
| Shots that gave no level | It's loud, and within that same height. |
| A fall of over 150 mm, or such a drop together with a fall or a gap | It's loud, at any height. |

The table leaves out a faint bounce, and anything above a known obstacle that's still heard. Neither time nor moving ends it, but a restart does. A stray's part in it also ends when the level goes back up to the louder water, or has rested there for 30 `poor` levels.

### No fresh level
**The water has been learned.** Readings are then stale until it moves, or until you start a gauge without that entry in its map. Besides the strays and the bounce above, these can cause it.
- Water comes back from foam outside the table above, or hidden in an obstacle's echo or a bounce. A stray that sounds like the water can bring that about by taking the level in foam without a fall of over 150 mm, or if the water comes back as the stray stops falling quickly.
- A stray comes within 160 mm as the water falls past an unlearned rung, or comes just as the water's echo is mixed with a rung's.
- A request reaches the water before the first level, or after the water has both jumped and changed by over 3 dB, or after a surge has put its stray in its place.

**The water passes for something else.**
- Readings are stale while the water is at an obstacle that sounds like it, or at two, three or four times the distance of a much louder one. That's a band of 100 to 200 mm, plus the length of a wall or its bounce, which can be meters.
- They're stale while it's just over a louder obstacle, if it got there in one step of over 150 mm or the gauge has restarted.
- Water that gets onto a lone obstacle unheard, or was learned, and then creeps away, is taken for that obstacle drifting. Readings are stale for up to 2.1% of its distance. After a restart, water that sounds like a lone obstacle and is within 1.1% of it can be taken for it too.
- Water that starts in the window, or gets there in a step of over 150 mm, isn't measured until it leaves.
- Anything unlearned inside the safety distance that's louder than the water gives `too_close` for as long as it's there. Make a request for it.

## What's proved
**It isn't proved that a level is the water's, even a `good` one.** The proofs say which echoes can't be a level or can't be trusted, and they only know an obstacle that's heard where the map has it. They start from a shot's list of echoes, and allow for the map's stretch, which is at most 2.1% and doesn't count as a change. `stet prove --list-claims` gives their exact terms.

**Faults and stale readings.**
- No answer from the hardware can make the driver panic or loop forever, and one call fires at most five times. That doesn't cover your `Transducer`, or the simulator. Neither finding echoes nor judging them allocates.
- A missing or impossible temperature, a misfire and a bad transfer each give a `fault` and no new level. Echoes are only judged once their whole profile has arrived. Working hardware gives no fault but `clipped` or `interference`.
- A stale reading has the last fresh level and its exact age. A reading is `unknown` only until the first level.

**Jumps.**
- A first level or a jump needs the configured number of shots in a row, each within reach of the one before. A run of levels can't creep by one ripple a shot.
- A clear echo gives its level at once if it has kept to the rate, and otherwise by the configured number of shots, if it keeps to the rate between them. *Clear* means that it's outside the safety distance, over 3 dB louder than any obstacle there and out of the way of bounces, and that every other echo is a double bounce or sounds like its obstacle in the map. With a target, the window or a new correction can still keep it from giving a level.

**The water stays out of the map.**
- The map changes only on a shot that gives a level, or on request, and never from 80 mm above the latest level down.
- While one stray has the level from still water, no shot changes the map at all. The water has to have given two levels in a row, the stray has to be over 230 mm behind it (or a ripple plus 80 mm, if that's more), and each level has to be within 40 mm of one of the two.
- That stray's levels are all `poor` if the shot that gave the first of them heard the water, and the water didn't pass for a known obstacle, the plate or the plate's bounce.

**Obstacles and bounces.** The map has cells of 32 mm. An echo is *at* an obstacle if it's within 16 mm, plus 0.1% of its distance, of that obstacle's cell.
- A fresh level is the corrected distance of an echo in the same shot. If that echo is at any obstacles, it never sounds like the loudest, and it's `poor` unless it's at least 9 dB louder.
- A level at an obstacle is `poor` if it's the first, or is over 150 mm from the last. So is each level after it, until one is at no obstacle.
- No level is within 40 mm of twice the distance of an echo that's at least `bounce_loss_db` louder. That leaves out anything in the dead zone, or within 100 mm of the gauge.
- A level that's over 80 mm from the last is `poor` if its echo is more than `stray_loss_db` fainter than the water's remembered strength. That strength follows water that fades by degrees.
- The map starts with each obstacle that's passed to `Gauge.new`. It gains an echo that's in one cell, well above the level, in three shots in a row that it learns from.

**Requests.**
- A request can't panic, uses no hardware, and leaves the last level, its time and the correction as they were. One that's refused changes nothing.
- It's refused before the first shot, and after one that had a fault or waited for a correction. Until the first level, it's refused for nothing else.
- One that's granted adds each echo within the distance, unless the map already has its cell or an obstacle there that's at most 3 dB fainter. Known obstacles stay as they were, and so does every cell beyond the distance.

**The target.**
- A level in the window is `poor`, and within 150 mm of the last one. With a target set, a `good` level has a correction that's at most 30 minutes old. With none, there's never a correction.
- A correction puts the window's only echo at the surveyed distance, and that echo is about as short as one reflector's. It isn't proved to be the plate's alone, or to make the level more accurate.
- The correction never changes on a fault, or while the last level is less than 500 mm below the target. After the first, a change of over 0.3% needs the configured number of shots in a row, each within 0.3% of the one before, and only the last can give a level.
- The plate is known again just when the target is heard sounding as it did at the last trusted level that heard it. If only that plate and its double bounce are in front of the level, neither is taken for water that has lost the level, and only a fall of over 80 mm starts a wait.

## What's only tested
These are only tested, against the simulator at its usual noise, and only hold within the limits above. tests/limits.tests shows some of those limits.

- Finding the echoes and their distances is compared with a plain version. In open water, a level is within 3 mm of the truth from 1.25 to 59.95 m and from -60 to 85 °C, given a true thermometer.
- With a target heard, no bounce on the plate or the water, and the thermometer up to 8 degrees out, a level is within 3 mm plus the water's distance divided by the target's. The reported error is within 0.3 degrees.
- On water that moves by up to 15 mm a shot past a ladder, in waves and rain, `good` levels are within 20 mm and `fair` ones within 50 mm. In foam, either is within 70 mm, plus what the water has moved unheard.
- The map covers the whole of a wall, and follows a thermometer that drifts by up to 6 degrees, so that learned steel isn't trusted. Which shots it learns from, the strengths that it keeps and its forgetting are tested too.
- The water is found again under a beam that's up to 15 times as loud. A beam that's `poor` from the first start stays so when the water goes silent.
- Strays that are near, come and go, or move with the water don't get the water learned, even in foam or past a ladder. In open water they're `poor` while the water is heard, and it's found again after them. A faint one stays `poor` through foam that came at once.
- Thirty calm levels end a wait, and do nothing for a stray. Waves within the ripple that stay clear of the rungs neither make a level `poor` nor stop a ladder being learned.
- No request learns water that has jumped and sounds as it did, or that a stray has displaced. When a request is granted, its answer and how long its obstacles last are tested too.
- Water is followed past the plate and back. With nothing else at the site, open water is trusted and the target is heard whenever both echo, if the plate's loud bounces are in front of the water.
- Later and overlapping bounces are rejected, the gain settles, and the two programs above print what's shown.

## Speed
A 60 m profile takes 350 ms to arrive. By bench/main.stet, one server core needs about 2 µs for one of open water, and 35 µs for one with 190 echoes. The slowest case that was tried took 6 ms, with 495 obstacles and a thermometer that leapt by 65 degrees on every shot.
