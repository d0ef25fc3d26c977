# Reviews

## 2027-01-07, at ca3734d
I called the library against its simulator. I tried 14,000 random scenes of ladders and beams, mixed with foam, rain, surges, restarts, requests, a target and hourly shots. By hand I tried a drifting thermometer, obstacles around the target, surveyed obstacles, the dead zone, 480 obstacles at 60 m, and README.md's two programs from another project. Nothing panicked or was slow, and no random scene got the water learned. Those scenes had no strays.

Unless it says otherwise, a case has the defaults, the gauge at 185,000, an empty map, no target, still water at 155,000 and one shot a minute. Foam is a `water_height` of 0.

### Bugs
1. **A learned obstacle becomes a `good` level, 15 m too high, when the sun warms the thermometer during foam.**
   - Input: a bracket of height 100 is at 170,000. Take 300 shots, after which the map lists it. Foam comes, and `thermometer_error` grows by 0.025 a shot for 120 shots, to the 3 degrees of README.md's example.
   - Right: stale at 155,000, by SPEC.md and rules 3 and 4, or at worst `poor`. README.md says only that such an error moves the level by 0.17% a degree, and that an obstacle which was heard apart from the water is `poor`.
   - Got: stale for 63 shots, then at 1.6 degrees a fresh 169,959 `fair`, and then 56 `good` levels of the bracket. Once the foam had cleared, the real water was still `poor` a day later.
   - A lone bracket was trusted at each of 30 levels from 158,371 to 170,000. A ladder's rungs also became the level, but as `poor`. A target prevents it while it's heard. With the plate hidden, the bracket was `fair`.
2. **A beam that was taken on a first start goes from `poor` to `good`, 23 m too high, as soon as the water can't be heard.**
   - Input: a beam of height 2,000 is at 178,000, as in README.md's example, with no request. Take 20 shots, and then 60 in foam.
   - Right: `poor` throughout. README.md says that such a beam is "graded `poor`, however far the water then falls", and that an unlearned obstacle is `poor` in foam or a bounce if it "had been heard apart from the water", as it was here in 20 shots.
   - Got: 178,000 `poor` until the foam, and then `good` on all 60.
   - It needs no foam. With the water rising from 170,500 by 5 mm a shot, the beam is trusted while the water is from 170,945 to 171,055, on the beam's bounce.
   - It needs no first start. Take 20 shots of water at 170,100, over a bracket of height 100 at 170,000. The water falls by 15 mm a shot for 120 shots in foam, is heard for one shot at 168,300, and goes silent again. The bracket is `poor` for that one shot, and then `good` again.
3. **A bracket at about half the target's distance spoils the correction, and the levels are `good`.**
   - Input: the target is set at 4,000, with a plate of height 100 at 181,000. A bracket of height 100 is at 183,010. The thermometer is true. This follows all of README.md's advice on siting. Take 20 shots, and then 100.
   - Right: a shot that heard the target is within 3 + 30,000 / 4,000 = 10.5 mm, by rule 5. Otherwise it shouldn't count as having heard it.
   - Got: 64 shots heard the target, and each gave a `good` level that was 32 to 37 mm too low. The thermometer was reported as 0.7 degrees low. With the bracket at 182,990, 89 were 30 to 35 mm too high.
   - With it from 15 to 40 mm either side of 183,000, the target is never heard. Levels are then `fair`, and with the thermometer 3 degrees high they're 152 mm out.
4. **With a surveyed obstacle in the map, a sudden fall leaves still water `poor` indefinitely.**
   - Input: a bracket of height 100 is at 178,000, and `Gauge.new` is given `FixedEcho { distance_mm: 7000 }`. Take 300 shots. The water falls by 300 mm, and rests.
   - Right: trusted from the third shot, since "a fall is trusted while the old surface goes unheard", and the only thing in front of the water is an obstacle that the gauge was told of. It's `fair` and then `good` if that bracket was learned instead.
   - Got: 154,701 `poor` on every shot from the third, for all of the 24 hours that I ran. A learned bracket does the same if the fall comes in rain (`clarity` 0.5), and the water stays `poor` after the rain has stopped.
5. **A rung just under a beam is now and then a `fair` level in foam, though both have always been there.** This is rare.
   - Input: the simulator's seed is 3, and the water is at 170,000. A beam of height 400 is at 170,500, and a rung of height 60 at 170,448. Take 300 shots, and then 120 in foam.
   - Right: stale at 170,000, by rule 4, or at worst `poor`.
   - Got: the 59th shot in foam is a fresh 170,439 `fair`. The rest are stale at that wrong level, and the real water is `poor` for the 100 shots that I took after the foam. It happened with 2 seeds of 10 at this spacing of 52 mm, and with none at 48 or 56. Several of the random scenes with a beam beside a rung look the same.

### For the owner to decide
README.md or NOTES.md names each of these limits. I tried them, and each could hurt a dispatcher.
- **Should a level that has never been seen to move be `good`?** A first start in foam under one bracket (height 100 at 176,000) gives it as `good`, 21 m too high. So does a bracket that falling water uncovers during foam.
- **A stray that's there from the first start** (height 100 at 153,000) is `good`, 2 m too low, and the real water is learned. After the stray had gone, readings were stale at its level for the day that I ran. The same stray is `good` if it comes later, in foam.
- **A request can answer "nothing new" and leave a new bracket unknown.** With an old bracket of height 60 at 180,500, the map has its faint bounce at 9,000. Add a bracket of height 100 at 176,000, take one shot and ask for 10,000. The answer is empty, and in foam the new bracket is the level, as `poor`. This is NOTES.md's third open question, but here there was never any steel at that distance.
- **A request can learn the water.** If it surges to 156,000 and its echo halves, a request for 29,500 is granted. Readings were then stale at 155,000 for the day that I ran.
- **An obstacle that's learned on request before the first correction is only known until the first level.** Take a target at 4,000, a beam of height 2,000 at 181,400, and the thermometer 8 degrees high. Take one shot in foam and ask for 5,000. After three clear shots the foam returns, and the beam is the level, as `poor`.
- **A plate that's knocked down by 40 mm** makes `good` levels 296 mm too high, after four stale shots.
