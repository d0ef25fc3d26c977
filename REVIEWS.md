# Reviews

## 2027-01-07, at ca3734d
I called the library against its simulator. I tried 14,000 random scenes of ladders and beams, mixed with foam, rain, surges, restarts, requests, a target and hourly shots. By hand I tried a drifting thermometer, obstacles around the target, surveyed obstacles, the dead zone, 480 obstacles at 60 m, and README.md's two programs from another project. Nothing panicked or was slow, and no random scene got the water learned. Those scenes had no strays.

Unless it says otherwise, a case has the defaults, the gauge at 185,000, an empty map, no target, still water at 155,000 and one shot a minute. Foam is a `water_height` of 0.

### Bugs
1. **A learned obstacle becomes a `good` level, 15 m too high, when the sun warms the thermometer during foam.**
   - Input: a bracket of height 100 is at 170,000. Take 300 shots, after which the map lists it. Foam comes, and `thermometer_error` grows by 0.025 a shot for 120 shots, to the 3 degrees of README.md's example.
   - Right: stale at 155,000, by SPEC.md and rules 3 and 4, or at worst `poor`. README.md says only that such an error moves the level by 0.17% a degree, and that an obstacle which was heard apart from the water is `poor`.
   - Got: stale for 63 shots, then at 1.6 degrees a fresh 169,959 `fair`, and then 56 `good` levels of the bracket. Once the foam had cleared, the real water was still `poor` a day later.
   - A lone bracket was trusted at each of 30 levels from 158,371 to 170,000. A ladder's rungs also became the level, but as `poor`. A target prevents it while it's heard. With the plate hidden, the bracket was `fair`.
2. **A beam that was taken on a first start goes from `poor` to `good`, 23 m too high, as soon as the water can't be heard.**
   - Input: a beam of height 2,000 is at 178,000, as in README.md's example, with no request. Take 20 shots, and then 60 in foam.
   - Right: `poor` throughout. README.md says that such a beam is "graded `poor`, however far the water then falls", and that an unlearned obstacle is `poor` in foam or a bounce if it "had been heard apart from the water", as it was here in 20 shots.
   - Got: 178,000 `poor` until the foam, and then `good` on all 60.
   - It needs no foam. With the water rising from 170,500 by 5 mm a shot, the beam is trusted while the water is from 170,945 to 171,055, on the beam's bounce.
   - It needs no first start. Take 20 shots of water at 170,100, over a bracket of height 100 at 170,000. The water falls by 15 mm a shot for 120 shots in foam, is heard for one shot at 168,300, and goes silent again. The bracket is `poor` for that one shot, and then `good` again.
3. **A bracket at about half the target's distance spoils the correction, and the levels are `good`.**
   - Input: the target is set at 4,000, with a plate of height 100 at 181,000. A bracket of height 100 is at 183,010. The thermometer is true. This follows all of README.md's advice on siting. Take 20 shots, and then 100.
   - Right: a shot that heard the target is within 3 + 30,000 / 4,000 = 10.5 mm, by rule 5. Otherwise it shouldn't count as having heard it.
   - Got: 64 shots heard the target, and each gave a `good` level that was 32 to 37 mm too low. The thermometer was reported as 0.7 degrees low. With the bracket at 182,990, 89 were 30 to 35 mm too high.
   - With it from 15 to 40 mm either side of 183,000, the target is never heard. Levels are then `fair`, and with the thermometer 3 degrees high they're 152 mm out.
4. **With a surveyed obstacle in the map, a sudden fall leaves still water `poor` indefinitely.**
   - Input: a bracket of height 100 is at 178,000, and `Gauge.new` is given `FixedEcho { distance_mm: 7000 }`. Take 300 shots. The water falls by 300 mm, and rests.
   - Right: trusted from the third shot, since "a fall is trusted while the old surface goes unheard", and the only thing in front of the water is an obstacle that the gauge was told of. It's `fair` and then `good` if that bracket was learned instead.
   - Got: 154,701 `poor` on every shot from the third, for all of the 24 hours that I ran. A learned bracket does the same if the fall comes in rain (`clarity` 0.5), and the water stays `poor` after the rain has stopped.
5. **A rung just under a beam is now and then a `fair` level in foam, though both have always been there.** This is rare.
   - Input: the simulator's seed is 3, and the water is at 170,000. A beam of height 400 is at 170,500, and a rung of height 60 at 170,448. Take 300 shots, and then 120 in foam.
   - Right: stale at 170,000, by rule 4, or at worst `poor`.
   - Got: the 59th shot in foam is a fresh 170,439 `fair`. The rest are stale at that wrong level, and the real water is `poor` for the 100 shots that I took after the foam. It happened with 2 seeds of 10 at this spacing of 52 mm, and with none at 48 or 56. Several of the random scenes with a beam beside a rung look the same.

### For the owner to decide
README.md or NOTES.md names each of these limits. I tried them, and each could hurt a dispatcher.
- **Should a level that has never been seen to move be `good`?** A first start in foam under one bracket (height 100 at 176,000) gives it as `good`, 21 m too high. So does a bracket that falling water uncovers during foam.
- **A stray that's there from the first start** (height 100 at 153,000) is `good`, 2 m too low, and the real water is learned. After the stray had gone, readings were stale at its level for the day that I ran. The same stray is `good` if it comes later, in foam.
- **A request can answer "nothing new" and leave a new bracket unknown.** With an old bracket of height 60 at 180,500, the map has its faint bounce at 9,000. Add a bracket of height 100 at 176,000, take one shot and ask for 10,000. The answer is empty, and in foam the new bracket is the level, as `poor`. This is NOTES.md's third open question, but here there was never any steel at that distance.
- **A request can learn the water.** If it surges to 156,000 and its echo halves, a request for 29,500 is granted. Readings were then stale at 155,000 for the day that I ran.
- **An obstacle that's learned on request before the first correction is only known until the first level.** Take a target at 4,000, a beam of height 2,000 at 181,400, and the thermometer 8 degrees high. Take one shot in foam and ask for 5,000. After three clear shots the foam returns, and the beam is the level, as `poor`.
- **A plate that's knocked down by 40 mm** makes `good` levels 296 mm too high, after four stale shots.

## 2027-01-07, at 47fc2be
I looked where the review above didn't. I ran about 20,000 random scenes of strays, walls, birds, floating debris, waves, noise, foam that comes by degrees, faults and other settings, one or two at a time. By hand I tried a whole day of sun, a faint plate, bounces near `bounce_loss_db`, more flicker, and a request just after an obstacle has come. Nothing panicked or was slow. I used no `Transducer` but the simulator.

The cases have the same defaults as above. The simulator has no wall, so mine are rows of closely spaced obstacles.

### Bugs
1. **A stray that comes as the water rises gets the tracked water learned, and is `good` meanwhile.**
   - Input: take 20 shots. The water rises to 155,050, and in the same shot a stray of height 150 comes at 154,930. Both stay put for 10 shots, and then the stray goes.
   - Right: the water isn't learned, by SPEC.md and rule 1, and the stray is `poor` "once the water has been heard in front of it". README.md excuses a stray within 3 dB only for water that comes back from foam. This water was heard in every shot.
   - Got: 154,931 `good` on all 10, and the map lists the water, at 29,936. Readings were then stale at the stray's level for the day that I ran, and `unknown` after a restart with that map.
   - With a shot an hour it's a meter out. The water rises to 156,000 as the stray comes at 155,000 for six shots, and the rest is the same. Waves of 30 mm either way can also make such a stray `good`, or get the water learned.
2. **After foam that comes by degrees, a stray that's 20 dB fainter than the water is `good`, even once the water is back.**
   - Input: take 20 shots. `water_height` halves on each of 8 shots, and is then 0 for 60, while the water rises by 15 mm a shot to 155,900. A stray of height 20 comes at 155,650. After 10 shots the foam clears, with a height of 200 × 0.9^n for n from 60 down to 0. Take 60 more, and the stray goes.
   - Right: `poor`, and then the water's level, as when the same foam comes at once. README.md lets a faint stray keep a `poor` level after a fade, and pass at any grade only "if the gauge starts in foam".
   - Got: one `fair` and 130 `good` levels, 250 mm too low. The last 60 had the water in front at its full strength. The water was also learned, which README.md's table allows for a faint echo, so readings were stale at the stray's level for the day that I ran.
   - With still water and the stray at 153,000, it's `good` and 2 m too low for as long as the foam lasts.
3. **A rough wall is a level in foam, however long it has been there, and can be `fair` and 4.9 m too high.**
   - Input: the water is at 170,000. Six obstacles of height 60 are 30 mm apart, from 175,000 down. Take 300 shots, after which the map lists the wall, and then 120 in foam.
   - Right: stale at 170,000. SPEC.md says that the gauge learns walls, and rule 4 that one is never given as the water.
   - Got: 17 `fair` levels of the wall. After the foam, the real water was `poor` on 1,434 of 1,440 shots.
   - This is like bug 5 above, but it isn't rare. After 1,440 shots of learning and a request for 12,000, the wall was trusted with 7 seeds of 10. Of 60 walls of various lengths, spacings and heights, 30 became a level in foam, mostly as `poor`.
4. **A learned rung becomes a `fair` level on the evening of a sunny day, with no foam.** This is like bug 1 above, but the water is heard throughout.
   - Input: a rung of height 200 is at 155,300. Take 300 shots. `thermometer_error` grows evenly to 6 over 120 shots, stays for 360, and goes back to 0 over 120. Take 600 more.
   - Right: 155,000 once the thermometer is true again, as it is with a target. The water is 300 mm from the only obstacle, and README.md's stale band is some 100 mm.
   - Got: 155,301 `fair` on all 600.
   - README.md's 3 degrees are enough to lose the water. With the rung at 155,150, all 600 are stale. At 155,130, they're the rung's level, as `poor`.
5. **A floating log becomes a `fair` level when the water rises to where the log was.**
   - Input: take 20 shots. An obstacle of height 200 comes 300 mm above the water, and stays that far above it. Take 60 shots. The water rises by 5 mm a shot to 155,300, and rests.
   - Right: 155,300, or else stale or `poor`. The water is heard in every shot, and README.md says that an unlearned obstacle is `poor` if it "had been heard apart from the water".
   - Got: 155,601 `fair` for the day that I ran. A log that's 150, 200 or 500 mm high becomes the level too, after a rise of as much, but as `poor`.
6. **A loud wall hides the water over a band of nearly 4 m.**
   - Input: fifty obstacles of height 200 are 40 mm apart, from 175,000 down. Take 300 shots with the water at 160,000. It then goes to 163,000, which is 10 m under the wall.
   - Right: 163,000 from the third shot. README.md gives the band at twice an obstacle's distance as 100 to 200 mm.
   - Got: 1,158 of 1,440 readings are stale, and the rest `poor`. Of the 39 levels that I tried from 161,100 to 164,900, 36 were still stale at 160,000 after an hour. With the simulator's `bounce` at 0 the water is the only echo behind the wall, and all 1,440 are stale.
7. **A request doesn't make a new obstacle last, if it comes on that obstacle's third shot.**
   - Input: take 20 shots. A bracket of height 100 comes at 176,000. Take three shots, and ask for 10,000, which is granted with an empty answer. The bracket is silent for one shot, and is back for 10 in foam.
   - Right: stale at 155,000, as it is if I ask one shot sooner. The ticket says that each echo "counts as having been there for long". It also says that what the map knew stays as it was, but then no request can protect this bracket, and the answer doesn't say so.
   - Got: the map is empty after the one silent shot. From the third in foam the bracket is `fair` and then `good`, 21 m too high.
   - Rarely it needs no silence, which breaks rule 13. With seed 5 and a bracket of height 20 at 177,000, the bracket has left the map one shot after the request, and is a `poor` level in foam.
8. **In noise, a target makes trusted levels worse than rule 5 allows.**
   - Input: the target is set at 4,000, with a plate of height 100 at 181,000. Take 20 shots, and then 300 with `noise` at 15.
   - Right: within 10.5 mm, or else the shot shouldn't count as having heard the target. With no target, the same noise costs 2 mm.
   - Got: all 300 heard it, and 13 `good` and 41 `fair` levels were beyond that limit, the worst 31 mm out. With `noise` at 25, a `fair` one was 69 mm out.

### For the owner to decide
- **Should a bird in foam be trusted?** Take 20 shots, and 10 in foam. An obstacle of height 100 then sits at 180,000 for three. That confirms a rise of 25 m in 13 minutes, as `fair`, and it's `good` if the bird stays. Once it has gone, stale readings repeat 180,000 until the foam clears. README.md's list of when an unlearned obstacle passes for the water leaves this out.
- **Should any stray at all make still water `poor`?** One of height 5 at 153,000, which is 32 dB under the water, came after 20 shots. The right level was `poor` for the day that I ran.
- **Noise makes the map forget an obstacle that's still there,** even a surveyed one. A bracket of height 20 at 176,000 had left the map after 300 shots with `noise` at 8. When the noise stopped during foam, it was the level, as `poor`.
- **`bounce_loss_db` needs a margin for flicker, and README.md doesn't say so.** Take water at 170,000 with `flicker` at 0.15. A `bounce` of 0.45, which is 6.9 dB, leaves 1,058 of 1,440 readings `poor`. At 0.5, the double bounce is `good`, 15 m too low, and the water is learned.
