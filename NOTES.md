# Notes

## Open questions
None.

## Rules that must always hold
README.md explains the words. Its section on limits gives the scenes in which these rules fall short.

1. The water's own echo is never learned as an obstacle while it's being tracked, even on request. That includes water that sounds as it did and keeps to the rate as a stray comes behind it, and water that a stray has taken the track from, while that stray stays put or moves with the water.
2. The level never moves faster than the configured rate, and the correction never changes by over 0.3% at once, unless several shots in a row confirm it.
3. When no echo qualifies or the gauge has a fault, I get the last level, marked stale, with its exact age. An old level never passes for a new one, and I never get a crash or a level from half a profile.
4. A double bounce, or an obstacle that sounds as the gauge learned it, is never given to me as the water. A learned obstacle doesn't become a trusted level because it's rough, because the thermometer drifts slowly by up to 6 degrees, or when the level lands on it from over 150 mm away.
5. The level is right to a few millimeters in open water, on a hot day or a cold one. From a shot that heard the target by itself and in little noise, with the thermometer up to 8 degrees out, it's right to 3 mm plus the water's distance divided by the target's. Water on the plate's double bounce isn't open water.
6. Waiting alone never makes a stray's level trusted. A level that has been `poor` from the first start, because the water may be behind it, doesn't become trusted just because that echo goes unheard.
7. Water that the gauge is following never sets the correction. The target is never a trusted level, while the thermometer puts it in its window.
8. A plate that comes back sounding as it did never costs me a trusted level, or the correction. Water that comes back in the window sounding like the plate is taken for it, in spite of rules 1 and 6.
9. An obstacle that a request has added to the map is known from the very next shot. A request fires no shot, and leaves the last level, its age and the correction as they were. One that's refused changes nothing.

## Other rules
### Shots
- A shot whose time is earlier than the last one's fails with `TimeWentBack`, and changes nothing. The same time is allowed.
- A clipped shot is fired again at once, 12 dB lower. If it clips at the lowest gain, the reading is stale.
- A temperature outside -60 to 85 °C, a transfer that takes over a second, and more than 500 echoes are faults. No earlier temperature is used in place of a missing one.
- A surge that's out of reach from one shot to the next is stale until it slows.

### Waits
- A wait starts when the level falls by over 80 mm in one shot, or leaves an echo in front that sounds as it did. Shots then forget nothing either. A step of over 150 mm, or over the ripple if that's more, starts its move again.
- A new echo that could be the water starts a wait of 300 mm, or starts it again. Besides those in README.md, that's a loud one that was within 150 mm in front of the level and has risen by over 20 mm while the level stayed put, and during a wait any unknown one that appears or moves in front.
- A wait also ends when the level has fallen by over 80 mm four times in a row with nothing moving in front of it, or is 150 mm above the old surface, or is back at an old surface that was never heard meanwhile.
- That fourth fall starts a new wait if it leaves a new echo in front that sounds like the last level and is within its reach. Levels are only `poor` for that if they've become at least 2 dB fainter than both.
- After a fall that a wave could make, a rung that was heard beside the old surface isn't taken for that surface.
- Calm water ends a wait, and the doubts under "Grades" but a landing, after 30 levels in a row that are each within 80 mm and 3 dB of the last trusted level before the stray or the waves came, with the stray unheard. Any other reading starts the count again. Grading and learning then go on as they would have from that level.
- Levels don't count as calm while they may be the stray's, which is from a fall of over 80 mm until the level goes back up in one step. A level that was trusted in foam stops being the one to come back to once the water has been heard in front of it.

### Grades
- A level is `poor` while an echo that could be the water lies within 200 mm behind it, or a farther one waits to be confirmed, and then until it has moved 10 mm. The old surface is still reported during that confirmation, if it's heard.
- A level that has slipped onto an unlearned echo, which the level before had in front of it, is `poor` until it has moved 150 mm. So is one that has had a stray within 200 mm behind it.
- When the level's echo becomes much louder in one shot (over 9 dB by default), it may be a beam until it has moved 150 mm. Meanwhile an echo behind it that's within 3 dB of the water's old strength is the water and not a stray, and the level is `poor` if it's blurred or a stray has been heard behind it.
- An echo that's more than `stray_loss_db` fainter than the water's remembered strength is `poor` once it has moved over 80 mm in a shot or come after a gap, for as long as it's that faint.
- Calm doesn't end the doubt about a level that has landed on a known obstacle. Obstacles that touch in the map count as one for that.

### The map
- An obstacle is forgotten after up to 250 shots in which it's above the water and silent. One that's under the water is remembered.
- An echo that's over 40 mm longer than one reflector's is rough. It's learned along its whole length, on request too, and is listed as a row of obstacles. No piece of it counts as a new echo.
- An echo that's over 3 dB louder than the obstacle at its distance may be the water. One that's over 3 dB quieter only may within 150 mm of the last level, when nothing else is in reach.
- On each shot that doesn't hear the target, even in foam, the map is stretched to fit the echoes of the obstacles above the last level. That's by at most 0.1% more than the thermometer's change accounts for, or 1.1% on the first shot. A shot that hears the target undoes it. The stretch doesn't change the level, and the listed distances keep to the thermometer's error when the first of them was learned.

### The target
- To hear the target, a shot needs an echo that isn't a bounce at least 500 mm behind it, and any last level has to be that far below it. Those are corrected distances. It isn't heard while levels are `poor` for an old surface or a new echo that has been less than 500 mm below the target, and sounded like the echo in the window.
- The level, the map, the rate, the safety distance and the range go by the correction, from the shot that measured it. The dead zone goes by the thermometer.
- The first correction is taken at once, and so is one within 0.3% of the one in use. Any shot that doesn't confirm a larger change starts its count again. Levels are at best `fair` before the first correction.
- A plate is known again however long it was hidden, but not after a restart. Neither it nor its bounces then count as a new echo or an old surface. Nor does an echo that was heard while the plate was away, and has only grown by what its bounce could add. A wait that has already begun goes on.
- A level just outside the window is `poor` too, if its echo has run together with another and is long enough to reach the window.
- When a correction follows levels or a request from shots that didn't hear the target, an echo that the map knows by the old correction gives no level either, and an unlearned one that was in front of the last level gives a `poor` one. That lasts until the next level. The correction only undoes the map's stretch, and if it lowers the level by over 80 mm, that's a fall like any other.

### Requests
- A request learns an obstacle's bounces too, if they're within its distance. Each obstacle that it adds has the strength that it had in that shot, and counts as having been there for long. The answer lists them nearest first, as `fixed_echoes()` would, and at corrected distances if the shot heard the target.
- Once there has been a level, a request is refused if it would learn an echo at or behind that level, or too near above it to tell apart, which is up to about 150 mm. That includes a beam or a rung that has become the level.
- During a wait, it's also refused for an echo that sounds like the old surface or is within that surface's reach. Unless that surface is still heard behind it, the same goes for a loud echo, and for one that's in README.md's table of new echoes.
- After a shot that gave no level, it's also refused for an echo that has come since the last level, if that's in the same table, or is loud and that level may have been a faint stray's. Unless the last level is still heard behind it, the same goes for one that sounds like that level or is within its reach, and during a wait for any at all.
- A request ends no wait, so levels that were `poor` for one stay so. But what it learns, and that obstacle's bounces, don't count as having appeared since the last level.
