# Notes

## Open questions
None.

## Rules that must always hold
README.md explains the words. Its section on limits gives the scenes in which these rules fall short.

1. The water's own echo is never learned as an obstacle while it's being tracked, even on request. That includes water that sounds as it did and keeps to the rate as a stray comes behind it, and water that a stray has taken the track from, while that stray stays put or moves with the water.
2. The level never moves faster than the configured rate, and the correction never changes by over 0.3% at once, unless several shots in a row confirm it.
3. When no echo qualifies or the gauge has a fault, I get the last level, marked stale, with its exact age. An old level never passes for a new one, and I never get a crash or a level from half a profile.
4. A double bounce, or an obstacle that sounds as the gauge learned it, is never given to me as the water. A learned obstacle doesn't become a trusted level because it's rough, because the thermometer drifts slowly by up to 6 degrees, or when the level lands on it from over 150 mm away.
5. The level is right to a few millimeters in open water, on a hot day or a cold one. From a shot that heard the target by itself and in little noise, with the thermometer up to 8 degrees out, it's right to 3 mm plus the water's distance divided by the target's. Water on the plate's double bounce isn't open water.
6. Waiting alone never makes a stray's level trusted. A level that has been `poor` from the first start, because the water may be behind it, doesn't become trusted just because that echo goes unheard.
7. Water that the gauge is following never sets the correction. The target is never a trusted level, while the thermometer puts it in its window.
8. A plate that comes back sounding as it did never costs me a trusted level, or the correction. Water that comes back in the window sounding like the plate is taken for it, in spite of rules 1 and 6.
9. An obstacle that a request has added to the map is known from the very next shot. A request fires no shot, and leaves the last level, its age and the correction as they were. One that's refused changes nothing.

## Other rules
- The device is the made-up ultrasonic one of transducer.stet. The default losses and the grades' thresholds have only met its simulator.
- A level is given before there's a map. On a first start in foam, it can be the lowest rung's until the water is heard.
- A jump's confirming shots have to agree with each other within the rate and one ripple, so a surge that outruns those is stale until it slows.
- Water that rests on a known obstacle that sounds like it is stale until it moves.
- When a farther echo takes the track from one that's still heard, the farther one is reported, as `poor`.
- A level that's probably not the water is fresh and `poor`, and not stale. It can be meters out.
- A fall is trusted while the old surface goes unheard, so a loud stray that comes in foam can be `good` until the foam clears.
- A shot whose time is earlier than the last one's fails with `TimeWentBack`, and changes nothing. The same time is allowed.
- The reach of the last level grows while it's stale, so after a long gap a distant echo needs no confirmation.
- While a farther echo waits to be confirmed, the old surface is still reported if it's heard, and graded `poor`.
- After the level falls by over 80 mm in one shot, or leaves an echo in front that sounds as it did, shots learn and forget nothing until it has moved 150 mm alone, in smaller steps than that. If an unknown echo appears or moves in front of it, that count starts again, and needs 300 mm. The wait also ends when the level has fallen by over 80 mm four times in a row with nothing moving in front of it, or is 150 mm above the old surface, or is back at an old surface that was never heard meanwhile. Levels are `poor` during it once something that could be the old surface has been heard. After a fall that a wave could make, a rung that was heard beside the old surface doesn't count.
- An echo that appears in front of the level, and could be either the returning water or a new obstacle, isn't learned and makes the level `poor`. It starts that wait, with 300 mm to go. README.md says which echoes those are. The gauge refuses a new echo only where it has seen such a reason to, and calm doesn't end that refusal.
- So does a new echo that's within 3 dB of the last level, and above it but within its reach. So does a loud one that was within 150 mm in front of the level, and has risen by over 20 mm while the level stayed put.
- A fourth fall in a row starts the wait again if it leaves a new echo in front that's within 3 dB and within reach of the last level. Levels are only `poor` for that if they've become at least 2 dB fainter than both.
- A level is `poor` while an echo that could be the water lies within 200 mm behind it, or a farther one waits to be confirmed, and then until it has moved 10 mm. One that has slipped onto an unlearned echo, which the level before had in front of it, is `poor` until it has moved 150 mm. So is one that has had a stray within 200 mm behind it, and a first level with any echo behind it that could be the water.
- When the level's echo becomes much louder in one shot (over 9 dB by default), it may be a beam until it has moved 150 mm. Meanwhile an echo behind it that's within 3 dB of the water's old strength is the water and not a stray, and the level is `poor` if it's blurred or a stray has been heard behind it.
- An echo that's more than `stray_loss_db` fainter than the water has been is `poor` once it has moved over 80 mm in a shot or come after a gap, for as long as it's that faint.
- Calm water ends these waits too, after 30 levels in a row that are each within 80 mm and 3 dB of the last `good` or `fair` level before the stray or the waves came, with the stray unheard. Any other reading starts the count again. Grading and learning then go on as they would have from that level.
- Levels don't count while they may be the stray's, which is from a fall of over 80 mm until the level goes back up in one step. A level that was trusted in foam stops being the one to come back to once the water has been heard in front of it.
- A level that lands on a known obstacle from over 150 mm away, or as the first level, is `poor` however loud it is, until it leaves that obstacle. Calm doesn't end that. Obstacles that touch in the map count as one. After a smaller step, an echo that's 9 dB louder than the obstacle can be `fair`.
- A clipped shot is fired again at once, 12 dB lower, so one call may fire five times. If it clips at the lowest gain, the reading is stale.
- A temperature outside -60 to 85 °C, a transfer that takes over a second, and more than 500 echoes are faults. No earlier temperature is used in place of a missing one.
- An obstacle is learned after three shots in a row, or at once on request, and forgotten after up to 250 shots in which it's above the water and silent. One that's under the water is remembered.
- An echo that's over 40 mm longer than one reflector's is rough. It's learned along its whole length, on request too, and no piece of it counts as a new echo.
- An echo that's over 3 dB louder than the obstacle at its distance may be the water. One that's over 3 dB quieter only may within 150 mm of the last level, when nothing else is in reach. Rain over foam can then pass a rung off as the water, graded `poor`.
- On each shot that doesn't hear the target, the map is stretched to fit the echoes of the obstacles above the last level. That's by at most 0.1% more than the thermometer's change accounts for, or 1.1% on the first shot, and by 2.1% in all. A shot that hears the target undoes it. The stretch changes neither the level nor the list of obstacles.
- A target is from 2,000 to 10,000 mm away, beyond the safety distance and short of the range. Its window is everything within 2% of that distance, by the thermometer alone.
- A shot hears the target if there's exactly one echo in the window, that echo hasn't run together with another, an echo that isn't a bounce lies at least 500 mm behind it, and any last level is at least 500 mm below the target. Those 500 mm are corrected distances. It isn't heard while levels are `poor` for an old surface or a new echo that has been less than 500 mm below the target, and was within 3 dB of the echo in the window.
- An echo that's heard as the target is the plate if it's within 3 dB, inclusive, of the target's in the last shot that heard it and gave a `good` or `fair` level, however long ago. Neither it nor its bounces then count as a new echo or an old surface. Nor does an echo that was heard while the plate was away, and has only grown by what its bounce could add. A wait that has already begun goes on. A restart forgets how the plate sounded.
- Only the plate's return is forgiven, and not its going away. An obstacle that its bounce lands on can count as a new echo or an old surface while the plate is hidden.
- The plate's bounce could be the water when it's behind the level. One that's within `stray_loss_db` of the water keeps still water `poor`.
- The correction puts the target's echo at its surveyed distance, from that shot on. The level, the map, the rate, the safety distance and the range go by it. The dead zone goes by the thermometer.
- The first correction is taken at once, and so is one within 0.3% of the one in use. Any other needs the configured number of shots in a row, each within 0.3% of the one before. Readings are stale until then, and any other shot starts the count again.
- With a target set, levels are at best `fair` before the first correction, and over 30 minutes after the shot that measured the one in use. A fault changes no correction, and a restart loses it.
- An echo in the window gives a level only within 150 mm of the last one, and that level is `poor`. A level just outside is `poor` too, if its echo has run together with another and is long enough to reach the window.
- When a correction follows levels or a request from shots that didn't hear the target, an echo that the map knows by the old correction gives no level either, and an unlearned one that was in front of the last level gives a `poor` one. That lasts until the next level. The correction only undoes the map's stretch, and if it lowers the level by over 80 mm, that's a fall like any other.
- A request learns the last shot's echoes at its distance or nearer, and that includes an obstacle's bounces. An echo is already known, and left alone, if the map has its 32 mm step, or it's at most 3 dB louder than an obstacle at its distance.
- A request is refused if it would learn an echo that could be the water. README.md says which those are, and a request can't overrule rule 1. Water that has both outrun the rate and changed by over 3 dB isn't being tracked, unless a wait is running. Before the first level nothing is being tracked, so a request that reaches the water learns it.
- A request ends no wait, so levels that were `poor` for one stay so. But what it learns, and that obstacle's bounces, don't count as having appeared since the last level.
