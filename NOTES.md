# Notes

## Open questions
- The brief names no device. It corrects for air temperature, so this takes the gauge to be ultrasonic, and makes up a plausible one. Does a real gauge have to fit it?

## Rules that must always hold
1. The water's own echo is never learned as a fixed obstacle while it's being tracked.
2. The level never moves faster than the configured rate, unless several shots in a row confirm it.
3. When no echo qualifies, I get the last level, marked stale, with its exact age. An old level never passes for a new one.
4. A ladder or a wall that the gauge has learned, or a double bounce, is never given to me as the water.
5. The level is right to a few millimeters in clear water, on a hot day or a cold one.
6. A faulty gauge gives me a stale reading, and never a crash or a level from half a profile.
