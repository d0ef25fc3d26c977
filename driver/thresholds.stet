// The distances that several modules compare echoes by, from the shortest to the longest. One that
// a single module uses stays in that module.

// How far the echo of something fixed may be from where the shot before heard it, if it was heard
// apart from its neighbor both times.
pub const jitter_mm = 10

// The same, if it may have been mixed with its neighbor.
pub const same_place_mm = 25

// An echo counts as still while it stays within this distance.
pub const still_mm = 40

// Two echoes that are nearer than this run together. The map learns nothing this near to a level,
// so a smaller fall leaves the old surface safe.
pub const apart_mm = 80

// No obstacle seems to move this far, so an echo that has is the water's.
pub const telling_move_mm = 150

// How far the water can get while its echo is hidden in a louder, fixed one.
pub const hidden_mm = 150

// How far the old surface's echo is looked for, from one shot to the next.
pub const search_mm = 150
