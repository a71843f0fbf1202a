// The distances that claims are stated with. They're apart from the code's, and none is worked out
// from those, so that neither can be changed alone.

// The 0.1 mm of error that README.md lets a plan have, in micrometers on each axis.
pub const plan_error = 100

// How far a point may be from a line that it counts as on, in micrometers on each axis.
pub const forgiven = 103

// How far an opening may be from a wall that it opens, in micrometers on each axis.
pub const opening_reach = 206

// The most that forgiven rounding moves a position. That adds up both axes, so it's twice as much.
pub const position_error = 206
