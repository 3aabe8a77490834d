// How many millimeters an answer may be from a real surface. The claims write these numbers out, so
// that a change here can't change a promise.

// This holds for every way to measure, even with one bad frequency or one leaf in the beam.
pub const max_error = 25

// This holds for a lone surface, if every frequency is right.
pub const max_error_if_all_right = 5
