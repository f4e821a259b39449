// No hand is quite still. A pointer that has moved no more than this many pixels is in the same
// spot.
pub const mouse = 8.0
pub const finger = 24.0
