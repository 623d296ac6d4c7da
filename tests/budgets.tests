// The bytes that a call may allocate for each item. Each is twice what one takes, which leaves room
// for a change of layout.
pub const pairing = 32
pub const round = 80
pub const turn = 32
pub const entry = 48
pub const participant = 48
