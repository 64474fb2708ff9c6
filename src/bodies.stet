// The limits on a request's body, in bytes. turns.stet says when a body is read.

pub const max_usual = 65_536

// A draft can have 10,000 changes.
pub const max_draft = 2 << 20

// A whole company can be hired at once.
pub const max_hires = 32 << 20

// The most that's read while a write waits for its turn. It covers a draft, since any manager can
// send one, and a slow one mustn't hold a turn. It doesn't cover a list of hires, since the read
// comes before the route checks the caller's role, and any employee could then have the server hold
// 32 MiB for each request. So that list is read during its turn, and only from personnel staff.
pub const max_before_turn = max_draft
