// The limits on a request's body, in bytes. turns.stet says when a body is read.

pub const max_usual = 65_536

// A draft can have 10,000 changes.
pub const max_draft = 2 << 20

// A whole company can be hired at once.
pub const max_hires = 32 << 20

// A body of up to this size is read before its write takes a turn, so that a slow one holds nobody
// up. That has to cover a draft, which any manager can send. It doesn't cover a large list of
// hires, since that read comes before the caller's role is checked, and any employee could then
// have the server hold 32 MiB for each request. So such a list is read during its turn, and only if
// it comes from personnel staff. The price is that their slow uploads can hold up other writes.
pub const max_before_turn = max_draft
