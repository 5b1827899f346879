// What a terminal sends for the keys that have no character of their own.
pub const left = "\x1b[D"
pub const right = "\x1b[C"
pub const up = "\x1b[A"
pub const down = "\x1b[B"
