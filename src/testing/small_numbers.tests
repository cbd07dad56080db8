// With so few values, two drawn reports often share a build, a date or an error.
pub type Few = Int where 0 <= it <= 2

// This leaves room for more than one date on each side of a cut-off.
pub type Several = Int where 0 <= it <= 4
