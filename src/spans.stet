// Stretches of whole seconds.

// The seconds from `start` up to, but not including, `end`, in Unix time.
pub data Span { start: Int, end: Int }
