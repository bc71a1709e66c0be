// A stretch of the caller's axis.

pub data Span { low: F64, high: F64 }

// Returns whether x is strictly inside.
pub fn Span.surrounds(self, x: F64) -> Bool { @low < x < @high }
