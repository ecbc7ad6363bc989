// Ranges of numbers that several modules use.

pub type Positive = Int where it >= 1, "has to be at least 1"
