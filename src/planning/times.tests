// For tests that need times, but no clock.

pub fn minute(n: Int) -> Moment { Moment.epoch() + 1m * n }
