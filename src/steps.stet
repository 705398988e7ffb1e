// History, projections and rounds all share one grid of ten-minute steps, numbered from 1970.

pub const minutes = 10
pub const length = 1m * minutes
pub const per_hour = 60 / minutes
pub const per_day = 24 * per_hour

// The step that this moment falls in.
pub fn containing(at: Moment) -> Int { at.seconds().floor_div(minutes * 60) }

pub fn start(step: Int) -> Moment { Moment.epoch() + length * step }
