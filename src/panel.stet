// All that the panel knows. There are no ports here, so the caller says what time it is.
import ./house { House }

pub type Panel { pub readonly house: House, pub readonly now: Moment }

pub fn Panel.new(take house: House, now: Moment) -> Panel { Panel { house, now } }

pub fn Panel.advance(edit self, now: Moment) { @now = now }
