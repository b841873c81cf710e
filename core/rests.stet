// The drivers who have declined, and aren't to be asked for anything for a while.

import ./units { Seconds, Time }

// These are kept by bus and not by trip, so that a rest outlasts the trip that it began on.
pub type Rests { ends: Map<Int, Int> = Map() }

pub fn Rests.new() -> Rests { Rests {} }

// The first time at which this driver may be asked for something.
pub spec fn Rests.end(self, bus: Int) -> Int { @ends.get(bus) else 0 }

pub fn Rests.begin(edit self, bus: Int, now: Time, length: Seconds) { @extend(bus, now + length) }

// Reports may come out of order, and an earlier one mustn't cut a later one's rest short.
pub fn Rests.extend(edit self, bus: Int, end: Int) { @ends[bus] = max(@ends.get(bus) else 0, end) }

pub fn Rests.covers(self, bus: Int, now: Time) -> Bool { @ends.get(bus) is some(end) and now < end }
