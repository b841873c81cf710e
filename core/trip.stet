// What's known about one bus on one trip.

import ./forecast { Course }
import ./reports { Load }
import ./rules { Rules }
import ./units { Seconds, StopIndex, Time }

pub data Trip {
  is_last: Bool,
  // The first stop that the bus hasn't reported from or passed.
  next_stop: StopIndex,
  // The time of its latest arrival, or of its start.
  seen_at: Time,
  // The running time from there to next_stop. There's none until its first arrival.
  run: Seconds? = none,
  // The count that came with its latest arrival.
  load: Load? = none,
} where run is none or next_stop > 0

// Buses only go forward, so this also keeps a stop from being handled twice on one trip.
pub fn Trip.is_news(self, stop: Int, time: Time) -> Bool { stop >= @next_stop and time >= @seen_at }

// Returns where the bus is expected next. One that's overdue may arrive at any moment.
pub fn Trip.course(self, now: Time) -> Course {
  Course { stop: @next_stop, time: max(@due(), now) }
}

pub fn Trip.is_lost(self, now: Time, rules: Rules) -> Bool { now > @due() + rules.lost_after }

fn Trip.due(self) -> Int { @seen_at + (@run else 0) }
