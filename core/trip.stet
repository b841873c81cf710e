// What's known about one bus on one trip.

import ./reports { Load }
import ./units { StopIndex, Time }

pub data Trip {
  is_last: Bool,
  // The first stop that the bus hasn't reported from or passed.
  next_stop: StopIndex,
  // The time of its latest arrival, or of its start.
  seen_at: Time,
  // The count that came with its latest arrival.
  load: Load? = none,
}

// Buses only go forward, so this also keeps a stop from being handled twice on one trip.
pub fn Trip.is_news(self, stop: Int, time: Time) -> Bool { stop >= @next_stop and time >= @seen_at }
