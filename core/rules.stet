// The operator's policy.

import ./units { HoldStep, People, Percent, Seconds, Time }

// The limits and thresholds of one route. Times are in seconds.
pub data Rules {
  max_hold_per_stop: Seconds = 90,
  max_hold_per_trip: Seconds = 300,
  // A shorter hold isn't worth a call on the radio.
  min_hold: Seconds = 15,
  // How much a second's delay on board counts, against a second's wait at a stop.
  aboard_weight_percent: Percent = 50,
  // The passengers that a bus is taken to carry until it sends a count.
  assumed_aboard: People = 40,

  // A bus is close behind if it's expected within this time.
  close_behind: Seconds = 180,
  // An older count of its free places isn't trusted.
  max_count_age: Seconds = 180,
  // The places that it must have beyond the passengers, for others who board on the way.
  room_margin: People = 5,
  // The nuisance of changing buses, as so much more waiting for each passenger.
  transfer_penalty: Seconds = 180,
  // A turn has to gain more than this many rider-seconds, after its cost.
  min_turn_gain: u32 = 3600,

  // A spare is only sent into a gap that's at least this much of the planned headway.
  spare_gap_percent: Percent = 200,
  // It also has to save more than this many rider-seconds.
  min_spare_saving: u32 = 18_000,

  // The time that one passenger takes to board, in milliseconds.
  boarding_ms: u16 = 3000,
  // A driver who declines is asked for nothing else for this long.
  rest_after_decline: Seconds = 600,
  // A bus that's this overdue at its next stop is left out of the gaps until it reports again.
  // So is one whose latest report is dated more than this far in the future, and a stop's last
  // service that is. A report that's more than this late replaces its stop's later time.
  lost_after: Seconds = 600,
  // The driver's break between the final stop and a booked trip.
  min_layover: Seconds = 120,
  // Each hold is rounded to the nearest multiple of this. If that would pass a limit, make the bus
  // late for its booking or not be worth its delay, the multiple below is tried instead.
  hold_step: HoldStep = 1,
}

// Returns rules that suit a busy city line, for the caller to adjust.
export fn Rules.usual() -> Rules { Rules {} }

// Returns whether a time is too far ahead to be explained by reports that came out of order.
pub fn Rules.is_far_ahead(self, time: Time, now: Time) -> Bool { time > now + @lost_after }

// Returns which time stands as the latest, since reports may come out of order. A known one that's
// far ahead gives way, so that a garbled time doesn't last all day.
pub fn Rules.latest_of(self, known: Time?, reported: Time) -> Time {
  time = known else return reported
  if @is_far_ahead(time, reported) { reported } else { max(time, reported) }
}
