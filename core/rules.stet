// The operator's policy.

import ./units { People, Percent, Seconds }

// The limits and thresholds of one route. Times are in seconds.
pub data Rules {
  max_hold_per_stop: Seconds = 90,
  max_hold_per_trip: Seconds = 300,
  // A shorter hold isn't worth a call on the radio.
  min_hold: Seconds = 15,
  // How much a second's delay on board counts, against a second's wait at a stop.
  aboard_weight_percent: Percent = 50,
  // The passengers that a bus is taken to carry until it sends a count.
  assumed_aboard: People = 40,
  // A bus that's this overdue at its next stop is left out of the gaps until it reports again.
  lost_after: Seconds = 600,
}

// Returns rules that suit a busy city line, for the caller to adjust.
export fn Rules.usual() -> Rules { Rules {} }
