// Decides how long a bus should wait at a stop.

import ./rules { Rules }
import ./units { Crowd, Seconds }
import ./waiting { Outlook }

// Returns the hold that gains most within the limits, or none if no hold is worth its delay.
// `in_hand` is the most that the bus's booking allows, if it has one.
pub fn best_hold(
  outlook: Outlook,
  aboard: Crowd,
  already_held: Seconds,
  in_hand: Int?,
  rules: Rules,
) -> Seconds? {
  claim if result is some(seconds) {
    0 < seconds <= rules.max_hold_per_stop and already_held + seconds <= rules.max_hold_per_trip
  }

  claim if result is some(seconds) and in_hand is some(most) { seconds <= most }
  claim if result is some(seconds) {
    outlook.saved_by_delay(seconds) * 100 > aboard * seconds * rules.aboard_weight_percent
  }

  cost_percent = aboard * rules.aboard_weight_percent
  var allowed = min(rules.max_hold_per_stop, rules.max_hold_per_trip - already_held)
  if in_hand is some(most) { allowed = min(allowed, most) }
  seconds = min(outlook.best_delay(u32(cost_percent)), allowed)
  if seconds < max(rules.min_hold, 1) { return none }

  // The saving is rounded down, which can leave nothing of a very small gain.
  if outlook.saved_by_delay(seconds) * 100 <= seconds * cost_percent { return none }
  seconds
}
