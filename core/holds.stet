// Decides how long a bus should wait at a stop.

import ./rules { Rules }
import ./units { Crowd, Seconds, day }
import ./waiting { Outlook }

// Returns the best hold, rounded to a whole number of steps, or none if that leaves none to give.
// `in_hand` is the most that the bus's booking allows, if it has one.
pub fn rounded_hold(
  outlook: Outlook,
  aboard: Crowd,
  already_held: Seconds,
  in_hand: Int?,
  rules: Rules,
) -> Seconds? {
  best = try best_hold(outlook, aboard, already_held, in_hand, rules)
  step = rules.hold_step
  nearest = (best + step / 2) / step * step
  if nearest <= longest_hold(already_held, in_hand, rules)
      and is_worth_giving(nearest, outlook, aboard, rules) {
    return nearest
  }

  // Rounding up mustn't pass a limit, make the bus late, or cost more than it saves.
  below = best / step * step
  if is_worth_giving(below, outlook, aboard, rules) { below } else { none }
}

// Returns the hold that gains most within the limits, or none if no hold is worth its delay.
fn best_hold(
  outlook: Outlook,
  aboard: Crowd,
  already_held: Seconds,
  in_hand: Int?,
  rules: Rules,
) -> Seconds? {
  claim if result is some(seconds) {
    0 < seconds <= rules.max_hold_per_stop and already_held + seconds <= rules.max_hold_per_trip
  }

  claim if result is some(seconds) and in_hand is some(most) { seconds <= most }
  claim if result is some(seconds) {
    outlook.saved_by_delay(seconds) * 100 > aboard * seconds * rules.aboard_weight_percent
  }

  cost_percent = aboard * rules.aboard_weight_percent
  allowed = longest_hold(already_held, in_hand, rules)
  seconds = min(outlook.best_delay(u32(cost_percent)), allowed)
  if not is_worth_giving(seconds, outlook, aboard, rules) { return none }
  seconds
}

// Returns the most that the limits and the booking allow, which may be negative.
fn longest_hold(already_held: Seconds, in_hand: Int?, rules: Rules) -> Int {
  allowed = min(rules.max_hold_per_stop, rules.max_hold_per_trip - already_held)
  if in_hand is some(most) { min(allowed, most) } else { allowed }
}

fn is_worth_giving(seconds: Int, outlook: Outlook, aboard: Crowd, rules: Rules) -> Bool {
  require seconds <= day

  // The saving is rounded down, which can leave nothing of a very small gain.
  seconds >= max(rules.min_hold, 1)
    and outlook.saved_by_delay(seconds) * 100 > seconds * aboard * rules.aboard_weight_percent
}
