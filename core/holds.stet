// Decides how long a bus should wait at a stop.

import ./rules { Rules }
import ./units { Crowd, Seconds, day }
import ./waiting { Outlook }

// Returns the best hold, rounded to a whole number of steps, or none if that leaves none to give.
// `in_hand` is the most that the bus's booking allows, if it has one.
pub fn rounded_hold(
  outlook: Outlook,
  aboard: Crowd,
  already_held: Seconds,
  in_hand: Int?,
  rules: Rules,
) -> Seconds? {
  spec unrounded = best_hold(outlook, aboard, already_held, in_hand, rules)

  claim if result is some(seconds) {
    seconds % rules.hold_step == 0
      and may_hold(seconds, outlook, aboard, already_held, in_hand, rules)
  }

  claim if unrounded is none or rules.hold_step == 1 { result == unrounded }

  // It's the nearest multiple if that may be given. Failing that, it's the one below or none.
  claim if unrounded is some(exact) {
    down = exact - exact % rules.hold_step
    closest = if 2 * (exact - down) < rules.hold_step { down } else { down + rules.hold_step }
    if may_hold(closest, outlook, aboard, already_held, in_hand, rules) {
      result == closest
    } else if may_hold(down, outlook, aboard, already_held, in_hand, rules) {
      result == down
    } else {
      result is none
    }
  }

  best = try best_hold(outlook, aboard, already_held, in_hand, rules)
  step = rules.hold_step
  nearest = (best + step / 2) / step * step
  prove (best + step / 2) / step == best / step + if 2 * (best % step) < step { 0 } else { 1 }
  if nearest <= longest_hold(already_held, in_hand, rules)
      and is_worth_giving(nearest, outlook, aboard, rules) {
    return nearest
  }

  // Rounding up mustn't pass a limit, make the bus late, or cost more than it saves.
  below = best - best % step
  if is_worth_giving(below, outlook, aboard, rules) { below } else { none }
}

// Returns the hold that gains most within the limits, or none if no hold is worth its delay.
fn best_hold(
  outlook: Outlook,
  aboard: Crowd,
  already_held: Seconds,
  in_hand: Int?,
  rules: Rules,
) -> Seconds? {
  claim if result is some(seconds) {
    0 < seconds <= rules.max_hold_per_stop and already_held + seconds <= rules.max_hold_per_trip
  }

  claim if result is some(seconds) and in_hand is some(most) { seconds <= most }
  claim if result is some(seconds) {
    outlook.saved_by_delay(seconds) * 100 > aboard * seconds * rules.aboard_weight_percent
  }

  cost_percent = aboard * rules.aboard_weight_percent
  allowed = longest_hold(already_held, in_hand, rules)
  seconds = min(outlook.best_delay(u32(cost_percent)), allowed)
  if not is_worth_giving(seconds, outlook, aboard, rules) { return none }
  seconds
}

// Returns the most that the limits and the booking allow, which may be negative.
fn longest_hold(already_held: Seconds, in_hand: Int?, rules: Rules) -> Int {
  allowed = min(rules.max_hold_per_stop, rules.max_hold_per_trip - already_held)
  if in_hand is some(most) { min(allowed, most) } else { allowed }
}

fn is_worth_giving(seconds: Int, outlook: Outlook, aboard: Crowd, rules: Rules) -> Bool {
  require seconds <= day

  // The saving is rounded down, which can leave nothing of a very small gain.
  seconds >= max(rules.min_hold, 1)
    and outlook.saved_by_delay(seconds) * 100 > seconds * aboard * rules.aboard_weight_percent
}

// Whether a hold of this length keeps the rules in NOTES.md. It's a term of the claims above, so it
// mustn't call the two helpers that it judges.
spec fn may_hold(
  seconds: Int,
  outlook: Outlook,
  aboard: Int,
  already_held: Int,
  in_hand: Int?,
  rules: Rules,
) -> Bool {
  seconds > 0
    and rules.min_hold <= seconds <= rules.max_hold_per_stop
    and already_held + seconds <= rules.max_hold_per_trip
    and (if in_hand is some(most) { seconds <= most })
    and outlook.saved_by_delay(seconds) * 100 > aboard * seconds * rules.aboard_weight_percent
}
