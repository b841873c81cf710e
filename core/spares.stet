// Decides whether a gap calls for a spare bus.

import ./forecast { Course, Gap }
import ./rules { Rules }
import ./units { Seconds, StopIndex, Time, max_stops }
import ./waiting { Outlook }

// A spare bus that's waiting for an order.
pub data Standby { stop: StopIndex, seconds: Seconds }

// Returns its course if it were sent now.
pub fn Standby.course(self, now: Time) -> Course { Course { stop: @stop, time: now + @seconds } }

// Returns whether a spare with these gaps would be in a wide one, and has reached its middle.
pub fn is_time_for_spare(gaps: [Gap], headway: Seconds, rules: Rules) -> Bool {
  require gaps.size <= max_stops

  // With no bus before it or none after, the spare would be outside the day's service.
  ahead = gaps.first()?.ahead else return false
  behind = gaps.first()?.behind else return false
  if (ahead + behind) * 100 < headway * rules.spare_gap_percent { return false }

  // If it would do more good later, it stays free for a gap that needs it sooner.
  Outlook(gaps).best_delay(0) == 0
}
