// Decides whether a gap calls for a spare bus.

import ./forecast { Course, Gap }
import ./rules { Rules }
import ./units { Seconds, StopIndex, Time, max_stops }
import ./waiting { Outlook }

// A spare bus that's waiting for an order.
pub data Standby { stop: StopIndex, seconds: Seconds }

// Returns its course if it were sent now.
pub fn Standby.course(self, now: Time) -> Course { Course { stop: @stop, time: now + @seconds } }

// Returns the waiting that a spare would save in these gaps, or none if it shouldn't be sent now.
pub fn spare_saving(gaps: [Gap], headway: Seconds, rules: Rules) -> Int? {
  require gaps.size <= max_stops

  // With no bus before it or none after, the spare would be outside the day's service.
  entry = try gaps.first()
  width = (try entry.ahead) + (try entry.behind)
  if width * 100 < headway * rules.spare_gap_percent { return none }

  // If it would do more good later, it stays free for a gap that needs it sooner.
  outlook = Outlook(gaps)
  if outlook.best_delay(0) > 0 { return none }

  saves = outlook.saved_by_running()
  if saves > rules.min_spare_saving { saves } else { none }
}
