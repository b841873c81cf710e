// Turns a bus's gaps into the waiting that it saves, in rider-seconds.
//
// Riders come to a stop at a steady rate, so those in a gap of g seconds wait rate × g² / 2 in all.
// A bus that splits a gap into `ahead` and `behind` therefore saves rate × ahead × behind.

import ./forecast { Gap }
import ./units { Seconds, day, max_demand, max_stops }

const hour = 3600

// Sums over a bus's remaining stops, of those that have a bus both before and after it.
pub type Outlook {
  // The riders per hour.
  demand: Int where 0 <= it <= max_stops * max_demand,
  // The demand times how much longer the gap behind is than the gap ahead.
  imbalance: Int where -max_stops * max_demand * day <= it <= max_stops * max_demand * day,
  // The demand times the gap ahead times the gap behind.
  worth: Int where 0 <= it <= max_stops * max_demand * day * day,
  // How late the bus can be before another catches it up. With none behind, it mustn't be delayed.
  slack: Seconds,
}

pub fn Outlook.new(gaps: [Gap]) -> Outlook {
  require gaps.size <= max_stops

  var demand = 0, imbalance = 0, worth = 0, slack = day
  for at, gap in gaps {
    invariant 0 <= demand <= at * max_demand
    invariant -at * max_demand * day <= imbalance <= at * max_demand * day
    invariant 0 <= worth <= at * max_demand * day * day

    slack = min(slack, gap.behind else 0)
    ahead = gap.ahead else continue
    behind = gap.behind else continue
    demand += gap.riders_per_hour
    imbalance += gap.riders_per_hour * (behind - ahead)
    worth += gap.riders_per_hour * ahead * behind
  }

  Outlook { demand, imbalance, worth, slack }
}

// Returns the waiting that the bus saves by calling at these stops at all.
pub fn Outlook.saved_by_running(self) -> Int { @worth / hour }

// Returns the waiting that's saved if the bus runs this much later. It may be negative.
pub fn Outlook.saved_by_delay(self, seconds: Seconds) -> Int {
  seconds * (@imbalance - @demand * seconds) / hour
}

// Returns the delay that gains most, if each second of it costs `cost_percent` / 100 rider-seconds.
pub fn Outlook.best_delay(self, cost_percent: u32) -> Seconds {
  if @demand == 0 { return 0 }
  ((@imbalance - Int(cost_percent) * (hour / 100)) / (2 * @demand)).clamp(0, @slack)
}
