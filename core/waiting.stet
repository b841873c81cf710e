// Works out the waiting that's saved by delaying a bus, in rider-seconds, if the gaps then stay as
// they are.
//
// Riders come to a stop at a steady rate, so those in a gap of g seconds wait rate × g² / 2 in all.
// A delay of x therefore saves rate × x × (behind − ahead − x) at each stop.

import ./forecast { Gap }
import ./units { Seconds, day, hour, max_demand, max_stops }

// Sums over a bus's remaining stops, of those that have a bus both before and after it.
pub type Outlook {
  // The riders per hour.
  demand: Int where 0 <= it <= max_stops * max_demand,
  // The demand times how much longer the gap behind is than the gap ahead.
  imbalance: Int where -max_stops * max_demand * day <= it <= max_stops * max_demand * day,
  // How late the bus can be before another catches it up. With none behind, it mustn't be delayed.
  slack: Seconds,
}

pub fn Outlook.new(gaps: [Gap]) -> Outlook {
  require gaps.size <= max_stops

  var demand = 0, imbalance = 0, slack = day
  for gap in gaps {
    slack = min(slack, gap.behind else 0)
    ahead = gap.ahead else continue
    behind = gap.behind else continue
    demand += gap.riders_per_hour
    imbalance += gap.riders_per_hour * (behind - ahead)
  }

  Outlook { demand, imbalance, slack }
}

// Returns the waiting that's saved if the bus runs this much later. It may be negative.
pub fn Outlook.saved_by_delay(self, seconds: Seconds) -> Int {
  seconds * (@imbalance - @demand * seconds) / hour
}

// Returns the delay that gains most, if each second of it costs `cost_percent` / 100 rider-seconds.
pub fn Outlook.best_delay(self, cost_percent: u32) -> Seconds {
  if @demand == 0 { return 0 }
  ((@imbalance - Int(cost_percent) * (hour / 100)) / (2 * @demand)).clamp(0, @slack)
}
