// Plays the buses forward to the end of the route, to see what a turn or a spare would really save.
//
// A bus behind a long gap boards more people, and falls further behind. So taking away the bus that
// shares its load can cost more than today's gaps suggest, and only a projection shows that. Holds
// don't use one, since each would take the credit for a bunch that the later holds prevent too.

import ./forecast { Course }
import ./route { Route }
import ./units { Seconds, Time, hour }

pub data Projection {
  // The courses of the buses that the choice doesn't concern.
  others: List<Course>,
  // The last service of each stop but the final one, which is a guess where it isn't known. There's
  // none only where no bus is known to have gone by.
  estimated_services: List<Time?>,
  // The gap whose boarding the running times already allow for.
  headway: Seconds,
  boarding_ms: u16,
}

// Returns the rider-seconds that are saved if a bus takes the `proposed` course in place of its
// `current` one, which a spare doesn't have. It's none if the delays grow beyond counting.
pub fn Projection.saving(self, route: Route, current: Course?, proposed: Course) -> Int? {
  proved require every other in @others { other.stop < route.stops.size }
  require @estimated_services.size == route.final_stop()
  require if current is some(course) { course.stop < route.stops.size }

  var as_is = copy @others
  if current is some(course) { as_is.push(course) }

  // Both futures count the same riders: those who come before the hindmost bus is now due.
  offsets = route.offsets()
  starts = as_is.map(course => course.time - offsets[course.stop])
  period = Period { opens: F64(try starts.min()), closes: F64(try starts.max()) }
  (@waiting(route, as_is, period) - @waiting(route, @others + [proposed], period)).round().to_int()
}

// The times at which the riders who are counted come to a stop. It opens at the stop's estimated
// last service, or at `opens` if there's none.
data Period { opens: F64, closes: F64 }

// Returns the rider-seconds of waiting at all of the stops.
fn Projection.waiting(self, route: Route, courses: [Course], first_period: Period) -> F64 {
  require @estimated_services.size == route.final_stop()

  var waiting = 0.0, times = List<F64>(), period = first_period
  for at, stop in route.stops[..route.final_stop()] {
    for course in courses {
      if course.stop == at { times.push(F64(course.time)) }
    }

    times.sort_by(time => time)

    rate = F64(stop.plan.riders_per_hour) / F64(hour)
    boarding_per_second = rate * F64(@boarding_ms) / 1000.0
    var previous = @estimated_services[at].map(time => F64(time)) else period.opens
    for edit time in times {
      gap = max(time - previous, 0.0)
      waiting += rate * period.waiting_between(previous, previous + gap)
      previous += gap
      time += max(F64(stop.run) + boarding_per_second * (gap - F64(@headway)), 0.0)
    }

    // If every bus has run early, those who miss the last one wait for when it was due.
    waiting += rate * period.waiting_between(previous, period.closes)
    period = Period { opens: period.opens + F64(stop.run), closes: period.closes + F64(stop.run) }
  }

  waiting
}

// Returns the waiting between two buses, if one rider comes each second until the period closes.
fn Period.waiting_between(self, first_bus: F64, second_bus: F64) -> F64 {
  counted = max(min(second_bus, @closes) - first_bus, 0.0)
  counted * (second_bus - first_bus - counted / 2.0)
}
