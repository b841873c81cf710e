// Estimates the gaps that a bus will have at each of its remaining stops.

import ./route { Route }
import ./rules { Rules }
import ./units { RidersPerHour, Seconds, StopIndex, Time, day, end_of_time, max_stops }

// A Time, or a few orders, a whole trip and a layover past one.
pub type ExpectedTime = Int where 0 <= it <= end_of_time + (max_stops + 4) * day

// The next stop that a bus will call at, and when. From there it keeps to the running times.
pub data Course { stop: StopIndex, time: ExpectedTime }

// The spacing around a bus at one stop, in seconds.
pub data Gap {
  // The time since the bus before it. There's none for the day's first bus.
  ahead: Seconds?,
  // The time until the bus after it. There's none for the day's last bus.
  behind: Seconds?,
  riders_per_hour: RidersPerHour,
}

// Buses that are more than a day apart have nothing to do with each other.
const no_bus = day + 1

// Returns the gap at each stop where a bus on `course` will still pick people up.
pub fn gaps_along(
  route: Route,
  course: Course,
  others: [Course],
  now: Time,
  rules: Rules,
) -> List<Gap> {
  require course.stop < route.stops.size
  proved require every other in others { other.stop < route.stops.size }
  claim result.size == route.final_stop() - course.stop

  // Another bus keeps the same distance in time at every stop from its next one on, so it's enough
  // to note it there.
  offsets = route.offsets()
  own_start = course.time - offsets[course.stop]
  var ahead_from = List.filled(offsets.size, no_bus)
  var behind_from = List.filled(offsets.size, no_bus)
  for other in others {
    other_start = other.time - offsets[other.stop]
    is_ahead = other_start < own_start or (other_start == own_start and other.stop >= course.stop)
    edit nearest = if is_ahead { ahead_from[other.stop] } else { behind_from[other.stop] }
    nearest = min(nearest, (own_start - other_start).abs())
  }

  var gaps = List<Gap>(), ahead = no_bus, behind = no_bus
  for at in 0..route.final_stop() {
    invariant gaps.size == max(at - course.stop, 0)

    (ahead, behind) = (min(ahead, ahead_from[at]), min(behind, behind_from[at]))
    if at < course.stop { continue }

    // Reports from different buses may come out of order, so the stop may have been served "later".
    stop = route.stops[at]
    known = stop.known_service(now, rules)
    since_served = known.map(time => max(own_start + offsets[at] - time, 0)) else no_bus
    gaps.push(Gap {
      ahead: Seconds.of(min(ahead, since_served)),
      behind: Seconds.of(behind),
      riders_per_hour: stop.plan.riders_per_hour,
    })
  }

  gaps
}
