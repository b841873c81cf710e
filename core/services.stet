// Estimates when each stop was last served, with a guess where it isn't known, as after a restart.
// Only the savings of turns and spares go by this, and never gaps or holds.

import ./route { Route }
import ./rules { Rules }
import ./trip { Trip }
import ./units { Time }

// Returns the last service of each stop but the final one. One that isn't known is taken to be a
// running time before the next stop's, so there's none only where no bus is known to have gone by.
// The bus that's `pulling_in` has yet to serve the stop that it has just reported from.
pub fn estimated_services(
  route: Route,
  trips: Map<Int, Trip>,
  pulling_in: Int,
  now: Time,
  rules: Rules,
) -> List<Time?> {
  proved require every _, trip in trips { trip.next_stop < route.stops.size }
  claim result.size == route.final_stop()

  // Each bus has come from the stop before its next one, unless it's a spare from off the route.
  var passed: List<Time?> = List.filled(route.final_stop(), none)
  for bus, trip in trips {
    at = if bus == pulling_in { trip.next_stop - 2 } else { trip.next_stop - 1 }
    if at < 0 or trip.stage is :sent(_) or trip.is_lost(now, rules) { continue }

    // Without a report from there, work back from when it's expected at its next stop.
    has_report = trip.stage is :running(_) and bus != pulling_in
    time = if has_report { trip.seen_at } else { max(trip.seen_at, now) - route.stops[at].run }
    passed[at] = max(passed[at] else 0, time)
  }

  // The final stop's own service is no guide, since a restart passes on old layovers in any order.
  var services: List<Time?> = List.filled(route.final_stop(), none), at_next_stop: Time? = none
  for at in reverse 0..route.final_stop() {
    stop = route.stops[at]
    guess: Time? = passed[at] else at_next_stop.map(time => max(time - stop.run, 0))
    services[at] = stop.known_service(now, rules) else guess
    at_next_stop = services[at]
  }

  services
}
