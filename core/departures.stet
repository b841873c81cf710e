// Works out when a bus is expected to leave stop 0, by its booking or else by the headway.
// Keeper.next_departure chooses among these.

import ./forecast { Course, ExpectedTime }
import ./route { Offset, Route }
import ./rules { Rules }
import ./trip { Trip }
import ./units { Seconds, Time }

// What's known of the day's departures. `latest` is the latest start at stop 0 that was heard.
pub data Departures { headway: Seconds, latest: Time? = none, are_over: Bool = false }

// A bus's next departure from stop 0.
pub data Departure {
  booked: Time,
  // There's none for a bus that's lost, or for a departure that's more than `lost_after` overdue.
  expected: ExpectedTime?,
}

// Returns when a booked bus on a trip is expected to leave again. `offsets` are the route's.
pub fn departure_after_trip(
  booked: Time,
  trip: Trip,
  offsets: [Offset],
  now: Time,
  rules: Rules,
) -> ExpectedTime? {
  require trip.course(now).stop < offsets.size

  if trip.is_lost(now, rules) { return none }
  course = trip.course(now)
  finishes_at = course.time + offsets[offsets.size - 1] - offsets[course.stop]
  max(booked, finishes_at + rules.min_layover)
}

// The same for a bus that's off the road. One that has never reached the final stop needs no break.
pub fn departure_off_road(
  booked: Time,
  finished_at: Time?,
  headway: Seconds,
  now: Time,
  rules: Rules,
) -> ExpectedTime? {
  due: Int = if finished_at is some(time) { max(booked, time + rules.min_layover) } else { booked }
  if now > due + rules.lost_after { return none }
  when_expected(due, headway, now)
}

// Returns when a bus that isn't booked is expected to leave, if the one before left at `latest`.
pub fn departure_by_headway(
  latest: Time,
  headway: Seconds,
  now: Time,
  rules: Rules,
) -> ExpectedTime {
  // A garbled time says nothing, but the next departure is at most a headway away.
  if rules.is_far_ahead(latest, now) { return now + headway }

  when_expected(latest + headway, headway, now)
}

// The later a departure is, the likelier that it has been dropped, and that the next is on time.
fn when_expected(due: ExpectedTime, headway: Seconds, now: Time) -> ExpectedTime {
  if now <= due { due } else { now + min(now - due, headway) }
}

// Returns how much later than `course` a bus could run, and still have its layover by the booked
// time. It's negative if the bus would be late as it is.
pub fn time_in_hand(booked: Time, course: Course, route: Route, rules: Rules) -> Int {
  require course.stop < route.stops.size

  booked - (course.time + route.running_time(course.stop, route.final_stop()) + rules.min_layover)
}
