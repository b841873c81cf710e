// What the keeper expects of the buses: their gaps, their departures and what an order would save.

part of spacing

// Returns the waiting that's saved if one bus changes its course, and the others keep to theirs.
fn Keeper.projected_saving(self, bus: Int, current: Course?, proposed: Course, now: Time) -> Int? {
  require if current is some(course) { course.stop < @route.stops.size }

  served_at = last_services(@route, @trips, bus, now, @rules)
  var others = @other_courses(bus, now)

  // Until a start at stop 0 is heard, that stop's last service stands in for the latest.
  if @departures.latest is none and @next_departure(bus, now) is none {
    guessed = Departures { ..@departures, latest: served_at[0] }
    if guessed.next(now, @rules) is some(course) { others.push(course) }
  }

  projection = Projection {
    others,
    served_at,
    headway: @departures.headway,
    boarding_ms: @rules.boarding_ms,
  }

  projection.saving(@route, current, proposed)
}

// Returns the gaps that a bus would have on this course.
fn Keeper.gaps(self, bus: Int, course: Course, now: Time) -> List<Gap> {
  require course.stop < @route.stops.size

  gaps_along(@route, course, @other_courses(bus, now), now, @rules)
}

// Returns the courses of every bus but this one, including the next that will set out.
fn Keeper.other_courses(self, bus: Int, now: Time) -> List<Course> {
  claim every course in result { course.stop < @route.stops.size }

  var courses = List<Course>()
  for other, trip in @trips {
    if other != bus and not trip.is_lost(now, @rules) { courses.push(trip.course(now)) }
  }

  if @next_departure(bus, now) is some(course) { courses.push(course) }
  courses
}

// Returns the earliest departure that's expected of the other booked buses, or else a guess.
fn Keeper.next_departure(self, bus: Int, now: Time) -> Course? {
  claim if result is some(course) { course.stop == 0 }
  claim if @departures.are_over { result is none }

  spec is_any_expected = any other, booked in @bookings {
    other != bus and @leaves_at(other, booked, now) is not none
  }

  claim if not is_any_expected { result == @departures.next(now, @rules) }
  claim if is_any_expected and not @departures.are_over {
    result is some(course)
      and (any other, booked in @bookings {
        other != bus and @leaves_at(other, booked, now) == course.time
      })
      and every other, booked in @bookings {
        if other != bus and @leaves_at(other, booked, now) is some(time) { course.time <= time }
      }
  }

  guess = @departures.next(now, @rules)
  if @departures.are_over or @bookings.is_empty() { return guess }

  offsets = @route.offsets()
  var earliest: ExpectedTime? = none
  for other, booked in @bookings {
    invariant every seen, its_booking in @bookings {
      if not _rest.has(seen)
          and seen != bus
          and @leaves_at(seen, its_booking, now) is some(leaves) {
        earliest is some(first) and first <= leaves
      }
    }

    if other == bus { continue }

    time = @expected_departure(other, booked, offsets, now) else continue
    earliest = min(earliest else time, time)
  }

  if earliest is some(time) { Course { stop: 0, time } } else { guess }
}

// Returns the time that a bus on this course has in hand, or none if it isn't booked.
fn Keeper.in_hand(self, bus: Int, course: Course) -> Int? {
  require course.stop < @route.stops.size

  time_in_hand(try @bookings.get(bus), course, @route, @rules)
}

// The caller passes the route's offsets, so that they're worked out once for any number of buses.
fn Keeper.expected_departure(
  self,
  bus: Int,
  booked: Time,
  offsets: [Offset],
  now: Time,
) -> ExpectedTime? {
  require offsets.size == @route.stops.size
  proved require every at in 0..offsets.size {
    offsets[at] == @route.stops[..at].sum(stop => stop.run)
  }

  claim result == @leaves_at(bus, booked, now)

  match @trips.get(bus) {
    some(trip) => departure_after_trip(booked, trip, offsets, now, @rules)
    none => departure_off_road(booked, @finished_at.get(bus), @departures, now, @rules)
  }
}

// When a booked bus is expected to leave, as of `time`.
spec fn Keeper.leaves_at(self, bus: Int, booked: Int, time: Int) -> Int? {
  match @trips.get(bus) {
    some(trip) => leaves_after_trip(booked, trip, time, @route.stops, @rules)
    none => leaves_off_road(booked, @finished_at.get(bus), time, @departures.headway, @rules)
  }
}
