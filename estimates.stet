// What the keeper expects of the buses: their gaps, their departures and what an order would save.

part of spacing

// Returns the waiting that's saved if one bus changes its course, and the others keep to theirs.
fn Keeper.projected_saving(self, bus: Int, current: Course?, proposed: Course, now: Time) -> Int? {
  require if current is some(course) { course.stop < @route.stops.size }

  services = estimated_services(@route, @trips, bus, now, @rules)

  // Until a start at stop 0 is heard, that stop's last service stands in for the latest.
  latest_start = @departures.latest else services[0]
  projection = Projection {
    others: @other_courses(bus, latest_start, now),
    estimated_services: services,
    headway: @departures.headway,
    boarding_ms: @rules.boarding_ms,
  }

  projection.saving(@route, current, proposed)
}

// Returns the gaps that a bus would have on this course.
fn Keeper.gaps(self, bus: Int, course: Course, now: Time) -> List<Gap> {
  require course.stop < @route.stops.size

  gaps_along(@route, course, @other_courses(bus, @departures.latest, now), now, @rules)
}

// Returns the courses of every bus but this one, including the next that will set out.
fn Keeper.other_courses(self, bus: Int, latest_start: Time?, now: Time) -> List<Course> {
  claim every course in result { course.stop < @route.stops.size }

  var courses = List<Course>()
  courses.reserve(@trips.size + 1)
  for other, trip in @trips {
    if other != bus and not trip.is_lost(now, @rules) { courses.push(trip.course(now)) }
  }

  if @next_departure(bus, latest_start, now) is some(time) {
    courses.push(Course { stop: 0, time })
  }

  courses
}

// Returns when the next bus besides this one is expected to leave stop 0. That goes by the bookings
// if it can, and otherwise by the headway from `latest_start`.
fn Keeper.next_departure(self, bus: Int, latest_start: Time?, now: Time) -> ExpectedTime? {
  claim if @departures.are_over {
    result is none
  } else if @earliest_booked_departure(bus, now) is some(time) {
    result == time
  } else {
    result == leaves_by_headway(latest_start, now, @departures.headway, @rules)
  }

  if @departures.are_over { return none }
  @earliest_booked_departure(bus, now)
    else departure_by_headway(try latest_start, @departures.headway, now, @rules)
}

// Returns the earliest departure that's expected of the other booked buses.
fn Keeper.earliest_booked_departure(self, bus: Int, now: Time) -> ExpectedTime? {
  claim every other, booked in @bookings {
    if other != bus and @leaves_at(other, booked, now) is some(time) {
      result is some(first) and first <= time
    }
  }

  claim if result is some(first) {
    any other, booked in @bookings { other != bus and @leaves_at(other, booked, now) == first }
  }

  if @bookings.is_empty() { return none }

  offsets = @route.offsets()
  var earliest: ExpectedTime? = none
  for other, booked in @bookings {
    if other == bus { continue }

    time = @booked_departure(other, booked, offsets, now) else continue
    earliest = min(earliest else time, time)
  }

  earliest
}

// Returns the time that a bus on this course has in hand, or none if it isn't booked.
fn Keeper.in_hand(self, bus: Int, course: Course) -> Int? {
  require course.stop < @route.stops.size

  time_in_hand(try @bookings.get(bus), course, @route, @rules)
}

// Returns when a booked bus is expected to leave. The caller passes the route's offsets, so that
// they're worked out once for any number of buses.
fn Keeper.booked_departure(
  self,
  bus: Int,
  booked: Time,
  offsets: [Offset],
  now: Time,
) -> ExpectedTime? {
  require offsets.size == @route.stops.size
  proved require every at in 0..offsets.size {
    offsets[at] == @route.stops[..at].sum(stop => stop.run)
  }

  claim result == @leaves_at(bus, booked, now)

  match @trips.get(bus) {
    some(trip) => departure_after_trip(booked, trip, offsets, now, @rules)
    none => departure_off_road(booked, @finished_at.get(bus), @departures.headway, now, @rules)
  }
}

// When a booked bus is expected to leave, as of `time`.
spec fn Keeper.leaves_at(self, bus: Int, booked: Int, time: Int) -> Int? {
  match @trips.get(bus) {
    some(trip) => leaves_after_trip(booked, trip, time, @route.stops, @rules)
    none => leaves_off_road(booked, @finished_at.get(bus), time, @departures.headway, @rules)
  }
}
