// Keeps the buses of one route evenly spaced. The control room's daemon reports what the buses do,
// and radios the instructions that come back to the drivers.

// A panic would take the daemon down, and the radios with it.
must only panic explicitly

import ./core/forecast { Course, Departures, Gap, gaps_along }
import ./core/reports { Arrival, Problem, Start, checked_load, checked_time }
import ./core/route { BadRoute, Route, Stop }
import ./core/rules { Rules }
import ./core/trip { Trip }
import ./core/units { RidersPerHour, Seconds, StopIndex, Time }

// One route, for one day of service.
pub type Keeper {
  rules: Rules,
  route: Route,
  departures: Departures,
  trips: Map<Int, Trip> = Map(),
}
  claim every _, trip in @trips { trip.next_stop < @route.stops.size }

// `headway` is the planned time between departures from the first stop.
export fn Keeper.new(stops: [Stop], headway: Seconds, rules: Rules) -> Keeper fails BadRoute {
  Keeper { rules, route: Route.new(stops), departures: Departures { headway } }
}

// Changes the planned time between departures, as when the peak begins.
export fn Keeper.set_headway(edit self, seconds: Int) fails Problem {
  @departures.headway = Seconds.of(seconds) else fail :bad_headway
}

// Changes how many people come to a stop.
export fn Keeper.set_demand(edit self, stop: Int, riders_per_hour: Int) fails Problem {
  demand = RidersPerHour.of(riders_per_hour) else fail :bad_demand
  @route.set_demand(@checked_stop(stop), demand)
}

// Puts a bus on the route. Report its arrival at its first stop like any other.
export fn Keeper.start_trip(edit self, start: Start) fails Problem {
  claim if fails { identical(self, old self) }

  time = checked_time(start.time)
  stop = @checked_stop(start.stop)
  if @trips.has(start.bus) { fail :already_running }

  @trips[start.bus] = Trip { is_last: start.is_last, next_stop: stop, seen_at: time }
  if stop == 0 { @departures.latest = max(@departures.latest else 0, time) }
  if start.is_last { @departures.are_over = true }
}

// Records an arrival. One at the final stop ends the trip.
export fn Keeper.arrive(edit self, arrival: Arrival) fails Problem {
  claim if fails { identical(self, old self) }

  time = checked_time(arrival.time)
  stop = @checked_stop(arrival.stop)
  load = checked_load(arrival.count)
  before = @trips.get(arrival.bus) else fail :unknown_bus
  if not before.is_news(stop, time) { fail :stale_report }

  @route.serve(before.next_stop, stop, time)
  if before.run is not none and stop == before.next_stop {
    @route.learn_run(stop - 1, time - before.seen_at)
  }

  if stop == @route.final_stop() {
    @trips.swap_remove(arrival.bus)
    return
  }

  run = @route.stops[stop].run
  @trips[arrival.bus] = Trip { ..before, next_stop: stop + 1, seen_at: time, run, load }
}

// Takes a bus off the route before the end of its trip, as when it breaks down.
export fn Keeper.withdraw(edit self, bus: Int) fails Problem {
  claim if fails { identical(self, old self) }

  if not @trips.has(bus) { fail :unknown_bus }
  @trips.swap_remove(bus)
}

// Returns the gaps that a bus is expected to have at its next stop, or none if that's the final
// one.
export fn Keeper.gap(self, bus: Int, time: Int) -> Gap? fails Problem {
  now = checked_time(time)
  trip = @trips.get(bus) else fail :unknown_bus
  gaps_along(@route, trip.course(now), @other_courses(bus, now)).first()
}

// Returns the courses of every bus but this one, including the next that will set out.
fn Keeper.other_courses(self, bus: Int, now: Time) -> List<Course> {
  claim every course in result { course.stop < @route.stops.size }

  var courses = List<Course>()
  for other, trip in @trips {
    if other != bus and not trip.is_lost(now, @rules) { courses.push(trip.course(now)) }
  }

  if @departures.next(now) is some(course) { courses.push(course) }
  courses
}

fn Keeper.checked_stop(self, stop: Int) -> StopIndex fails Problem {
  if not 0 <= stop < @route.stops.size { fail :unknown_stop }
  stop
}
