// Keeps the buses of one route evenly spaced. The control room's daemon reports what the buses do,
// and radios the instructions that come back to the drivers.

// A panic would take the daemon down, and the radios with it.
must only panic explicitly

import ./core/reports { Arrival, Problem, Start, checked_load, checked_time }
import ./core/route { BadRoute, Route, Stop }
import ./core/trip { Trip }
import ./core/units { StopIndex }

// One route, for one day of service.
pub type Keeper { route: Route, trips: Map<Int, Trip> = Map() }

export fn Keeper.new(stops: [Stop]) -> Keeper fails BadRoute { Keeper { route: Route.new(stops) } }

// Puts a bus on the route. Report its arrival at its first stop like any other.
export fn Keeper.start_trip(edit self, start: Start) fails Problem {
  claim if fails { identical(self, old self) }

  time = checked_time(start.time)
  stop = @checked_stop(start.stop)
  if @trips.has(start.bus) { fail :already_running }

  @trips[start.bus] = Trip { is_last: start.is_last, next_stop: stop, seen_at: time }
}

// Records an arrival. One at the final stop ends the trip.
export fn Keeper.arrive(edit self, arrival: Arrival) fails Problem {
  claim if fails { identical(self, old self) }

  time = checked_time(arrival.time)
  stop = @checked_stop(arrival.stop)
  load = checked_load(arrival.count)
  before = @trips.get(arrival.bus) else fail :unknown_bus
  if not before.is_news(stop, time) { fail :stale_report }

  if stop == @route.final_stop() {
    @trips.swap_remove(arrival.bus)
    return
  }

  @trips[arrival.bus] = Trip { ..before, next_stop: stop + 1, seen_at: time, load }
}

// Takes a bus off the route before the end of its trip, as when it breaks down.
export fn Keeper.withdraw(edit self, bus: Int) fails Problem {
  claim if fails { identical(self, old self) }

  if not @trips.has(bus) { fail :unknown_bus }
  @trips.swap_remove(bus)
}

fn Keeper.checked_stop(self, stop: Int) -> StopIndex fails Problem {
  if not 0 <= stop < @route.stops.size { fail :unknown_stop }
  stop
}
