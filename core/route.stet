// The route as it was planned.

import ./units { RidersPerHour, Seconds, max_stops }

// A place on the route. A line that goes out and back lists the stops of both directions.
pub data Stop {
  // The usual time from arriving here to arriving at the next stop.
  run: Seconds,
  // How many people come here to board. Nobody boards at the final stop.
  riders_per_hour: RidersPerHour,
}

pub type BadRoute = too_few_stops | too_many_stops

pub type Route { pub readonly stops: List<Stop> } where 2 <= stops.size <= max_stops

pub fn Route.new(stops: [Stop]) -> Route fails BadRoute {
  if stops.size < 2 { fail :too_few_stops }
  if stops.size > max_stops { fail :too_many_stops }
  Route { stops }
}

pub fn Route.final_stop(self) -> Int { @stops.size - 1 }
