// Shows the tests in tests/ the parts of a keeper that its callers can't see.

pub fn route_of(keeper: Keeper) -> Route { keeper.route }
pub fn departures_of(keeper: Keeper) -> Departures { keeper.departures }
pub fn trip_of(keeper: Keeper, bus: Int) -> Trip { keeper.trips[bus] }
pub fn spares_of(keeper: Keeper) -> List<Int> { keeper.spares.keys() }
pub fn is_resting(keeper: Keeper, bus: Int, time: Int) -> Bool { keeper.rests.covers(bus, time) }

// Returns each stop's last service as a saving would take it, or -1 where there's none.
pub fn services_of(keeper: Keeper, time: Int) -> List<Int> {
  services = estimated_services(keeper.route, keeper.trips, -1, time, keeper.rules)
  services.map(service => service else -1)
}
