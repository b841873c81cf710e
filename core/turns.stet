// Decides whether a bus may turn back early, and which bus then takes its passengers.

import ./rests { Rests }
import ./route { Route }
import ./rules { Rules }
import ./trip { Trip }
import ./units { People, Seconds, StopIndex, Time }

// A bus that can take another's passengers, and how long they'd wait for it.
pub data Follower { bus: Int, wait: Seconds }

// A bus that has taken on another's passengers has to get them there, so nobody is put off twice.
pub fn may_turn(trip: Trip) -> Bool { not trip.is_last and trip.pickup is none }

// Returns the first bus to reach `stop` of those that can take the passengers.
pub fn find_follower(
  trips: Map<Int, Trip>,
  rests: Rests,
  stop: StopIndex,
  passengers: People,
  now: Time,
  route: Route,
  rules: Rules,
) -> Follower? {
  require stop < route.stops.size
  claim if result is some(follower) {
    trips.get(follower.bus) is some(trip)
      and rests.end(follower.bus) <= now
      and is_expected(trip, stop, now, route)
      and trip.pickup is none
      and has_room(trip, passengers, now, rules)
      and follower.wait == trip.course(now).time + route.running_time(trip.next_stop, stop) - now
      and follower.wait <= rules.close_behind
  }

  var first: Follower? = none
  for bus, trip in trips {
    if rests.covers(bus, now) { continue }
    if trip.pickup is not none or not has_room(trip, passengers, now, rules) { continue }
    if not is_expected(trip, stop, now, route) { continue }

    wait = trip.course(now).time + route.running_time(trip.next_stop, stop) - now
    if wait > rules.close_behind { continue }
    if first is some(other) and other.wait <= wait { continue }
    first = Follower { bus, wait }
  }

  first
}

// A bus that should have got to `stop` by now may have gone by, and its report been lost.
fn is_expected(trip: Trip, stop: StopIndex, now: Time, route: Route) -> Bool {
  require stop < route.stops.size

  trip.is_coming_to(stop) and trip.due() + route.running_time(trip.next_stop, stop) >= now
}

fn has_room(trip: Trip, passengers: People, now: Time, rules: Rules) -> Bool {
  load = trip.fresh_load() else return false
  0 <= now - trip.seen_at <= rules.max_count_age and load.room >= passengers + rules.room_margin
}

// Returns whether a bus besides the follower is still expected at `stop`. The follower may turn out
// to have gone by or filled up, and at the end of the day that would leave people there all night.
pub fn has_fallback(
  trips: Map<Int, Trip>,
  follower: Int,
  stop: StopIndex,
  now: Time,
  route: Route,
  rules: Rules,
) -> Bool {
  require stop < route.stops.size

  trips.any(
    (bus, trip) => bus != follower
      and is_expected(trip, stop, now, route)
      and not trip.is_lost(now, rules)
  )
}

// The passengers who are put off wait at a stop, so their time counts in full.
pub fn is_worth_turning(saves: Int, passengers: People, wait: Seconds, rules: Rules) -> Bool {
  saves > passengers * (wait + rules.transfer_penalty) + rules.min_turn_gain
}
