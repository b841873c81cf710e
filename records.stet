// What no call may disturb, and what no call may order. Each export that edits the keeper claims
// these, which is what carries the rules through any order of calls. They aren't a `claim every
// method`, since the C header lists those as not proved even when they are. test/header.sh checks
// that no export leaves one out.

part of spacing

// The records

// Whether a call that returned `given` has kept everything that later calls rely on.
spec fn keeps_records(before: Keeper, after: Keeper, given: Instruction?) -> Bool {
  keeps_records_except(before, after, given, none)
    and keeps_runs(before.route.stops, after.route.stops, none)
}

// The same for a call that's about one bus. Its other claims say what happens to that bus's
// records, and to the running times.
spec fn keeps_records_except(
  before: Keeper,
  after: Keeper,
  given: Instruction?,
  apart_from: Int?,
) -> Bool {
  keeps_settings(before, after)
    and keeps_latest_times(before, after)
    and keeps_reports(before, after, apart_from)
    and keeps_rests_and_spares(before, after, apart_from)
    and keeps_bookings(before, after, apart_from)
    and keeps_trips(before.trips, after.trips, given, apart_from)
    and keeps_promises(before.trips, after.trips, given)
}

// What set_headway claims in place of keeps_records.
spec fn keeps_all_but_headway(before: Keeper, after: Keeper) -> Bool {
  departures = Departures { ..before.departures, headway: after.departures.headway }
  identical(after, Keeper { ..before, departures })
}

// Whether the rules, the route and the headway are the same, and a day that was ending still is.
spec fn keeps_settings(before: Keeper, after: Keeper) -> Bool {
  after.rules == before.rules
    and is_same_plan(before.route.stops, after.route.stops)
    and after.departures.headway == before.departures.headway
    and (after.departures.are_over or not before.departures.are_over)
}

// Whether neither the latest departure nor any stop's last service has been put back.
spec fn keeps_latest_times(before: Keeper, after: Keeper) -> Bool {
  is_not_put_back(before.departures.latest, after.departures.latest, before.rules)
    and after.route.stops.size == before.route.stops.size
    and every at, stop in before.route.stops {
      is_not_put_back(stop.served_at, after.route.stops[at].served_at, before.rules)
    }
}

// Whether each bus but one has the same accepted reports.
spec fn keeps_reports(before: Keeper, after: Keeper, apart_from: Int?) -> Bool {
  every key: ReportKey {
    apart_from == key.bus
      or (after.starts.has(key) == before.starts.has(key)
        and after.arrivals.has(key) == before.arrivals.has(key)
        and after.declines.has(key) == before.declines.has(key))
  }
}

// Whether each bus but one has the same rest, and the same standby unless it's now on a trip.
spec fn keeps_rests_and_spares(before: Keeper, after: Keeper, apart_from: Int?) -> Bool {
  every bus: Int {
    apart_from == bus
      or (after.rests.end(bus) == before.rests.end(bus)
        and (after.trips.has(bus) or after.spares.get(bus) == before.spares.get(bus)))
  }
}

// Whether each bus but one has the same booking, used-up bookings and start to its layover.
spec fn keeps_bookings(before: Keeper, after: Keeper, apart_from: Int?) -> Bool {
  (every bus: Int {
    apart_from == bus
      or (after.bookings.get(bus) == before.bookings.get(bus)
        and after.finished_at.get(bus) == before.finished_at.get(bus))
  })
    and every key: BookingKey {
      apart_from == key.bus or after.used_up.has(key) == before.used_up.has(key)
    }
}

// The new order

// Whether an instruction keeps the rules that apply whichever call gives it. It only calls off a
// real turn, only sends a spare into a wide gap, and makes no booked bus late.
spec fn is_sound_order(
  before: Keeper,
  after: Keeper,
  given: Instruction?,
  apart_from: Int?,
) -> Bool {
  names_real_turn(given, before.trips)
    and respects_gaps(before, after, given, apart_from)
    and respects_booking(given, before.bookings, after.trips, after.route.stops, after.rules)
}

// Whether any spare that a call sent had a wide gap, going by the keeper as it was before the call.
// The bus that the call is about is left out, since a spare that declines no longer fills a gap.
spec fn respects_gaps(
  before: Keeper,
  after: Keeper,
  given: Instruction?,
  apart_from: Int?,
) -> Bool {
  sent = given else return true
  if sent.order is not :enter_service { return true }

  trip = after.trips.get(sent.bus) else return false
  var trips = copy before.trips
  if apart_from is some(bus) { trips.swap_remove(bus) }
  Keeper { ..before, trips }.has_gap_for(sent.bus, trip.seen_at)
}

// Whether a spare that's sent now is expected to go into service in a wide gap. This takes the gap
// as the keeper estimates it.
spec fn Keeper.has_gap_for(self, bus: Int, now: Time) -> Bool {
  @spares.get(bus) is some(spare)
    and is_wide_gap(@gaps(bus, spare.course(now), now).first(), @departures.headway, @rules)
}
