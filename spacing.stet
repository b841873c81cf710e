// Keeps the buses of one route evenly spaced. The control room's daemon reports what the buses do,
// and radios the instructions that come back to the drivers.

// A panic would take the daemon down, and the radios with it.
must only panic explicitly

part estimates, orders, records

import ./core/departures {
  Departure, Departures, departure_after_trip, departure_by_headway, departure_off_road,
  time_in_hand,
}
import ./core/forecast { Course, ExpectedTime, Gap, gaps_along }
import ./core/guarantees {
  adds_report, begins_rest, calls_off, fits_trip, has_second_bus, is_allowed_hold, is_allowed_turn,
  is_blank, is_duration, is_hold_or_turn, is_in_range, is_not_put_back, is_same_plan,
  is_same_record, is_time, is_wide_gap, keeps_promises, keeps_runs, keeps_trips, keeps_turn,
  learns_run, leaves_after_trip, leaves_by_headway, leaves_off_road, may_decline, names_real_turn,
  promises_room, records_arrival, records_decline, records_promise, records_service, records_turn,
  relies_on, respects_booking, respects_rests, sends_spare, skips_turn, standing_time,
  time_to_final,
}
import ./core/holds { rounded_hold }
import ./core/instructions { CancelTurn, Instruction, Order, TurnBack }
import ./core/projection { Projection }
import ./core/reports {
  Arrival, BookingKey, Decline, Load, Problem, Promise, ReportKey, Spare, Start, checked_duration,
  checked_load, checked_people, checked_time,
}
import ./core/rests { Rests }
import ./core/route { BadRoute, Offset, Route, Stop }
import ./core/rules { Rules }
import ./core/services { estimated_services }
import ./core/spares { Standby, is_time_for_spare }
import ./core/trip { Pickup, Trip, Turn }
import ./core/turns { find_follower, has_fallback, is_worth_turning, may_turn }
import ./core/units { RidersPerHour, Seconds, StopIndex, Time }
import ./core/waiting { Outlook }

// One route, for one day of service.
pub type Keeper {
  rules: Rules,
  route: Route,
  departures: Departures,
  trips: Map<Int, Trip> = Map(),
  spares: Map<Int, Standby> = Map(),
  rests: Rests = Rests(),
  // The reports of each kind that have been accepted. None can be dropped, since a trip may start
  // at any stop and time, and then an old report would fit it.
  starts: Set<ReportKey> = Set(),
  arrivals: Set<ReportKey> = Set(),
  declines: Set<ReportKey> = Set(),
  // When each bus is booked to leave stop 0, and the bookings that were used up.
  bookings: Map<Int, Time> = Map(),
  used_up: Set<BookingKey> = Set(),
  // The time of each bus's latest arrival at the final stop, where its layover begins.
  finished_at: Map<Int, Time> = Map(),
}
  claim every _, trip in @trips { trip.next_stop < @route.stops.size }
  claim every _, trip in @trips {
    if trip.turn is some(turn) { turn.point.rejoin_at < @route.stops.size }
  }
  claim every bus, spare in @spares { spare.stop < @route.stops.size and not @trips.has(bus) }
  // The day's last bus is never turning back, and nor is one that has taken another's passengers.
  claim every _, trip in @trips {
    trip.turn is none or (not trip.is_last and trip.pickup is none)
  }
  claim every _, trip in @trips { @departures.are_over or not trip.is_last }
  // A driver has one instruction for a stop, so a decline can only mean that one.
  claim every _, trip in @trips {
    (trip.hold is not :in_force(_) or trip.turn is none)
      and (trip.stage is not :sent(_) or is_blank(trip))
  }

// `headway` is the planned time between departures from the first stop.
export fn Keeper.new(stops: [Stop], headway: Seconds, rules: Rules) -> Keeper fails BadRoute {
  claim if succeeds {
    result.rules == rules
      and result.departures.headway == headway
      and result.trips.is_empty()
      and result.spares.is_empty()
      and result.arrivals.is_empty()
      and result.starts.is_empty()
      and result.declines.is_empty()
      and result.bookings.is_empty()
      and result.used_up.is_empty()
      and result.finished_at.is_empty()
  }

  claim if succeeds {
    result.route.stops.size == stops.size and every at, today in result.route.stops {
      today.plan == stops[at] and today.run == stops[at].run
    }
  }

  Keeper { rules, route: Route.new(stops), departures: Departures { headway } }
}

// Puts a bus on the route. Report its arrival at its first stop like any other. A start at stop 0
// uses up the bus's booking, so book its next trip after that.
export fn Keeper.start_trip(edit self, start: Start) fails Problem {
  claim if fails { identical(self, old self) }
  claim keeps_records_except(old self, self, none, start.bus)
  claim identical(@route, old @route)
  claim identical(@arrivals, old @arrivals) and identical(@declines, old @declines)

  spec this = ReportKey { bus: start.bus, stop: start.stop, time: start.time }
  spec is_repeat = (old @starts).has(this)
  spec is_valid = is_in_range(start, old @route.stops.size)
  spec is_running = (old @trips).has(start.bus)

  // A repeat is never accepted, however its trip ended. Any other valid start of a free bus is.
  claim succeeds == (is_valid and not is_running and not is_repeat)
  claim if is_valid and is_running { fails :already_running }
  claim if is_valid and not is_running and is_repeat { fails :stale_report }
  claim if succeeds { adds_report(old @starts, @starts, this) }

  claim if succeeds {
    @trips.get(start.bus) is some(trip)
      and trip.next_stop == start.stop
      and trip.seen_at == start.time
      and trip.is_last == start.is_last
      and trip.held == start.already_held
      and trip.stage is :started
  }

  // A promise or a rest from before a restart goes into the records that the other calls keep to.
  claim if succeeds { records_promise(@trips[start.bus], start.promise) }
  claim if succeeds {
    @rests.end(start.bus) == match start.rest_ends_at {
      some(end) => max(end, (old @rests).end(start.bus))
      none => (old @rests).end(start.bus)
    }
  }

  // A start that comes late doesn't put back the latest departure.
  claim if succeeds and start.stop == 0 {
    @departures.latest == standing_time(old @departures.latest, start.time, @rules)
  } else {
    @departures.latest == old @departures.latest
  }

  // Just a start at stop 0 uses a booking up, and that's never forgotten.
  spec booking = (old @bookings).get(start.bus)
  claim identical(@finished_at, old @finished_at)
  claim if succeeds {
    @bookings.get(start.bus) == if start.stop == 0 { none } else { booking }
  }

  claim if succeeds {
    every key: BookingKey {
      @used_up.has(key)
        == ((start.stop == 0 and key.bus == start.bus and booking == key.time)
          or (old @used_up).has(key))
    }
  }

  time = checked_time(start.time)
  stop = @checked_stop(start.stop)
  held = checked_duration(start.already_held)
  pickup = @checked_pickup(start.promise)
  rest_end = start.rest_ends_at.map(end => checked_time(end))
  if @trips.has(start.bus) { fail :already_running }
  key = ReportKey { bus: start.bus, stop, time }
  if @starts.has(key) { fail :stale_report }

  @starts.add(key)
  @spares.swap_remove(start.bus)
  @trips[start.bus] = Trip(stop, time, :started, start.is_last, held, pickup)
  if rest_end is some(end) { @rests.extend(start.bus, end) }
  if stop == 0 {
    @departures.latest = @rules.latest_of(@departures.latest, time)
    if @bookings.swap_remove(start.bus) is some(booked) {
      @used_up.add(BookingKey { bus: start.bus, time: booked })
    }
  }

  if start.is_last { @departures.are_over = true }
}

// Records an arrival, and returns what the driver should do, if anything. An arrival at the final
// stop ends the trip.
export fn Keeper.arrive(edit self, arrival: Arrival) -> Instruction? fails Problem {
  claim if fails { identical(self, old self) }
  claim if succeeds { keeps_records_except(old self, self, result, arrival.bus) }
  claim if succeeds { is_sound_order(old self, self, result, arrival.bus) }
  claim identical(@starts, old @starts) and identical(@declines, old @declines)
  claim identical(@spares, old @spares) and identical(@departures, old @departures)
  claim identical(@bookings, old @bookings) and identical(@used_up, old @used_up)

  spec this = ReportKey { bus: arrival.bus, stop: arrival.stop, time: arrival.time }
  spec is_repeat = (old @arrivals).has(this)

  // A repeat is never accepted, whichever trip it's from. Any other arrival that fits the trip is.
  claim succeeds
    == (not is_repeat
      and (old @trips).get(arrival.bus) is some(trip)
      and fits_trip(arrival, trip, old @route.stops.size))

  claim if is_repeat and (old @trips).has(arrival.bus) { fails :stale_report }
  claim if succeeds { adds_report(old @arrivals, @arrivals, this) }

  // The final stop ends the trip and begins the layover. Any other goes into the trip's record.
  spec is_final = arrival.stop == (old @route.stops.size) - 1
  claim if succeeds and is_final {
    not @trips.has(arrival.bus)
      and @finished_at.get(arrival.bus) == arrival.time
      and not is_hold_or_turn(result)
  } else {
    identical(@finished_at, old @finished_at)
  }

  claim if succeeds and not is_final {
    records_arrival((old @trips)[arrival.bus], @trips[arrival.bus], arrival, result, @route.stops)
  }

  // The running time is learned, and an arrival that comes late puts back no stop's last service.
  claim if succeeds {
    learns_run(old @route.stops, @route.stops, (old @trips)[arrival.bus], arrival)
      and records_service(old @route.stops, @route.stops, arrival, @rules)
  }

  // A driver who skips a turn has declined it.
  claim if succeeds {
    if skips_turn((old @trips)[arrival.bus], arrival) {
      calls_off(result, arrival.bus)
        and begins_rest(old @rests, @rests, arrival.bus, arrival.time, @rules)
    } else {
      not calls_off(result, arrival.bus) and identical(@rests, old @rests)
    }
  }

  // An instruction is for this bus, asks nothing of a resting driver, and keeps its kind's rules.
  claim if succeeds and result is some(given) {
    given.bus == arrival.bus
      and given.order is not :enter_service
      and respects_rests(result, @rests, arrival.time)
  }

  claim if succeeds and result is some(given) and given.order is :hold(seconds) {
    is_allowed_hold(given, seconds, arrival, (old @trips)[arrival.bus], @route.stops, @rules)
  }

  claim if succeeds and result is some(given) and given.order is :turn_back(turn) {
    arrival.count?.aboard == turn.passengers
      and is_allowed_turn(given, turn, arrival, old @trips, @route.stops, @rules)
      and promises_room(given, turn, @trips)
      and (not @departures.are_over
        or has_second_bus(turn, arrival, old @trips, @route.stops, @rules))
  }

  // This comes first, since a repeat is stale even if its count is garbled.
  bus = arrival.bus
  key = ReportKey { bus, stop: arrival.stop, time: arrival.time }
  if @trips.has(bus) and @arrivals.has(key) { fail :stale_report }

  time = checked_time(arrival.time)
  stop = @checked_stop(arrival.stop)
  load = checked_load(arrival.count, stop)
  trip = @trips.get(bus) else fail :unknown_bus
  if not trip.is_news(stop, time) { fail :stale_report }

  @arrivals.add(key)
  if trip.times_the_run_to(stop) { @route.learn_run(stop - 1, time - trip.seen_at) }
  @route.serve_unheard(trip.first_call_toward(stop), stop, time)

  var instruction = @move_trip(bus, trip, stop, time, load)
  if instruction is none and stop < @route.final_stop() and not @rests.covers(bus, time) {
    instruction = @order_turn(bus, stop, time) else @order_hold(bus, stop, time)
  }

  // This comes last, so that a turn is charged for the riders that it would leave at this stop.
  @route.serve(stop, time, @rules)
  instruction
}

// Moves a bus on to the stop that it has reported from. If that shows that its driver didn't turn
// back as told, this returns the order that calls the turn off.
fn Keeper.move_trip(
  edit self,
  bus: Int,
  before: Trip,
  stop: StopIndex,
  time: Time,
  load: Load?,
) -> Instruction? {
  proved require @trips.get(bus) == before and before.next_stop <= stop < @route.stops.size
  proved require if load is some(count) { count.counted_at == stop }
  claim keeps_records_except(old self, self, result, bus)

  claim if stop == @route.final_stop() {
    not @trips.has(bus)
  } else {
    @trips.get(bus) == before.arrived(stop, time, load, @route.stops[stop].run)
  }

  claim if before.ignored_turn(stop) {
    calls_off(result, bus)
      and names_real_turn(result, old @trips)
      and begins_rest(old @rests, @rests, bus, time, @rules)
  } else {
    result is none
      and identical(@rests, old @rests)
      and every other: Int { other == bus or @trips.get(other) == (old @trips).get(other) }
  }

  var instruction: Instruction? = none
  if before.ignored_turn(stop) {
    @rests.begin(bus, time, @rules.rest_after_decline)
    instruction = @cancel_turn(bus)
  }

  if stop == @route.final_stop() {
    @trips.swap_remove(bus)
    @finished_at[bus] = time
  } else {
    @trips[bus] = before.arrived(stop, time, load, @route.stops[stop].run)
  }

  instruction
}

// Records that a driver won't follow an instruction. For a turn, this returns the order that calls
// it off, and for a spare, the next best spare if there is one.
export fn Keeper.decline(edit self, decline: Decline) -> Instruction? fails Problem {
  claim if fails { identical(self, old self) }
  claim if succeeds { keeps_records_except(old self, self, result, decline.bus) }
  claim if succeeds { is_sound_order(old self, self, result, decline.bus) }
  claim identical(@route, old @route)
  claim identical(@arrivals, old @arrivals) and identical(@starts, old @starts)
  claim keeps_bookings(old self, self, none)
  claim if succeeds { not is_hold_or_turn(result) }

  // Just the instructions that are in force can be declined, and never by a repeat.
  spec this = ReportKey { bus: decline.bus, stop: decline.stop, time: decline.time }
  spec is_repeat = (old @declines).has(this) and old @rules.rest_after_decline > 0

  claim succeeds
    == (not is_repeat
      and 0 <= decline.stop < old @route.stops.size
      and may_decline(decline, old @trips))
  claim if succeeds { adds_report(old @declines, @declines, this) }

  // The driver's rest begins, and the spare that's sent instead isn't resting.
  claim if succeeds {
    begins_rest(old @rests, @rests, decline.bus, decline.time, @rules)
      and respects_rests(result, @rests, decline.time)
  }

  // A declined hold leaves the plan. The only trip that this ends is that of a spare that hasn't
  // begun, and isn't the day's last.
  claim if succeeds {
    (old @trips).get(decline.bus) is some(was) and match @trips.get(decline.bus) {
      some(trip) =>
        records_decline(was, trip, decline.stop) and keeps_turn(decline.bus, was, trip, result)
      none => was.stage is :sent(_) and not was.is_last
    }
  }

  // A spare that declines goes back on standby, and only then may another be sent.
  claim if succeeds and (old @trips)[decline.bus].stage is :sent(seconds) {
    @spares.get(decline.bus) is some(standby)
      and standby.stop == (old @trips)[decline.bus].next_stop
      and standby.seconds == seconds
  }

  claim if succeeds and result is some(given) and given.order is :enter_service {
    not @trips.has(decline.bus) and sends_spare(given, old @spares, @trips, decline.time, @rules)
  }

  // A turn is called off just when its own driver declines it, or the follower that it relies on.
  claim if succeeds {
    every other, was in old @trips {
      calls_off(result, other)
        == (was.turn is some(turn)
          and turn.stop == decline.stop
          and (other == decline.bus or relies_on(old @trips, other, decline.bus)))
    }
  }

  now = checked_time(decline.time)
  stop = @checked_stop(decline.stop)
  bus = decline.bus
  if not @trips.has(bus) { fail :unknown_bus }
  duty = @duty_at(bus, stop) else fail :nothing_to_decline

  // A decline from before the instruction was given is about some earlier one.
  instructed = if duty is :turn(turning_bus) { turning_bus } else { bus }
  if now < @trips[instructed].seen_at { fail :nothing_to_decline }

  // With no rest, a driver could truly be asked again and decline again within the second.
  key = ReportKey { bus, stop, time: now }
  if @declines.has(key) and @rules.rest_after_decline > 0 { fail :nothing_to_decline }

  @declines.add(key)
  @rests.begin(bus, now, @rules.rest_after_decline)
  match duty {
    :hold => {
      // Its seconds stay in the trip's total, since the bus may have stood for some of them.
      @trips[bus].hold = :declined
      none
    }
    :turn(turning_bus) => @cancel_turn(turning_bus)
    :entry(seconds) => {
      @trips.swap_remove(bus)
      replacement = @order_spare(now)
      @spares[bus] = Standby { stop, seconds }
      replacement
    }
  }
}

// Makes a spare bus available, or changes where it stands. It's a spare until it starts a trip.
export fn Keeper.offer_spare(edit self, spare: Spare) fails Problem {
  claim if fails { identical(self, old self) }
  claim keeps_records_except(old self, self, none, spare.bus)
  claim succeeds
    == (0 <= spare.stop < old @route.stops.size
      and is_duration(spare.seconds)
      and not (old @trips).has(spare.bus))
  claim identical(self, Keeper { ..old self, spares: @spares })
  claim if succeeds {
    @spares.get(spare.bus) is some(standby)
      and standby.stop == spare.stop
      and standby.seconds == spare.seconds
  }

  stop = @checked_stop(spare.stop)
  seconds = checked_duration(spare.seconds)
  if @trips.has(spare.bus) { fail :already_running }
  @spares[spare.bus] = Standby { stop, seconds }
}

// Sends a spare bus if a gap calls for one. A gap opens when buses don't arrive, so call this every
// ten seconds or so, and again at once if it returns an instruction.
export fn Keeper.review(edit self, time: Int) -> Instruction? fails Problem {
  claim if fails { identical(self, old self) }
  claim if succeeds { keeps_records(old self, self, result) }
  claim if succeeds { is_sound_order(old self, self, result, none) }
  claim succeeds == is_time(time)
  claim if succeeds { not is_hold_or_turn(result) }
  claim if succeeds and result is none { identical(self, old self) }

  // A spare is only sent from standby, and with a rested driver.
  claim if succeeds { respects_rests(result, @rests, time) }
  claim if succeeds and result is some(given) {
    sends_spare(given, old @spares, @trips, time, @rules)
  }

  @order_spare(checked_time(time))
}

// Takes a bus off the route before the end of its trip, as when it breaks down, or off standby,
// and cancels its booking. If another bus is turning back and relies on this one, it returns the
// order that calls that off.
export fn Keeper.withdraw(edit self, bus: Int) -> Instruction? fails Problem {
  claim if fails { identical(self, old self) }
  claim if succeeds { keeps_records_except(old self, self, result, bus) }
  claim if succeeds { is_sound_order(old self, self, result, bus) }
  claim identical(self, Keeper { ..old self, trips: @trips, spares: @spares, bookings: @bookings })
  claim if succeeds and result is some(given) { given.order is :cancel_turn(_) }
  claim succeeds == ((old @trips).has(bus) or (old @spares).has(bus) or (old @bookings).has(bus))
  claim not @trips.has(bus) and not @spares.has(bus) and not @bookings.has(bus)

  // A turn is called off just when its passengers are still waiting for this bus.
  claim if succeeds {
    every other: Int {
      calls_off(result, other) == relies_on(old @trips, other, bus)
    }
  }

  if not @trips.has(bus) and not @spares.has(bus) and not @bookings.has(bus) { fail :unknown_bus }

  instruction = if @bus_relying_on(bus) is some(other) { @cancel_turn(other) } else { none }
  @spares.swap_remove(bus)
  @trips.swap_remove(bus)
  @bookings.swap_remove(bus)
  instruction
}

// Books a bus, on a trip or not, to leave stop 0 at this time. That replaces any booking it has.
export fn Keeper.book(edit self, bus: Int, time: Int) fails Problem {
  claim if fails { identical(self, old self) }
  claim keeps_records_except(old self, self, none, bus)
  claim identical(self, Keeper { ..old self, bookings: @bookings })

  // A booking that was used up is never accepted again. Any other with a valid time is.
  claim if not is_time(time) {
    fails :bad_time
  } else if (old @used_up).has(BookingKey { bus, time }) {
    fails :stale_report
  } else {
    succeeds and @bookings.get(bus) == time
  }

  booked = checked_time(time)
  if @used_up.has(BookingKey { bus, time: booked }) { fail :stale_report }
  @bookings[bus] = booked
}

// Cancels a bus's booking, and leaves it on its trip or on standby.
export fn Keeper.cancel_booking(edit self, bus: Int) fails Problem {
  claim if fails { identical(self, old self) }
  claim keeps_records_except(old self, self, none, bus)
  claim identical(self, Keeper { ..old self, bookings: @bookings })
  claim if (old @bookings).has(bus) { succeeds } else { fails :unknown_bus }
  claim not @bookings.has(bus)

  if not @bookings.has(bus) { fail :unknown_bus }
  @bookings.swap_remove(bus)
}

// Names a bus that's already on the road as the day's last, as when a later trip is canceled.
export fn Keeper.make_last(edit self, bus: Int) fails Problem {
  claim if fails { identical(self, old self) }
  claim keeps_records(old self, self, none)
  claim succeeds == ((old @trips).get(bus) is some(was) and was.turn is none)
  claim if succeeds { @trips[bus].is_last }

  edit trip = @trips.get(bus) else fail :unknown_bus
  if trip.turn is not none { fail :turning_back }
  trip.is_last = true
  @departures.are_over = true
}

// Changes the planned time between departures, as when the peak begins.
export fn Keeper.set_headway(edit self, seconds: Int) fails Problem {
  claim if fails { identical(self, old self) }
  claim keeps_all_but_headway(old self, self)
  claim if is_duration(seconds) { succeeds and @departures.headway == seconds } else { fails }

  @departures.headway = checked_duration(seconds)
}

// Changes how many people come to a stop.
export fn Keeper.set_demand(edit self, stop: Int, riders_per_hour: Int) fails Problem {
  claim if fails { identical(self, old self) }
  claim keeps_records(old self, self, none)
  claim succeeds == (0 <= stop < old @route.stops.size and 0 <= riders_per_hour <= 100_000)
  claim if succeeds { @route.stops[stop].plan.riders_per_hour == riders_per_hour }

  demand = RidersPerHour.of(riders_per_hour) else fail :bad_demand
  @route.set_demand(@checked_stop(stop), demand)
}

// Returns the gaps that a bus is expected to have at its next stop, or none if that's the final
// one.
export fn Keeper.gap(self, bus: Int, time: Int) -> Gap? fails Problem {
  now = checked_time(time)
  trip = @trips.get(bus) else fail :unknown_bus
  @gaps(bus, trip.course(now), now).first()
}

// Returns when a bus is booked to leave stop 0, and when it's expected to, as of this time.
export fn Keeper.departure(self, bus: Int, time: Int) -> Departure fails Problem {
  claim if not is_time(time) {
    fails :bad_time
  } else if @bookings.get(bus) is some(booked) {
    succeeds and result.booked == booked and result.expected == @leaves_at(bus, booked, time)
  } else {
    fails :unknown_bus
  }

  now = checked_time(time)
  booked = @bookings.get(bus) else fail :unknown_bus
  Departure { booked, expected: @booked_departure(bus, booked, @route.offsets(), now) }
}

fn Keeper.checked_stop(self, stop: Int) -> StopIndex fails Problem {
  if not 0 <= stop < @route.stops.size { fail :unknown_stop }
  stop
}

fn Keeper.checked_pickup(self, promise: Promise?) -> Pickup? fails Problem {
  given = try promise
  Pickup {
    stop: @checked_stop(given.stop),
    from_bus: none,
    passengers: checked_people(given.passengers),
  }
}
