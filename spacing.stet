// Keeps the buses of one route evenly spaced. The control room's daemon reports what the buses do,
// and radios the instructions that come back to the drivers.

// A panic would take the daemon down, and the radios with it.
must only panic explicitly

import ./core/forecast { Course, Departures, Gap, gaps_along }
import ./core/guarantees {
  can_take, is_hold_or_turn, is_same_record, keeps_promises, records_arrival,
}
import ./core/holds { best_hold }
import ./core/instructions { CancelTurn, Instruction, Order, TurnBack }
import ./core/projection { Projection }
import ./core/reports {
  Arrival, Decline, Problem, Spare, Start, checked_duration, checked_load, checked_time,
}
import ./core/rests { Rests }
import ./core/route { BadRoute, Route, Stop }
import ./core/rules { Rules }
import ./core/spares { Standby, is_time_for_spare }
import ./core/trip { Pickup, Trip, Turn }
import ./core/turns { find_follower, has_fallback, is_worth_turning, may_turn }
import ./core/units { RidersPerHour, Seconds, StopIndex, Time }
import ./core/waiting { Outlook }

// One route, for one day of service.
pub type Keeper {
  rules: Rules,
  route: Route,
  departures: Departures,
  trips: Map<Int, Trip> = Map(),
  spares: Map<Int, Standby> = Map(),
  rests: Rests = Rests(),
}
  claim every _, trip in @trips { trip.next_stop < @route.stops.size }
  claim every _, trip in @trips {
    if trip.turn is some(turn) { turn.point.rejoin_at < @route.stops.size }
  }
  claim every bus, spare in @spares { spare.stop < @route.stops.size and not @trips.has(bus) }
  claim every method { @rules == old @rules }
  // The day's last bus is never turning back, and nor is one that has taken another's passengers.
  claim every _, trip in @trips {
    trip.turn is none or (not trip.is_last and trip.pickup is none)
  }
  // Only a bus's own arrival changes its total of holds, its position or its reported room.
  claim every pub method except [arrive] {
    every bus, trip in @trips {
      if (old @trips).get(bus) is some(was) { is_same_record(was, trip) }
    }
  }
  // A new trip has reported no room.
  claim every pub method {
    every bus, trip in @trips { (old @trips).has(bus) or trip.load is none }
  }
  // These are the only ways that a trip ends, or that a promise of room is released.
  claim every pub method except [arrive, decline, withdraw] {
    (every bus, _ in old @trips { @trips.has(bus) }) and keeps_promises(old @trips, @trips, none)
  }

// `headway` is the planned time between departures from the first stop.
export fn Keeper.new(stops: [Stop], headway: Seconds, rules: Rules) -> Keeper fails BadRoute {
  claim if succeeds { result.rules == rules and result.trips.is_empty() }

  Keeper { rules, route: Route.new(stops), departures: Departures { headway } }
}

// Changes the planned time between departures, as when the peak begins.
export fn Keeper.set_headway(edit self, seconds: Int) fails Problem {
  claim if fails { identical(self, old self) }

  @departures.headway = checked_duration(seconds)
}

// Changes how many people come to a stop.
export fn Keeper.set_demand(edit self, stop: Int, riders_per_hour: Int) fails Problem {
  claim if fails { identical(self, old self) }

  demand = RidersPerHour.of(riders_per_hour) else fail :bad_demand
  @route.set_demand(@checked_stop(stop), demand)
}

// Puts a bus on the route. Report its arrival at its first stop like any other.
export fn Keeper.start_trip(edit self, start: Start) fails Problem {
  claim if fails { identical(self, old self) }
  claim if succeeds {
    not (old @trips).has(start.bus)
      and @trips.get(start.bus) is some(trip)
      and trip.is_last == start.is_last
      and trip.held == start.already_held
      and trip.load is none
  }

  time = checked_time(start.time)
  stop = @checked_stop(start.stop)
  held = checked_duration(start.already_held)
  if @trips.has(start.bus) { fail :already_running }

  @spares.swap_remove(start.bus)
  @trips[start.bus] = Trip {
    is_last: start.is_last,
    next_stop: stop,
    seen_at: time,
    aboard: @rules.assumed_aboard,
    held,
  }

  if stop == 0 { @departures.latest = time }
  if start.is_last { @departures.are_over = true }
}

// Records an arrival, and returns what the driver should do, if anything. An arrival at the final
// stop ends the trip.
export fn Keeper.arrive(edit self, arrival: Arrival) -> Instruction? fails Problem {
  claim if fails { identical(self, old self) }

  // The arrival and any hold are recorded, and the other buses' records are left alone.
  claim if succeeds {
    (old @trips).get(arrival.bus) is some(was) and match @trips.get(arrival.bus) {
      some(trip) => records_arrival(was, trip, arrival, result)
      none => arrival.stop == @route.stops.size - 1 and not is_hold_or_turn(result)
    }
  }

  claim every bus, was in old @trips {
    bus == arrival.bus or (@trips.get(bus) is some(trip) and is_same_record(was, trip))
  }

  claim if succeeds { keeps_promises(old @trips, @trips, result) }
  claim if succeeds and result is some(given) { given.bus == arrival.bus }

  // A hold is within both limits, and saves more than the delay that it causes.
  claim if succeeds and result is some(given) and given.order is :hold(seconds) {
    given.stop == arrival.stop
      and seconds <= @rules.max_hold_per_stop
      and (old @trips)[arrival.bus].held + seconds <= @rules.max_hold_per_trip
      and (if arrival.count is some(count) { given.delays == count.aboard * seconds })
      and given.saves * 100 > given.delays * @rules.aboard_weight_percent
  }

  // A turn is never the last bus's, and another bus close behind is bound to take its passengers.
  claim if succeeds and result is some(given) and given.order is :turn_back(turn) {
    given.stop == arrival.stop
      and not (old @trips)[arrival.bus].is_last
      and (old @trips)[arrival.bus].pickup is none
      and turn.follower != arrival.bus
      and (old @trips).get(turn.follower) is some(follower)
      and can_take(follower, turn, arrival, @rules)
      and @trips[turn.follower].pickup is not none
      and given.delays <= turn.passengers * @rules.close_behind
      and given.saves > given.delays
  }

  time = checked_time(arrival.time)
  stop = @checked_stop(arrival.stop)
  load = checked_load(arrival.count)
  bus = arrival.bus
  before = @trips.get(bus) else fail :unknown_bus
  if not before.is_news(stop, time) { fail :stale_report }

  if before.times_the_run_to(stop) { @route.learn_run(stop - 1, time - before.seen_at) }

  var instruction: Instruction? = none
  if before.ignored_turn(stop) {
    @rests.begin(bus, time, @rules.rest_after_decline)
    instruction = @cancel_turn(bus)
  }

  if stop == @route.final_stop() {
    @trips.swap_remove(bus)
  } else {
    @trips[bus] = before.arrived(stop, time, load, @route.stops[stop].run)
    if instruction is none and not @rests.covers(bus, time) {
      instruction = @order_turn(bus, stop, time) else @order_hold(bus, stop, time)
    }
  }

  // This comes last, so that a turn is charged for the riders that it would leave at this stop.
  @route.serve(before.first_call_toward(stop), stop, time)
  instruction
}

// Turns back a bus that has just arrived at `stop`, if that's allowed and worthwhile.
fn Keeper.order_turn(edit self, bus: Int, stop: StopIndex, now: Time) -> Instruction? {
  require @trips.has(bus) and stop < @trips[bus].next_stop

  point = try @route.stops[stop].plan.turn
  if not may_turn(@trips[bus]) { return none }
  passengers = (try @trips[bus].load).aboard
  follower = try find_follower(@trips, @rests, stop, passengers, now, @route, @rules)
  if @departures.are_over and not has_fallback(@trips, follower.bus, stop, now, @rules) {
    return none
  }

  straight_on = Course { stop, time: now }
  turned = Course { stop: point.rejoin_at, time: now + point.seconds }
  saves = try @projected_saving(bus, straight_on, turned, now)
  if not is_worth_turning(saves, passengers, follower.wait, @rules) { return none }

  @trips[bus].turn = Turn { stop, point, follower: follower.bus }
  @trips[follower.bus].pickup = Pickup { stop, from_bus: bus }

  Instruction {
    bus,
    stop,
    order: :turn_back(TurnBack { rejoin_at: point.rejoin_at, passengers, follower: follower.bus }),
    saves,
    delays: passengers * follower.wait,
  }
}

// Holds a bus that has just arrived at `stop`, if that's worthwhile.
fn Keeper.order_hold(edit self, bus: Int, stop: StopIndex, now: Time) -> Instruction? {
  require @trips.has(bus) and stop < @route.stops.size

  if not @route.stops[stop].plan.can_hold or @trips[bus].is_awaited() { return none }
  outlook = Outlook(@gaps(bus, @trips[bus].course(now), now))

  edit trip = @trips[bus]
  seconds = try best_hold(outlook, trip.aboard, trip.held, @rules)
  trip.hold = seconds
  trip.held += seconds

  Instruction {
    bus,
    stop,
    order: :hold(seconds),
    saves: outlook.saved_by_delay(seconds),
    delays: trip.aboard * seconds,
  }
}

// Records that a driver won't follow an instruction. For a turn, this returns the order that calls
// it off, and for a spare, the next best spare if there is one.
export fn Keeper.decline(edit self, decline: Decline) -> Instruction? fails Problem {
  claim if fails { identical(self, old self) }
  claim if succeeds {
    not is_hold_or_turn(result) and keeps_promises(old @trips, @trips, result)
  }

  // The only trip that this ends is that of a spare that hasn't begun, and isn't the day's last.
  claim every bus, was in old @trips {
    @trips.has(bus) or (was.entry is not none and not was.is_last)
  }

  now = checked_time(decline.time)
  stop = @checked_stop(decline.stop)
  bus = decline.bus
  if not @trips.has(bus) { fail :unknown_bus }
  duty = @duty_at(bus, stop) else fail :nothing_to_decline

  @rests.begin(bus, now, @rules.rest_after_decline)
  match duty {
    :hold => {
      // Its seconds stay in the trip's total, since the bus may have stood for some of them.
      @trips[bus].hold = none
      none
    }
    :turn(turning_bus) => @cancel_turn(turning_bus)
    :entry(seconds) => {
      @trips.swap_remove(bus)
      replacement = @order_spare(now)
      @spares[bus] = Standby { stop, seconds }
      replacement
    }
  }
}

// A driver's part in an instruction. A turn names the bus that turns, even for its follower.
type Duty = hold | turn(Int) | entry(Seconds)

// Returns what a driver was told to do at this stop, unless it's too late to change that.
fn Keeper.duty_at(self, bus: Int, stop: StopIndex) -> Duty? {
  trip = try @trips.get(bus)
  if trip.hold is not none and trip.next_stop == stop + 1 { return :hold }
  if trip.turn?.stop == stop { return :turn(bus) }

  // A spare that has become the day's last bus has to run, unless the control room withdraws it.
  if trip.entry is some(seconds) and trip.next_stop == stop and not trip.is_last {
    return :entry(seconds)
  }

  if trip.pickup?.stop == stop { return :turn(try @bus_relying_on(bus)) }
  none
}

// Returns the bus that's still turning back, and has left its passengers for this one.
fn Keeper.bus_relying_on(self, follower: Int) -> Int? {
  trip = try @trips.get(follower)
  pickup = try trip.pickup
  turn = try @trips.get(pickup.from_bus)?.turn
  if trip.is_awaited() and turn.follower == follower and turn.stop == pickup.stop {
    pickup.from_bus
  } else {
    none
  }
}

// Calls off a bus's turn, if it has one, and frees its follower.
fn Keeper.cancel_turn(edit self, bus: Int) -> Instruction? {
  turn = try @trips.get(bus)?.turn
  if @bus_relying_on(turn.follower) == bus { @trips[turn.follower].pickup = none }
  @trips[bus].turn = none

  order = Order.cancel_turn(CancelTurn { follower: turn.follower })
  Instruction { bus, stop: turn.stop, order, saves: 0, delays: 0 }
}

// Makes a spare bus available, or changes where it stands. It's a spare until it starts a trip.
export fn Keeper.offer_spare(edit self, spare: Spare) fails Problem {
  claim if fails { identical(self, old self) }

  stop = @checked_stop(spare.stop)
  seconds = checked_duration(spare.seconds)
  if @trips.has(spare.bus) { fail :already_running }
  @spares[spare.bus] = Standby { stop, seconds }
}

// Sends a spare bus if a gap calls for one. A gap opens when buses don't arrive, so call this every
// ten seconds or so, and again at once if it returns an instruction.
export fn Keeper.review(edit self, time: Int) -> Instruction? fails Problem {
  claim if fails { identical(self, old self) }
  claim if succeeds { not is_hold_or_turn(result) }

  @order_spare(checked_time(time))
}

fn Keeper.order_spare(edit self, now: Time) -> Instruction? {
  (bus, saves) = try @best_spare(now)
  spare = @spares[bus]
  @spares.swap_remove(bus)
  @trips[bus] = Trip {
    is_last: false,
    next_stop: spare.stop,
    seen_at: now,
    aboard: 0,
    held: 0,
    entry: spare.seconds,
  }

  Instruction { bus, stop: spare.stop, order: :enter_service, saves, delays: 0 }
}

// Returns the spare that would save the most waiting if it were sent now, and how much.
fn Keeper.best_spare(self, now: Time) -> (Int, Int)? {
  claim if result is some((bus, _)) { @spares.has(bus) }

  var best: (Int, Int)? = none
  for bus, spare in @spares {
    if @rests.covers(bus, now) { continue }

    course = spare.course(now)
    if not is_time_for_spare(@gaps(bus, course, now), @departures.headway, @rules) { continue }

    saves = @projected_saving(bus, none, course, now) else continue
    if saves > (best?.1 else Int(@rules.min_spare_saving)) { best = (bus, saves) }
  }

  best
}

// Takes a bus off the route before the end of its trip, as when it breaks down, or off standby.
// If another bus is turning back and relies on this one, it returns the order that calls that off.
export fn Keeper.withdraw(edit self, bus: Int) -> Instruction? fails Problem {
  claim if fails { identical(self, old self) }
  claim if succeeds {
    not is_hold_or_turn(result) and keeps_promises(old @trips, @trips, result)
  }

  claim every other, _ in old @trips { other == bus or @trips.has(other) }

  if not @trips.has(bus) and not @spares.has(bus) { fail :unknown_bus }

  instruction = if @bus_relying_on(bus) is some(other) { @cancel_turn(other) } else { none }
  @spares.swap_remove(bus)
  @trips.swap_remove(bus)
  instruction
}

// Names a bus that's already on the road as the day's last, as when a later trip is canceled.
export fn Keeper.make_last(edit self, bus: Int) fails Problem {
  claim if fails { identical(self, old self) }
  claim if succeeds { @trips[bus].is_last }

  edit trip = @trips.get(bus) else fail :unknown_bus
  if trip.turn is not none { fail :turning_back }
  trip.is_last = true
  @departures.are_over = true
}

// Returns the gaps that a bus is expected to have at its next stop, or none if that's the final
// one.
export fn Keeper.gap(self, bus: Int, time: Int) -> Gap? fails Problem {
  now = checked_time(time)
  trip = @trips.get(bus) else fail :unknown_bus
  @gaps(bus, trip.course(now), now).first()
}

// Returns the waiting that's saved if one bus changes its course, and the others keep to theirs.
fn Keeper.projected_saving(self, bus: Int, current: Course?, proposed: Course, now: Time) -> Int? {
  require if current is some(course) { course.stop < @route.stops.size }

  projection = Projection {
    others: @other_courses(bus, now),
    headway: @departures.headway,
    boarding_ms: @rules.boarding_ms,
  }

  projection.saving(@route, current, proposed)
}

// Returns the gaps that a bus would have on this course.
fn Keeper.gaps(self, bus: Int, course: Course, now: Time) -> List<Gap> {
  require course.stop < @route.stops.size

  gaps_along(@route, course, @other_courses(bus, now))
}

// Returns the courses of every bus but this one, including the next that will set out.
fn Keeper.other_courses(self, bus: Int, now: Time) -> List<Course> {
  claim every course in result { course.stop < @route.stops.size }

  var courses = List<Course>()
  for other, trip in @trips {
    if other != bus and not trip.is_lost(now, @rules) { courses.push(trip.course(now)) }
  }

  if @departures.next(now) is some(course) { courses.push(course) }
  courses
}

fn Keeper.checked_stop(self, stop: Int) -> StopIndex fails Problem {
  if not 0 <= stop < @route.stops.size { fail :unknown_stop }
  stop
}
