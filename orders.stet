// How the keeper chooses each order, records it, and takes it back.

part of spacing

// Holds a bus that has just arrived at `stop`, if that's worthwhile.
fn Keeper.order_hold(edit self, bus: Int, stop: StopIndex, now: Time) -> Instruction? {
  proved require @trips.has(bus) and @trips[bus].next_stop == stop + 1
  proved require @trips[bus].turn is none and @trips[bus].stage is :running(_)
  claim keeps_records_except(old self, self, none, bus)
  claim match result {
    some(given) => given.order is :hold(seconds)
      and @trips.get(bus) is some(trip)
      and trip.held == (old @trips)[bus].held + seconds
      and seconds > 0
      and trip == Trip { ..(old @trips)[bus], hold: :in_force(seconds), held: trip.held }
    none => identical(@trips, old @trips)
  }

  claim if @bookings.get(bus) is some(booked) and result?.order is some(:hold(seconds)) {
    now + seconds + time_to_final(@route.stops, stop) + @rules.min_layover <= booked
  }

  // This needs no count, since the trip already has any that came.
  spec arrival = Arrival { bus, stop, time: now }
  claim if result is some(given) and given.order is :hold(seconds) {
    given.bus == bus
      and is_allowed_hold(given, seconds, arrival, (old @trips)[bus], @route.stops, @rules)
  }

  if not @route.stops[stop].plan.can_hold or @trips[bus].is_awaited() { return none }
  outlook = Outlook(@gaps(bus, @trips[bus].course(now), now))
  in_hand = @in_hand(bus, Course { stop, time: now })

  edit trip = @trips[bus]
  seconds = try rounded_hold(outlook, trip.crowd(@rules), trip.held, in_hand, @rules)
  trip.hold = :in_force(seconds)
  trip.held += seconds

  Instruction {
    bus,
    stop,
    order: :hold(seconds),
    saves: outlook.saved_by_delay(seconds),
    delays: trip.crowd(@rules) * seconds,
  }
}

// Turns back a bus that has just arrived at `stop`, if that's allowed and worthwhile.
fn Keeper.order_turn(edit self, bus: Int, stop: StopIndex, now: Time) -> Instruction? {
  proved require @trips.has(bus) and stop < @trips[bus].next_stop
  proved require @trips[bus].hold is :not_given and @trips[bus].stage is :running(_)
  claim keeps_records_except(old self, self, none, bus)
  claim match result {
    some(given) => given.bus == bus
      and given.order is :turn_back(_)
      and @trips.get(bus) is some(trip)
      and is_same_record((old @trips)[bus], trip)
      and records_turn(trip, result)
    none => identical(@trips, old @trips)
  }

  spec arrival = Arrival { bus, stop, time: now }
  claim if result is some(given) and given.order is :turn_back(turn) {
    (old @trips)[bus].fresh_load()?.aboard == turn.passengers
      and is_allowed_turn(given, turn, arrival, old @trips, @route.stops, @rules)
      and promises_room(given, turn, @trips)
      and (not @departures.are_over
        or has_second_bus(turn, arrival, old @trips, @route.stops, @rules))
  }

  claim if @rests.end(bus) <= now { respects_rests(result, @rests, now) }

  point = try @route.stops[stop].plan.turn
  if not may_turn(@trips[bus]) { return none }
  passengers = (try @trips[bus].fresh_load()).aboard
  follower = try find_follower(@trips, @rests, stop, passengers, now, @route, @rules)
  if @departures.are_over and not has_fallback(@trips, follower.bus, stop, now, @route, @rules) {
    return none
  }

  straight_on = Course { stop, time: now }
  turned = Course { stop: point.rejoin_at, time: now + point.seconds }
  saves = try @projected_saving(bus, straight_on, turned, now)
  if not is_worth_turning(saves, passengers, follower.wait, @rules) { return none }

  @trips[bus].turn = Turn { stop, point, follower: follower.bus }
  @trips[follower.bus].pickup = Pickup { stop, from_bus: bus, passengers }

  Instruction {
    bus,
    stop,
    order: :turn_back(TurnBack { rejoin_at: point.rejoin_at, passengers, follower: follower.bus }),
    saves,
    delays: passengers * follower.wait,
  }
}

// Sends the best spare, if a gap calls for one now.
fn Keeper.order_spare(edit self, now: Time) -> Instruction? {
  (bus, saves) = try @best_spare(now)
  spare = @spares[bus]
  @spares.swap_remove(bus)
  @trips[bus] = Trip(spare.stop, now, :sent(spare.seconds))
  Instruction { bus, stop: spare.stop, order: :enter_service, saves, delays: 0 }
}

// Returns the spare that would save the most waiting if it were sent now, and how much.
fn Keeper.best_spare(self, now: Time) -> (Int, Int)? {
  claim if result is some((bus, _)) { @spares.has(bus) and @rests.end(bus) <= now }
  claim if result is some((bus, _)) { @has_gap_for(bus, now) }
  claim if result is some((_, saves)) { saves > @rules.min_spare_saving }
  claim if result is some((bus, _)) and @bookings.get(bus) is some(booked) {
    spare = @spares[bus]
    now + spare.seconds + time_to_final(@route.stops, spare.stop) + @rules.min_layover <= booked
  }

  var best: (Int, Int)? = none
  for bus, spare in @spares {
    if @rests.covers(bus, now) { continue }

    course = spare.course(now)
    if @in_hand(bus, course) is some(seconds) and seconds < 0 { continue }
    if not is_time_for_spare(@gaps(bus, course, now), @departures.headway, @rules) { continue }

    saves = @projected_saving(bus, none, course, now) else continue
    if saves > (best?.1 else Int(@rules.min_spare_saving)) { best = (bus, saves) }
  }

  best
}

// A driver's part in an instruction. A turn names the bus that turns, even for its follower.
type Duty = hold | turn(Int) | entry(Seconds)

// Returns what a driver was told to do at this stop, unless it's too late to change that.
fn Keeper.duty_at(self, bus: Int, stop: StopIndex) -> Duty? {
  trip = try @trips.get(bus)
  if trip.hold is :in_force(_) and trip.next_stop == stop + 1 { return :hold }
  if trip.turn?.stop == stop { return :turn(bus) }

  // A spare that has become the day's last bus has to run, unless the control room withdraws it.
  if trip.stage is :sent(seconds) and trip.next_stop == stop and not trip.is_last {
    return :entry(seconds)
  }

  if trip.pickup?.stop == stop { return :turn(try @bus_relying_on(bus)) }
  none
}

// Returns the bus that's still turning back, and has left its passengers for this one.
fn Keeper.bus_relying_on(self, follower: Int) -> Int? {
  trip = try @trips.get(follower)
  pickup = try trip.pickup
  from_bus = try pickup.from_bus
  turn = try @trips.get(from_bus)?.turn
  if trip.is_awaited() and turn.follower == follower and turn.stop == pickup.stop {
    from_bus
  } else {
    none
  }
}

// Calls off a bus's turn, if it has one, and frees its follower.
fn Keeper.cancel_turn(edit self, bus: Int) -> Instruction? {
  claim keeps_records(old self, self, result) and names_real_turn(result, old @trips)

  turn = try @trips.get(bus)?.turn
  if @bus_relying_on(turn.follower) == bus { @trips[turn.follower].pickup = none }
  @trips[bus].turn = none

  order = Order.cancel_turn(CancelTurn { follower: turn.follower })
  Instruction { bus, stop: turn.stop, order, saves: 0, delays: 0 }
}
