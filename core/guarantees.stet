// The terms that the keeper's claims are stated in. They're written from the rules in NOTES.md, and
// call none of the code that they judge, even where the two look alike. Otherwise one slip would
// change both. They're grouped by subject: first the reports and records, and then each order.

import ./forecast { Gap }
import ./instructions { Instruction, TurnBack }
import ./reports { Arrival, Decline, Promise, ReportKey, Start }
import ./rests { Rests }
import ./route { StopToday }
import ./rules { Rules }
import ./spares { Standby }
import ./trip { Pickup, Trip }
import ./units { Time }

// Reading an instruction

spec fn seconds_held(given: Instruction?) -> Int {
  if given is some(instruction) and instruction.order is :hold(seconds) { seconds } else { 0 }
}

pub spec fn is_hold_or_turn(given: Instruction?) -> Bool {
  given is some(instruction) and instruction.order is :hold(_) | :turn_back(_)
}

pub spec fn calls_off(given: Instruction?, bus: Int) -> Bool {
  given is some(instruction) and instruction.order is :cancel_turn(_) and instruction.bus == bus
}

// Which reports are accepted

pub spec fn is_time(time: Int) -> Bool { 0 <= time <= 1_000_000_000_000 }

pub spec fn is_duration(seconds: Int) -> Bool { 0 <= seconds <= 86_400 }

// Whether all of a start's numbers are in range.
pub spec fn is_in_range(start: Start, stop_count: Int) -> Bool {
  is_time(start.time)
    and 0 <= start.stop < stop_count
    and is_duration(start.already_held)
    and (if start.promise is some(promise) {
      0 <= promise.stop < stop_count and 0 <= promise.passengers <= 1000
    })
    and (if start.rest_ends_at is some(end) { is_time(end) })
}

// Whether an arrival could be the next on this trip, and all its numbers are in range.
pub spec fn fits_trip(arrival: Arrival, trip: Trip, stop_count: Int) -> Bool {
  trip.next_stop <= arrival.stop < stop_count
    and trip.seen_at <= arrival.time <= 1_000_000_000_000
    and (if arrival.count is some(count) { 0 <= count.aboard <= 1000 and 0 <= count.room <= 1000 })
}

// Whether a decline's time is in range, and its driver has an instruction in force for that stop
// that had been given by then. An instruction is given at its bus's latest arrival or start.
pub spec fn may_decline(decline: Decline, trips: Map<Int, Trip>) -> Bool {
  trip = trips.get(decline.bus) else return false
  is_held = trip.hold is :in_force(_) and trip.next_stop == decline.stop + 1
  is_turning = trip.turn is some(turn) and turn.stop == decline.stop
  is_sent = trip.stage is :sent(_) and trip.next_stop == decline.stop and not trip.is_last
  is_following = trip.pickup is some(pickup)
    and pickup.stop == decline.stop
    and pickup.from_bus is some(turning)
    and relies_on(trips, turning, decline.bus)
    and trips[turning].seen_at <= decline.time
  is_own = (is_held or is_turning or is_sent) and trip.seen_at <= decline.time
  is_time(decline.time) and (is_own or is_following)
}

// Whether a set of accepted reports has gained this one, and is otherwise the same.
pub spec fn adds_report(before: Set<ReportKey>, after: Set<ReportKey>, added: ReportKey) -> Bool {
  every key: ReportKey { after.has(key) == (key == added or before.has(key)) }
}

// What a trip records

// Whether nothing has been reported or ordered on a trip.
pub spec fn is_blank(trip: Trip) -> Bool {
  trip.load is none
    and trip.stage is not :running(_)
    and trip.hold is :not_given
    and trip.turn is none
    and trip.pickup is none
}

// Whether what the rules rely on is still recorded, for a bus that hasn't reported in between.
pub spec fn is_same_record(before: Trip, after: Trip) -> Bool {
  after == Trip { ..before, is_last: after.is_last, turn: after.turn, pickup: after.pickup }
    and (after.is_last or not before.is_last)
}

// Whether each trip but one bus's goes on with the same record. A new one is blank, and is that
// bus's or the instructed one's. Only that bus's may begin with a promise.
pub spec fn keeps_trips(
  before: Map<Int, Trip>,
  after: Map<Int, Trip>,
  given: Instruction?,
  apart_from: Int?,
) -> Bool {
  (every bus, was in before {
    apart_from == bus
      or (after.get(bus) is some(trip)
        and is_same_record(was, trip)
        and keeps_turn(bus, was, trip, given))
  })
    and every bus, trip in after {
      before.has(bus)
        or (apart_from == bus and is_blank(Trip { ..trip, pickup: none }))
        or (given?.bus == bus and is_blank(trip))
    }
}

// Whether a new trip has just the promise that its start gave, with no turn behind it.
pub spec fn records_promise(trip: Trip, given: Promise?) -> Bool {
  promise = given else return trip.pickup is none
  trip.pickup is some(pickup)
    and pickup.stop == promise.stop
    and pickup.from_bus is none
    and pickup.passengers == promise.passengers
}

// Whether a trip records an arrival and the hold that was ordered there. Since its next stop is now
// past this one, no later report from this stop will be accepted.
pub spec fn records_arrival(
  before: Trip,
  after: Trip,
  arrival: Arrival,
  given: Instruction?,
  stops: [StopToday],
) -> Bool {
  after.held == before.held + seconds_held(given)
    and match after.hold {
      :in_force(seconds) => seconds == seconds_held(given) and seconds > 0
      :not_given => seconds_held(given) == 0
      :declined => false
    }
    and after.stage is :running(run)
    and stops.get(arrival.stop)?.run == run
    and before.next_stop <= arrival.stop
    and after.next_stop == arrival.stop + 1
    and after.seen_at == arrival.time
    and after.is_last == before.is_last
    and records_turn(after, given)
    and match arrival.count {
      some(count) => after.load is some(load)
        and load.aboard == count.aboard
        and load.room == count.room
        and load.counted_at == arrival.stop
      none => after.load == before.load
    }
}

// Whether a trip has dropped any hold at the stop that its driver declined, and kept the rest.
pub spec fn records_decline(before: Trip, after: Trip, stop: Int) -> Bool {
  is_held_there = before.hold is :in_force(_) and before.next_stop == stop + 1
  is_same_record(if is_held_there { Trip { ..before, hold: :declined } } else { before }, after)
}

// What the route records

// Whether two lists of stops have the same plan, apart from the demand.
pub spec fn is_same_plan(before: [StopToday], after: [StopToday]) -> Bool {
  after.size == before.size and every at in 0..after.size {
    after[at].plan.run == before[at].plan.run
      and after[at].plan.can_hold == before[at].plan.can_hold
      and after[at].plan.turn == before[at].plan.turn
  }
}

// Whether the running times are the same, apart from the one that leads to the stop `learned_at`.
pub spec fn keeps_runs(before: [StopToday], after: [StopToday], learned_at: Int?) -> Bool {
  after.size == before.size
    and every at in 0..after.size { learned_at == at + 1 or after[at].run == before[at].run }
}

// Whether an arrival has moved the running time that leads to its stop a quarter of the way toward
// what the bus took. It only may if the bus came from the stop before, with no hold or turn.
pub spec fn learns_run(
  before: [StopToday],
  after: [StopToday],
  trip: Trip,
  arrival: Arrival,
) -> Bool {
  if trip.stage is not :running(_)
      or trip.next_stop != arrival.stop
      or trip.hold is not :not_given
      or trip.turn is not none {
    return keeps_runs(before, after, none)
  }

  was = before.get(arrival.stop - 1) else return false
  took = min(max(arrival.time - trip.seen_at, was.plan.run / 3), min(was.plan.run * 3, 86_400))
  keeps_runs(before, after, arrival.stop)
    and -2 <= 4 * (after[arrival.stop - 1].run - was.run) - (took - was.run) <= 2
}

// The time that stands as the latest once another is reported. It's the later of the two, unless
// the known one is so much later that it may have been garbled.
pub spec fn standing_time(known: Time?, reported: Int, rules: Rules) -> Int {
  if known is some(time) and 0 <= time - reported <= rules.lost_after { time } else { reported }
}

// Whether a latest time has been kept or moved on, or else replaced by one that's far older.
pub spec fn is_not_put_back(before: Time?, after: Time?, rules: Rules) -> Bool {
  was = before else return true
  after is some(time) and (time >= was or was - time > rules.lost_after)
}

// Whether an arrival's time is weighed against its stop's last service, and no other is put back.
pub spec fn records_service(
  before: [StopToday],
  after: [StopToday],
  arrival: Arrival,
  rules: Rules,
) -> Bool {
  after.size == before.size and every at in 0..after.size {
    if at == arrival.stop {
      after[at].served_at == standing_time(before[at].served_at, arrival.time, rules)
    } else if before[at].served_at is some(was) {
      after[at].served_at is some(time) and time >= was
    }
  }
}

// Where a bus is expected, and when

// How long after its latest report a bus is due at the next stop that it calls at.
spec fn due_in(trip: Trip) -> Int {
  if trip.stage is :sent(seconds) { return seconds }
  if trip.turn is some(turn) { return turn.point.seconds }

  hold = if trip.hold is :in_force(seconds) { seconds } else { 0 }
  if trip.stage is :running(run) { hold + run } else { hold }
}

// Whether a bus is long overdue, or known only by a report from far in the future.
spec fn is_lost(trip: Trip, time: Int, rules: Rules) -> Bool {
  not -rules.lost_after <= time - trip.seen_at <= due_in(trip) + rules.lost_after
}

// Whether a bus has yet to report from an arrival's stop, and isn't due there until that second or
// later. One that's turning back doesn't call there.
spec fn is_expected_at(trip: Trip, arrival: Arrival, stops: [StopToday]) -> Bool {
  trip.next_stop <= arrival.stop <= stops.size
    and trip.turn is none
    and trip.seen_at + due_in(trip) + stops[trip.next_stop..arrival.stop].sum(stop => stop.run)
      >= arrival.time
}

// How long after an arrival the follower is expected at the same stop, by these running times.
spec fn wait_for(follower: Trip, arrival: Arrival, stops: [StopToday]) -> Int {
  if not follower.next_stop <= arrival.stop <= stops.size { return 0 }

  at_next_stop = follower.seen_at + due_in(follower)
  max(at_next_stop - arrival.time, 0)
    + stops[follower.next_stop..arrival.stop].sum(stop => stop.run)
}

// The running time from a stop to the final one.
pub spec fn time_to_final(stops: [StopToday], from: Int) -> Int {
  if 0 <= from < stops.size { stops[from..stops.size - 1].sum(stop => stop.run) } else { 0 }
}

// When a bus on a trip is expected to have finished both it and the layover, as of `time`.
spec fn ready_at(trip: Trip, time: Int, stops: [StopToday], rules: Rules) -> Int {
  heading_for = if trip.turn is some(turn) { turn.point.rejoin_at } else { trip.next_stop }
  max(trip.seen_at + due_in(trip), time) + time_to_final(stops, heading_for) + rules.min_layover
}

// Holds

// Whether a hold that answers an arrival keeps the rules, going by the trip as it was before. It's
// a whole number of steps within the limits, and saves more than the delay that it causes. It
// doesn't block the road, or keep the bus from passengers who were put off for it.
pub spec fn is_allowed_hold(
  given: Instruction,
  seconds: Int,
  arrival: Arrival,
  trip: Trip,
  stops: [StopToday],
  rules: Rules,
) -> Bool {
  given.stop == arrival.stop
    and seconds % rules.hold_step == 0
    and rules.min_hold <= seconds <= rules.max_hold_per_stop
    and trip.held + seconds <= rules.max_hold_per_trip
    and given.delays == kept_waiting(trip, arrival, rules) * seconds
    and given.saves * 100 > given.delays * rules.aboard_weight_percent
    and stops.get(arrival.stop) is some(stop)
    and stop.plan.can_hold
    and (if trip.pickup is some(pickup) { pickup.stop <= arrival.stop })
}

// How many people a hold at this arrival would delay. Those who were put off for the bus are only
// in a count from a later stop than theirs. With no count on its trip, it has `assumed_aboard`.
spec fn kept_waiting(trip: Trip, arrival: Arrival, rules: Rules) -> Int {
  (counted, counted_at) = if arrival.count is some(count) {
    (count.aboard, arrival.stop)
  } else if trip.load is some(load) {
    (Int(load.aboard), Int(load.counted_at))
  } else {
    (Int(rules.assumed_aboard), 0)
  }

  pickup = trip.pickup else return counted
  if counted_at > pickup.stop { counted } else { counted + pickup.passengers }
}

// Ordering a turn

// Whether a turn that answers an arrival keeps the rules, going by the trips as they were before.
// The bus is neither the day's last nor a follower itself. Another can take its passengers, and is
// still expected and close behind. The turn saves more than it costs them.
pub spec fn is_allowed_turn(
  given: Instruction,
  turn: TurnBack,
  arrival: Arrival,
  trips: Map<Int, Trip>,
  stops: [StopToday],
  rules: Rules,
) -> Bool {
  trip = trips.get(arrival.bus) else return false
  follower = trips.get(turn.follower) else return false
  wait = wait_for(follower, arrival, stops)
  given.stop == arrival.stop
    and stops.get(arrival.stop)?.plan.turn?.rejoin_at == turn.rejoin_at
    and not trip.is_last
    and trip.pickup is none
    and turn.follower != arrival.bus
    and can_take(follower, turn, arrival, rules)
    and is_expected_at(follower, arrival, stops)
    and wait <= rules.close_behind
    and given.delays == turn.passengers * wait
    and given.saves > given.delays + turn.passengers * rules.transfer_penalty + rules.min_turn_gain
}

// Whether the follower of a turn was behind the stop, free, and had just reported enough room.
spec fn can_take(follower: Trip, turn: TurnBack, arrival: Arrival, rules: Rules) -> Bool {
  follower.load is some(load)
    and load.counted_at == follower.next_stop - 1
    and load.room >= turn.passengers + rules.room_margin
    and 0 <= arrival.time - follower.seen_at <= rules.max_count_age
    and follower.next_stop <= arrival.stop
    and follower.turn is none
    and follower.pickup is none
}

// Whether the passengers of a turn have a bus besides the follower still to come. They need one
// once the day's last bus has been named.
pub spec fn has_second_bus(
  turn: TurnBack,
  arrival: Arrival,
  trips: Map<Int, Trip>,
  stops: [StopToday],
  rules: Rules,
) -> Bool {
  any bus, trip in trips {
    bus != arrival.bus
      and bus != turn.follower
      and is_expected_at(trip, arrival, stops)
      and not is_lost(trip, arrival.time, rules)
  }
}

// Whether the follower of a turn that has just been ordered is now bound to take its passengers.
pub spec fn promises_room(given: Instruction, turn: TurnBack, trips: Map<Int, Trip>) -> Bool {
  trips.get(turn.follower)?.pickup
    == Pickup { stop: given.stop, from_bus: given.bus, passengers: turn.passengers }
}

// Whether a trip has the turn that has just been ordered, and otherwise none.
pub spec fn records_turn(trip: Trip, given: Instruction?) -> Bool {
  if given is some(instruction) and instruction.order is :turn_back(ordered) {
    trip.turn is some(turn)
      and turn.stop == instruction.stop
      and turn.follower == ordered.follower
      and turn.point.rejoin_at == ordered.rejoin_at
  } else {
    trip.turn is none
  }
}

// Keeping a turn, or calling it off

// Whether a bus has the turn that it had, unless that has just been called off.
pub spec fn keeps_turn(bus: Int, before: Trip, after: Trip, given: Instruction?) -> Bool {
  after.turn == if calls_off(given, bus) { none } else { before.turn }
}

// Whether each bus that had promised its room still has. It's freed if that very turn has just been
// called off, and it hasn't yet reached the passengers.
pub spec fn keeps_promises(
  before: Map<Int, Trip>,
  after: Map<Int, Trip>,
  given: Instruction?,
) -> Bool {
  every bus, trip in after {
    if before.get(bus) is some(was) and was.pickup is some(pickup) {
      is_freed = pickup.from_bus is some(turning)
        and calls_off(given, turning)
        and relies_on(before, turning, bus)
      trip.pickup == if is_freed { none } else { was.pickup }
    }
  }
}

// Whether a bus is still turning back, and its passengers are still waiting for this follower.
pub spec fn relies_on(trips: Map<Int, Trip>, bus: Int, follower: Int) -> Bool {
  trips.get(bus) is some(turning)
    and turning.turn is some(turn)
    and turn.follower == follower
    and trips.get(follower) is some(trip)
    and trip.pickup is some(pickup)
    and pickup.stop == turn.stop
    and pickup.from_bus == bus
    and trip.next_stop <= turn.stop
}

// Whether a bus that was told to turn back has reported from a stop that it should have left out.
pub spec fn skips_turn(trip: Trip, arrival: Arrival) -> Bool {
  trip.turn is some(turn) and arrival.stop < turn.point.rejoin_at
}

// Whether an instruction that calls off a turn names the stop and the follower of a real one.
pub spec fn names_real_turn(given: Instruction?, trips: Map<Int, Trip>) -> Bool {
  instruction = given else return true
  :cancel_turn(canceled) = instruction.order else return true
  trips.get(instruction.bus) is some(trip)
    and trip.turn is some(turn)
    and turn.stop == instruction.stop
    and turn.follower == canceled.follower
}

// Spares

// Whether an instruction sends a bus that was standing by to the stop that it was offered for,
// saves enough, and has begun the bus's trip from there at this time.
pub spec fn sends_spare(
  given: Instruction,
  spares: Map<Int, Standby>,
  trips: Map<Int, Trip>,
  time: Int,
  rules: Rules,
) -> Bool {
  given.order is :enter_service
    and spares.get(given.bus) is some(spare)
    and given.stop == spare.stop
    and given.saves > rules.min_spare_saving
    and given.delays == 0
    and trips.get(given.bus) is some(trip)
    and trip.next_stop == spare.stop
    and trip.seen_at == time
    and trip.stage == :sent(spare.seconds)
    and trip.held == 0
    and not trip.is_last
}

// Whether there's a bus on each side of a gap, and they're far enough apart for a spare.
pub spec fn is_wide_gap(gap: Gap?, headway: Int, rules: Rules) -> Bool {
  gap?.ahead is some(ahead)
    and gap?.behind is some(behind)
    and (ahead + behind) * 100 >= headway * rules.spare_gap_percent
}

// Rests

// Whether a driver who declined at `time` has a full rest from then, and has lost none of another.
pub spec fn begins_rest(before: Rests, after: Rests, bus: Int, time: Int, rules: Rules) -> Bool {
  after.end(bus) == max(before.end(bus), time + rules.rest_after_decline)
}

// Whether an instruction asks nothing of a driver who's resting.
pub spec fn respects_rests(given: Instruction?, rests: Rests, time: Int) -> Bool {
  instruction = given else return true
  match instruction.order {
    :hold(_) | :enter_service => rests.end(instruction.bus) <= time
    :turn_back(turn) => rests.end(instruction.bus) <= time and rests.end(turn.follower) <= time
    :cancel_turn(_) => true
  }
}

// Bookings and departures

// Whether a booked bus that has just been held, or sent as a spare, is still expected to have its
// whole layover and leave on time.
pub spec fn respects_booking(
  given: Instruction?,
  bookings: Map<Int, Time>,
  trips: Map<Int, Trip>,
  stops: [StopToday],
  rules: Rules,
) -> Bool {
  instruction = given else return true
  if instruction.order is :turn_back(_) | :cancel_turn(_) { return true }

  booked = bookings.get(instruction.bus) else return true
  trips.get(instruction.bus) is some(trip) and ready_at(trip, trip.seen_at, stops, rules) <= booked
}

// When a booked bus on a trip is expected to leave again, unless it's lost.
pub spec fn leaves_after_trip(
  booked: Int,
  trip: Trip,
  time: Int,
  stops: [StopToday],
  rules: Rules,
) -> Int? {
  if is_lost(trip, time, rules) { return none }
  max(booked, ready_at(trip, time, stops, rules))
}

// When one that's off the road is expected to leave, unless that's long overdue.
pub spec fn leaves_off_road(
  booked: Int,
  finished_at: Time?,
  time: Int,
  headway: Int,
  rules: Rules,
) -> Int? {
  due = if finished_at is some(end) { max(booked, end + rules.min_layover) } else { booked }
  if time - due > rules.lost_after { none } else { leaves_if_due(due, time, headway) }
}

// When a bus is expected to leave if only the start before it is known.
pub spec fn leaves_by_headway(latest: Time?, time: Int, headway: Int, rules: Rules) -> Int? {
  started = try latest
  if started - time > rules.lost_after { return time + headway }
  leaves_if_due(started + headway, time, headway)
}

// A departure that's overdue is expected after as long again, up to a headway.
spec fn leaves_if_due(due: Int, time: Int, headway: Int) -> Int {
  overdue = time - due
  if overdue > 0 { time + min(overdue, headway) } else { due }
}
