// What's known about one bus on one trip.

import ./forecast { Course }
import ./reports { Load }
import ./route { TurnPoint }
import ./rules { Rules }
import ./units { Crowd, People, Seconds, StopIndex, Time, max_stops }

pub data Trip {
  is_last: Bool,
  // The first stop that the bus hasn't reported from or passed.
  next_stop: StopIndex,
  // When its stage began, which is the time of its latest arrival if it has made one.
  seen_at: Time,
  stage: Stage,
  // Its latest count on this trip, however old that is.
  load: Load?,
  // The total of the holds that it has been given on this trip, declined or not.
  held: Seconds,
  // The hold and the turn that it was given at its latest stop.
  hold: Hold,
  turn: Turn?,
  // The passengers that it was told to take from a bus that turned. This stays for the whole trip.
  pickup: Pickup?,
}
  // A bus has no count, hold or turn until it reports, and its counts are from stops behind it.
  where if stage is :running(_) {
    (load?.counted_at else 0) < next_stop
  } else {
    load is none and hold is :not_given and turn is none
  }

// How a bus comes to be on its way to its next stop.
pub type Stage =
  // The daemon has started it there, and it has yet to report.
  | started
  // It was sent as a spare that needs this long to get there, and has yet to report.
  | sent(Seconds)
  // It has reported from the stop before, and this is the running time from there.
  | running(Seconds)

// A declined hold isn't forgotten, since the bus may have stood for part of it.
pub type Hold = not_given | in_force(Seconds) | declined

pub data Turn { stop: StopIndex, point: TurnPoint, follower: Int }

pub data Pickup {
  stop: StopIndex,
  // There's none for a promise that came with the start, so it has no turn to call off.
  from_bus: Int?,
  passengers: People,
}

// Begins a trip, with no count and no order. Only a start can bring the last three along.
pub fn Trip.new(
  first_stop: StopIndex,
  time: Time,
  stage: Stage,
  is_last: Bool = false,
  held: Seconds = 0,
  pickup: Pickup? = none,
) -> Trip {
  require stage is not :running(_)

  Trip {
    is_last,
    next_stop: first_stop,
    seen_at: time,
    stage,
    load: none,
    held,
    hold: :not_given,
    turn: none,
    pickup,
  }
}

// Buses only go forward, so this also keeps a stop from being handled twice on one trip.
pub fn Trip.is_news(self, stop: Int, time: Time) -> Bool { stop >= @next_stop and time >= @seen_at }

// Returns the trip after an arrival at a stop that isn't the final one.
pub fn Trip.arrived(self, stop: StopIndex, time: Time, load: Load?, run: Seconds) -> Trip {
  require @next_stop <= stop < max_stops - 1
  require if load is some(count) { count.counted_at == stop }

  Trip {
    ..self,
    next_stop: stop + 1,
    seen_at: time,
    stage: :running(run),
    load: load else @load,
    hold: :not_given,
    turn: none,
  }
}

// Returns the count that came with its latest arrival.
pub fn Trip.fresh_load(self) -> Load? {
  load = try @load
  if load.counted_at + 1 == @next_stop { load } else { none }
}

// Returns the people aboard after its latest stop, with any that it took from a bus that turned and
// hasn't counted since.
pub fn Trip.crowd(self, rules: Rules) -> Crowd {
  aboard = @load?.aboard else rules.assumed_aboard
  if @pickup is some(pickup) and (@load?.counted_at else 0) <= pickup.stop < @next_stop {
    aboard + pickup.passengers
  } else {
    aboard
  }
}

// Returns whether an arrival at this stop shows how long the road from the one before takes. It
// doesn't after a hold, since there's no telling how long the bus really stood.
pub fn Trip.times_the_run_to(self, stop: StopIndex) -> Bool {
  @stage is :running(_) and stop == @next_stop and @hold is :not_given and @turn is none
}

// Returns the first stop that the bus has called at since its latest report, if it's now at `stop`.
pub fn Trip.first_call_toward(self, stop: StopIndex) -> StopIndex {
  if @turn is some(turn) and stop >= turn.point.rejoin_at {
    turn.point.rejoin_at
  } else {
    @next_stop
  }
}

// Returns whether an arrival at this stop shows that the driver didn't turn back as told.
pub fn Trip.ignored_turn(self, stop: StopIndex) -> Bool {
  @turn is some(turn) and stop < turn.point.rejoin_at
}

// A bus that has reported from the stop itself may already have left it.
pub fn Trip.is_coming_to(self, stop: StopIndex) -> Bool { @next_stop <= stop and @turn is none }

// Returns whether people are standing at a stop, waiting for this bus in particular.
pub fn Trip.is_awaited(self) -> Bool { @pickup is some(pickup) and @next_stop <= pickup.stop }

// Returns where the bus is expected next. One that's overdue may arrive at any moment.
pub fn Trip.course(self, now: Time) -> Course {
  Course { stop: @turn?.point.rejoin_at else @next_stop, time: max(@due(), now) }
}

// Returns whether there's no telling where the bus is. One whose time was garbled into the future
// would never be overdue, though its true reports are refused as stale.
pub fn Trip.is_lost(self, now: Time, rules: Rules) -> Bool {
  now > @due() + rules.lost_after or rules.is_far_ahead(@seen_at, now)
}

// Returns when the bus should reach the next stop that it calls at, which may be in the past.
pub fn Trip.due(self) -> Int {
  match @stage {
    :started => @seen_at
    :sent(seconds) => @seen_at + seconds
    :running(run) => {
      if @turn is some(turn) { return @seen_at + turn.point.seconds }
      @seen_at + run + if @hold is :in_force(seconds) { seconds } else { 0 }
    }
  }
}
