// What's known about one bus on one trip.

import ./forecast { Course }
import ./reports { Load }
import ./route { TurnPoint }
import ./rules { Rules }
import ./units { Crowd, People, Seconds, StopIndex, Time, max_stops }

pub data Trip {
  is_last: Bool,
  // The first stop that the bus hasn't reported from or passed.
  next_stop: StopIndex,
  // The time of its latest arrival, or of its start.
  seen_at: Time,
  // The running time from there to next_stop. There's none until its first arrival.
  run: Seconds? = none,
  // The count that came with its latest arrival.
  load: Load? = none,
  // The passengers at its latest count, however old that is.
  aboard: People,
  // The stop that it was pulling in at for that count.
  counted_at: StopIndex = 0,
  // The total of the holds that it has been given on this trip.
  held: Seconds,
  // For a spare that's on its way to its first stop, how long that takes.
  entry: Seconds? = none,
  // The hold that it was given at its latest stop, unless the driver has declined it.
  hold: Seconds? = none,
  // Whether it was given one there. It may have stood for part of a hold before declining.
  was_held: Bool = false,
  // The turn that it was told to make at its latest stop.
  turn: Turn? = none,
  // The passengers that it was told to take from a bus that turned. This stays for the whole trip.
  pickup: Pickup? = none,
} where (run is none or next_stop > 0) and (entry is none or load is none)

pub data Turn { stop: StopIndex, point: TurnPoint, follower: Int }

pub data Pickup {
  stop: StopIndex,
  // There's none for a promise that came with the start, so it has no turn to call off.
  from_bus: Int?,
  passengers: People,
}

// Buses only go forward, so this also keeps a stop from being handled twice on one trip.
pub fn Trip.is_news(self, stop: Int, time: Time) -> Bool { stop >= @next_stop and time >= @seen_at }

// Returns the trip after an arrival at a stop that isn't the final one.
pub fn Trip.arrived(self, stop: StopIndex, time: Time, load: Load?, run: Seconds) -> Trip {
  require stop + 1 < max_stops

  Trip {
    ..self,
    next_stop: stop + 1,
    seen_at: time,
    run,
    load,
    aboard: load?.aboard else @aboard,
    counted_at: if load is none { @counted_at } else { stop },
    entry: none,
    hold: none,
    was_held: false,
    turn: none,
  }
}

// Returns the people aboard after its latest stop, with any that it took from a bus that turned and
// hasn't counted since.
pub fn Trip.crowd(self) -> Crowd {
  if @pickup is some(pickup) and @counted_at <= pickup.stop < @next_stop {
    @aboard + pickup.passengers
  } else {
    @aboard
  }
}

// Returns whether an arrival at this stop shows how long the road from the one before takes. It
// doesn't after a hold, since there's no telling how long the bus really stood.
pub fn Trip.times_the_run_to(self, stop: StopIndex) -> Bool {
  @run is not none and stop == @next_stop and not @was_held and @turn is none
}

// Returns the first stop that the bus has called at since its latest report, if it's now at `stop`.
pub fn Trip.first_call_toward(self, stop: StopIndex) -> StopIndex {
  if @turn is some(turn) and stop >= turn.point.rejoin_at {
    turn.point.rejoin_at
  } else {
    @next_stop
  }
}

// Returns whether an arrival at this stop shows that the driver didn't turn back as told.
pub fn Trip.ignored_turn(self, stop: StopIndex) -> Bool {
  @turn is some(turn) and stop < turn.point.rejoin_at
}

// A bus that has reported from the stop itself may already have left it.
pub fn Trip.is_coming_to(self, stop: StopIndex) -> Bool { @next_stop <= stop and @turn is none }

// Returns whether people are standing at a stop, waiting for this bus in particular.
pub fn Trip.is_awaited(self) -> Bool { @pickup is some(pickup) and @next_stop <= pickup.stop }

// Returns where the bus is expected next. One that's overdue may arrive at any moment.
pub fn Trip.course(self, now: Time) -> Course {
  Course { stop: @turn?.point.rejoin_at else @next_stop, time: max(@due(), now) }
}

// Returns whether there's no telling where the bus is. One whose time was garbled into the future
// would never be overdue, though its true reports are refused as stale.
pub fn Trip.is_lost(self, now: Time, rules: Rules) -> Bool {
  now > @due() + rules.lost_after or rules.is_far_ahead(@seen_at, now)
}

// Returns when the bus should reach the next stop that it calls at, which may be in the past.
pub fn Trip.due(self) -> Int {
  if @entry is some(seconds) { return @seen_at + seconds }
  if @turn is some(turn) { return @seen_at + turn.point.seconds }
  @seen_at + (@hold else 0) + (@run else 0)
}
