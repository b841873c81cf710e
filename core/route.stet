// The route as it was planned, and what today's reports have shown about it.

import ./rules { Rules }
import ./units { RidersPerHour, Seconds, StopIndex, Time, day, max_stops }

// A place on the route. A line that goes out and back lists the stops of both directions.
pub data Stop {
  // The usual time from arriving here to arriving at the next stop.
  run: Seconds,
  // How many people come here to board. Nobody boards at the final stop.
  riders_per_hour: RidersPerHour,
  // Whether a bus can stand here without blocking the road.
  can_hold: Bool = true,
  // Where a bus goes if it turns back here. Leave it out where a bus can't turn.
  turn: TurnPoint? = none,
}

// A way across from one direction of the route to the other.
pub data TurnPoint {
  // The stop at which the bus goes back into service. It has to skip at least one.
  rejoin_at: StopIndex,
  // The time that it takes to empty the bus and get there.
  seconds: Seconds,
}

pub type BadRoute = too_few_stops | too_many_stops | bad_turn_point

pub data StopToday {
  plan: Stop,
  // The running time to the next stop, as learned from the latest buses.
  run: Seconds,
  // When a bus was last here, by its report or worked back from its next one. It's never a guess,
  // but it may be garbled, so estimates have to read it through known_service.
  served_at: Time? = none,
}

// Returns the stop's last service, unless that's so far in the future that it must be garbled. Gaps
// go by this alone, and savings fill in the rest with estimated_services.
pub fn StopToday.known_service(self, now: Time, rules: Rules) -> Time? {
  time = try @served_at
  if rules.is_far_ahead(time, now) { none } else { time }
}

pub type Route { pub readonly stops: List<StopToday> } where 2 <= stops.size <= max_stops
  claim every stop in @stops {
    if stop.plan.turn is some(point) { point.rejoin_at < @stops.size }
  }
  // No report, however wrong, takes a running time far from the plan.
  claim every stop in @stops { stop.plan.run / 3 <= stop.run <= stop.plan.run * 3 }

pub fn Route.new(stops: [Stop]) -> Route fails BadRoute {
  if stops.size < 2 { fail :too_few_stops }
  if stops.size > max_stops { fail :too_many_stops }
  for at, stop in stops {
    if stop.turn is some(point) and not at + 1 < point.rejoin_at < stops.size {
      fail :bad_turn_point
    }
  }

  Route { stops: stops.map(plan => StopToday { plan, run: plan.run }) }
}

pub fn Route.final_stop(self) -> Int { @stops.size - 1 }

pub type Offset = Int where 0 <= it <= day * max_stops

// Returns the running time from the first stop to each stop.
pub fn Route.offsets(self) -> List<Offset> {
  claim result.size == @stops.size
  claim every at in 0..@stops.size { result[at] == @stops[..at].sum(stop => stop.run) }

  var offsets = List<Offset>(), total = 0
  for stop in @stops {
    offsets.push(total)
    total += stop.run
  }

  offsets
}

pub fn Route.running_time(self, from: StopIndex, to: StopIndex) -> Offset {
  require from <= to < @stops.size

  @stops[from..to].sum(stop => stop.run)
}

// Records that a bus reported from a stop.
pub fn Route.serve(edit self, stop: StopIndex, time: Time, rules: Rules) {
  require stop < @stops.size
  claim @stops.size == old @stops.size
  claim every at in 0..@stops.size { @stops[at].run == (old @stops)[at].run }

  // So whatever was ordered just before this still goes by the right running times.
  claim every from in 0..@stops.size {
    every to in from..=@stops.size {
      @stops[from..to].sum(each => each.run) == (old @stops)[from..to].sum(each => each.run)
    }
  }

  claim @stops[stop].served_at == rules.latest_of((old @stops)[stop].served_at, time)

  @stops[stop].served_at = rules.latest_of(@stops[stop].served_at, time)
}

// Records that a bus called at each stop from `first` on its way to `reached`, where it was at
// `time`. The reports from those stops were lost, so their times are worked out backward.
pub fn Route.serve_unheard(edit self, first: StopIndex, reached: StopIndex, time: Time) {
  require reached < @stops.size
  claim @stops.size == old @stops.size
  claim every at in 0..@stops.size { @stops[at].plan == (old @stops)[at].plan }
  claim every at in 0..@stops.size { @stops[at].run == (old @stops)[at].run }
  claim @stops[reached].served_at == (old @stops)[reached].served_at
  claim every at in 0..@stops.size {
    if (old @stops)[at].served_at is some(was) { @stops[at].served_at is some(now) and now >= was }
  }

  var passed_at = time
  for at in reverse first..reached {
    edit stop = @stops[at]
    passed_at = max(passed_at - stop.run, 0)
    stop.served_at = max(stop.served_at else 0, passed_at)
  }
}

// Moves the running time from `stop` a quarter of the way toward what one bus just took.
pub fn Route.learn_run(edit self, stop: StopIndex, seconds: Time) {
  require stop < @stops.size

  // One breakdown or one wrong clock shouldn't spoil the forecast for every other bus.
  edit today = @stops[stop]
  believable = seconds.clamp(today.plan.run / 3, min(today.plan.run * 3, day))
  today.run = (today.run * 3 + believable + 2) / 4
}

pub fn Route.set_demand(edit self, stop: StopIndex, riders_per_hour: RidersPerHour) {
  require stop < @stops.size

  @stops[stop].plan.riders_per_hour = riders_per_hour
}
