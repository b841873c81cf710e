// The line, the shorthand and the scenes that the example tests share.

import /core/instructions { Instruction }
import /core/reports { Arrival, Count, Promise, Start }
import /core/route { Stop }
import /core/rules { Rules }
import /spacing { Keeper }

// The line

// Eleven stops, 100 seconds apart, with a rider every ten seconds at each.
pub fn plain_stops() -> List<Stop> { List.filled(11, Stop { run: 100, riders_per_hour: 360 }) }

pub fn plain_keeper(rules: Rules = Rules {}, stops: [Stop] = plain_stops()) -> Keeper {
  Keeper.new(stops, 300, rules)
}

// Making reports

// Returns the answer to an arrival, which only has a count if `aboard` is given.
pub fn report(
  edit keeper: Keeper,
  bus: Int,
  stop: Int,
  time: Int,
  aboard: Int? = none,
  room: Int = 0,
) -> Instruction? {
  count = aboard.map(people => Count { aboard: people, room })
  keeper.arrive(Arrival { bus, stop, time, count })
}

// Starts a bus, and returns the answer to its arrival at the same stop and time.
pub fn place(
  edit keeper: Keeper,
  bus: Int,
  stop: Int,
  time: Int,
  aboard: Int? = none,
  room: Int = 0,
  is_last: Bool = false,
  already_held: Int = 0,
  promise: Promise? = none,
  rest_ends_at: Int? = none,
) -> Instruction? {
  keeper.start_trip(Start { bus, stop, time, is_last, already_held, promise, rest_ends_at })
  report(edit keeper, bus, stop, time, aboard, room)
}

// Scenes

// Bus 1 has called at every stop, and reached the final one at 1000.
pub fn after_a_trip() -> Keeper {
  var keeper = plain_keeper()
  keeper.start_trip(Start { bus: 1, stop: 0, time: 0 })
  for stop in 0..=10 { expect report(edit keeper, 1, stop, stop * 100) is none }
  keeper
}
