// The line, the shorthand and the scenes that the example tests share.

import /core/instructions { Instruction }
import /core/reports { Arrival, Count, Promise, Spare, Start }
import /core/route { Stop }
import /core/rules { Rules }
import /spacing { Keeper }

// The line

// Eleven stops, 100 seconds apart, with a rider every ten seconds at each.
pub fn plain_stops() -> List<Stop> { List.filled(11, Stop { run: 100, riders_per_hour: 360 }) }

pub fn stops_without_holds() -> List<Stop> {
  plain_stops().map(stop => Stop { ..stop, can_hold: false })
}

// With no boarding time, gaps stay as they are, so that savings can be worked out by hand.
pub const steady = Rules { boarding_ms: 0 }

pub fn plain_keeper(rules: Rules = Rules {}, stops: [Stop] = plain_stops()) -> Keeper {
  Keeper.new(stops, 300, rules)
}

// Making reports

// Returns the answer to an arrival, which only has a count if `aboard` is given.
pub fn report(
  edit keeper: Keeper,
  bus: Int,
  stop: Int,
  time: Int,
  aboard: Int? = none,
  room: Int = 0,
) -> Instruction? {
  count = aboard.map(people => Count { aboard: people, room })
  keeper.arrive(Arrival { bus, stop, time, count })
}

// Starts a bus, and returns the answer to its arrival at the same stop and time.
pub fn place(
  edit keeper: Keeper,
  bus: Int,
  stop: Int,
  time: Int,
  aboard: Int? = none,
  room: Int = 0,
  is_last: Bool = false,
  already_held: Int = 0,
  promise: Promise? = none,
  rest_ends_at: Int? = none,
) -> Instruction? {
  keeper.start_trip(Start { bus, stop, time, is_last, already_held, promise, rest_ends_at })
  report(edit keeper, bus, stop, time, aboard, room)
}

// A bus with this many aboard isn't worth holding, so a test can place it without getting a hold.
pub const too_many_to_hold = 1000

// Reading answers

pub fn seconds_held(instruction: Instruction?) -> Int {
  if instruction?.order is some(:hold(seconds)) { seconds } else { 0 }
}

// Returns a bus's gaps ahead and behind.
pub fn spacing_of(keeper: Keeper, bus: Int, as_of: Int) -> (Int?, Int?) {
  gap = keeper.gap(bus, as_of) else panic("the bus has stops left")
  (gap.ahead.map(seconds => Int(seconds)), gap.behind.map(seconds => Int(seconds)))
}

pub fn expect_departure(keeper: Keeper, bus: Int, as_of: Int, booked: Int, expected: Int?) {
  departure = keeper.departure(bus, as_of)
  expect departure.booked == booked and departure.expected.map(time => Int(time)) == expected
}

// Scenes

// Bus 1 has called at every stop, and reached the final one at 1000.
pub fn after_a_trip() -> Keeper {
  var keeper = plain_keeper()
  keeper.start_trip(Start { bus: 1, stop: 0, time: 0 })
  for stop in 0..=10 { expect report(edit keeper, 1, stop, stop * 100) is none }
  keeper
}

// A bus that's placed at stop 4 at 1000 will have these gaps, to bus 1 ahead and bus 2 behind.
pub fn catching_up(
  ahead: Int,
  behind: Int,
  rules: Rules = Rules {},
  stops: [Stop] = plain_stops(),
) -> Keeper {
  var keeper = plain_keeper(rules, stops)
  expect place(edit keeper, 1, 4, 1000 - ahead) is none

  // Bus 2 has reported from the last stop that it reached by 1000.
  stops_back = behind.ceil_div(100)
  expect place(edit keeper, 2, 4 - stops_back, 1000 + behind - stops_back * 100) is none
  keeper
}

// Bus 1 was at stop 5 at 1000, and bus 2 is expected there at 1800.
pub fn wide_gap(rules: Rules = steady) -> Keeper {
  var keeper = plain_keeper(rules)
  expect place(edit keeper, 1, 5, 1000) is none
  expect report(edit keeper, 1, 10, 1500) is none
  keeper.start_trip(Start { bus: 2, stop: 0, time: 1300 })
  keeper
}

// If it's sent at 1300, this spare reaches the middle of that gap.
pub const good_spare = Spare { bus: 50, stop: 5, seconds: 100 }
