// When a bus is turned back, which bus takes its passengers, and how a turn is called off.

import ./scenes {
  expect_departure, place, plain_keeper, plain_stops, report, seconds_held, spacing_of, steady,
  stops_without_holds, too_many_to_hold,
}
import /core/instructions { CancelTurn, Instruction, TurnBack }
import /core/reports { Arrival, Count, Decline, Promise, Start }
import /core/route { Stop, TurnPoint }
import /core/rules { Rules }
import /core/turns { may_turn }
import /spacing { Keeper, is_resting, route_of, trip_of }

// Adds a turning point that skips three stops.
fn turning_stops(take stops: List<Stop> = plain_stops(), at: Int = 3) -> List<Stop> {
  stops[at].turn = TurnPoint { rejoin_at: at + 4, seconds: 100 }
  stops
}

// Returns a keeper whose only bus so far has left the line empty. It was at stop 7 at 1100.
fn behind_a_gap(rules: Rules, stops: [Stop]) -> Keeper {
  var keeper = plain_keeper(rules, stops)
  expect place(edit keeper, 9, 0, 400) is none
  expect report(edit keeper, 9, 10, 1400) is none
  keeper
}

const middle_bus = Start { bus: 2, stop: 3, time: 1990 }
const rear_bus = Start { bus: 3, stop: 2, time: 1950 }

// At 2000, the middle bus will reach the turning point just behind bus 1, and far behind bus 9.
fn bunched(
  rules: Rules = steady,
  stops: [Stop] = turning_stops(),
  middle: Start = middle_bus,
) -> Keeper {
  var keeper = behind_a_gap(rules, stops)
  expect place(edit keeper, 1, 3, 1990) is none
  keeper.start_trip(middle)
  keeper
}

// Returns what the middle bus is told there on a line with no holds, if the rear bus has room.
fn order_in_bunch(
  middle: Start = middle_bus,
  rear: Start = rear_bus,
  rules: Rules = Rules {},
) -> Instruction? {
  var keeper = bunched(rules, turning_stops(stops_without_holds()), middle)
  keeper.start_trip(rear)
  expect report(edit keeper, 3, 2, 1950, aboard: 5, room: 70) is none
  report(edit keeper, 2, 3, 2000, aboard: 30, room: 40)
}

// Bus 2 has been told to turn back at stop 3, and leave its passengers for bus 3.
fn turning() -> Keeper {
  var keeper = bunched()
  expect place(edit keeper, 3, 2, 1950, aboard: too_many_to_hold, room: 80) is none
  expect follower_of(report(edit keeper, 2, 3, 2000, aboard: 20)) == 3
  keeper
}

// Bus 3 was empty at stop 2, and bus 2 has put off 70 passengers for it at stop 3.
fn picking_up(rules: Rules = steady) -> Keeper {
  var keeper = bunched(rules)
  expect seconds_held(place(edit keeper, 3, 2, 1950, aboard: 0, room: 80)) == 90
  expect follower_of(report(edit keeper, 2, 3, 2000, aboard: 70)) == 3
  expect report(edit keeper, 1, 5, 2130, aboard: 0) is none
  keeper
}

fn follower_of(instruction: Instruction?) -> Int? {
  if instruction?.order is some(:turn_back(turn)) { turn.follower } else { none }
}

const turn_is_off = Instruction {
  bus: 2,
  stop: 3,
  order: :cancel_turn(CancelTurn { follower: 3 }),
  saves: 0,
  delays: 0,
}

// Choosing a turn

test "the middle bus of a bunch turns back into the gap ahead of it" {
  var keeper = bunched()
  expect place(edit keeper, 3, 2, 1950, aboard: too_many_to_hold, room: 25) is none

  // It splits 1000 from 290 seconds at three stops, and not 10 from 50 at seven.
  turn = TurnBack { rejoin_at: 7, passengers: 20, follower: 3 }
  expect report(edit keeper, 2, 3, 2000, aboard: 20) == Instruction {
    bus: 2,
    stop: 3,
    order: :turn_back(turn),
    saves: 3 * 29_000 - 7 * 50,
    delays: 20 * 50,
  }

  expect spacing_of(keeper, 2, 2000) == (1000, 290)
}

test "no turn if the passengers would lose more than the others gain" {
  (aboard, is_turned) = each((361, true), (362, false))
  var keeper = bunched()
  expect place(edit keeper, 3, 2, 1950, aboard: too_many_to_hold, room: 1000) is none
  expect (follower_of(report(edit keeper, 2, 3, 2000, aboard)) == 3) == is_turned
}

test "a bus is turned even if its report from the stop before was lost" {
  var keeper = behind_a_gap(Rules { max_hold_per_stop: 0 }, turning_stops())
  expect place(edit keeper, 2, 1, 1800) is none
  if each(true, false) { expect report(edit keeper, 2, 2, 1900, aboard: 0) is none }

  expect place(edit keeper, 3, 1, 1900, aboard: too_many_to_hold, room: 80) is none
  expect place(edit keeper, 1, 4, 1990) is none
  expect follower_of(report(edit keeper, 2, 3, 2000, aboard: 75)) == 3
}

test "another bus's garbled time doesn't get passengers put off" {
  var keeper = plain_keeper(Rules { max_hold_per_stop: 0 }, turning_stops())
  expect place(edit keeper, 1, 0, 1100) is none
  expect report(edit keeper, 1, 9, 2000, aboard: 0) is none
  keeper.start_trip(Start { bus: 7, stop: 0, time: 1700 })
  expect report(edit keeper, 7, 0, 900_100, aboard: 0) is none
  if each(true, false) { expect keeper.withdraw(7) is none }

  expect place(edit keeper, 2, 2, 1900) is none
  expect place(edit keeper, 3, 2, 1950, aboard: too_many_to_hold, room: 80) is none
  expect report(edit keeper, 2, 3, 2000, aboard: 60) is none
}

test "the step changes nothing about a turn" {
  order = order_in_bunch(rules: Rules { hold_step: 60 })
  expect follower_of(order) == 3 and order?.delays == 1500
  expect order == order_in_bunch()
}

// What a turn changes

test "the stops that a turned bus skipped don't count as served" {
  var keeper = bunched()
  expect place(edit keeper, 3, 2, 1950, aboard: too_many_to_hold, room: 25) is none
  expect follower_of(report(edit keeper, 2, 3, 2000, aboard: 20)) == 3
  (stop, time) = each((7, 2100), (8, 2200))
  expect report(edit keeper, 2, stop, time, aboard: 0) is none
  expect route_of(keeper).stops[6].served_at == 1000 and route_of(keeper).stops[7].served_at == 2100
}

test "a bus that turns back counts as having served its turning point" {
  var keeper = behind_a_gap(Rules {}, turning_stops(stops_without_holds(), at: 4))
  expect place(edit keeper, 1, 4, 1900) is none
  expect place(edit keeper, 4, 3, 2050, aboard: 5, room: 70) is none
  expect spacing_of(keeper, 4, 2100) == (250, 650)

  order = place(edit keeper, 3, 4, 2100, aboard: 30, room: 40)
  expect follower_of(order) == 4 and order?.saves == 467_660 and order?.delays == 1500
  expect spacing_of(keeper, 4, 2100) == (50, 650)
}

test "a booking doesn't forbid a turn, which counts in the expected departure while it stands" {
  var keeper = bunched(Rules {}, turning_stops(stops_without_holds()))
  expect place(edit keeper, 3, 2, 1950, aboard: 5, room: 70) is none
  keeper.book(2, 2500)
  order = report(edit keeper, 2, 3, 2000, aboard: 30, room: 40)
  expect follower_of(order) == 3 and order == order_in_bunch()
  expect_departure(keeper, 2, as_of: 2000, booked: 2500, expected: 2520)

  expect keeper.decline(Decline { bus: 2, stop: 3, time: 2000 }) == turn_is_off
  expect_departure(keeper, 2, as_of: 2000, booked: 2500, expected: 2820)
}

// The follower

test "no turn without room for everyone, and the margin" {
  var keeper = bunched()
  expect place(edit keeper, 3, 2, 1950, aboard: too_many_to_hold, room: 24) is none
  expect follower_of(report(edit keeper, 2, 3, 2000, aboard: 20)) is none
}

test "no turn unless both buses sent a count with their latest reports" {
  var keeper = bunched()
  expect place(edit keeper, 3, 1, 1900, aboard: too_many_to_hold, room: 80) is none
  is_follower_silent = each(true, false)
  if is_follower_silent { _ = report(edit keeper, 3, 2, 1950) }

  count = if is_follower_silent { some(Count { aboard: 20, room: 0 }) } else { none }
  expect follower_of(keeper.arrive(Arrival { bus: 2, stop: 3, time: 2000, count })) is none
}

test "the follower has to be close behind, and its count recent" {
  (stop, time, is_turned) = each(
    (1, 1980, true),
    (1, 1981, false),  // It's 181 seconds away.
    (1, 1820, true),
    (1, 1819, false),  // Its count is 181 seconds old.
    (2, 1900, true),
    (2, 1899, false),  // It's overdue, so it may have gone by.
    (2, 2001, false),  // Its count is from the future.
    (3, 1995, false),  // It got to the stop first.
  )

  var keeper = bunched()
  expect place(edit keeper, 3, stop, time, aboard: too_many_to_hold, room: 80) is none
  expect (follower_of(report(edit keeper, 2, 3, 2000, aboard: 20)) == 3) == is_turned
}

test "the first bus with room is the follower, and it's promised only once" {
  var keeper = bunched(Rules { ..steady, min_turn_gain: 0, transfer_penalty: 0 })
  expect place(edit keeper, 3, 2, 1970, aboard: too_many_to_hold, room: 80) is none
  expect place(edit keeper, 4, 2, 1960, aboard: too_many_to_hold, room: 80) is none
  expect place(edit keeper, 5, 2, 1950, aboard: too_many_to_hold, room: 0) is none
  expect follower_of(report(edit keeper, 2, 3, 2000, aboard: 20)) == 4
  expect follower_of(report(edit keeper, 5, 3, 2010, aboard: 1)) == 3
}

test "a follower isn't held on its way, or turned back itself" {
  var keeper = bunched(Rules { ..steady, min_turn_gain: 0 })
  expect place(edit keeper, 3, 1, 1900, aboard: too_many_to_hold, room: 80) is none
  expect follower_of(report(edit keeper, 2, 3, 2000, aboard: 20)) == 3

  keeper.start_trip(Start { bus: 4, stop: 0, time: 2000 })
  expect report(edit keeper, 3, 2, 2000, aboard: 0) is none
  expect report(edit keeper, 4, 2, 2090, aboard: too_many_to_hold, room: 80) is none
  expect follower_of(report(edit keeper, 3, 3, 2100, aboard: 0)) is none
}

test "a follower's hold delays the passengers that it has taken, until they're in its count" {
  (stop, time, count, aboard) = each(
    (3, 2140, some(Count { aboard: 5, room: 75 }), 75),
    (3, 2140, none, 70),
    (4, 2200, none, 70),
    (4, 2200, some(Count { aboard: 60, room: 20 }), 60),
  )

  var keeper = picking_up()
  instruction = keeper.arrive(Arrival { bus: 3, stop, time, count })
  expect seconds_held(instruction) > 0
  expect instruction?.delays == aboard * seconds_held(instruction)
}

test "a follower isn't held if that would cost its new passengers more than it saves" {
  var keeper = picking_up(Rules { ..steady, aboard_weight_percent: 400 })
  expect report(edit keeper, 3, 3, 2140, aboard: 0, room: 80) is none
}

test "a bus that's only booked is neither a follower nor a turn's second bus" {
  var keeper = bunched()
  keeper.book(4, 2000)
  if each(false, true) {
    expect place(edit keeper, 3, 2, 1950, aboard: too_many_to_hold, room: 80) is none
    keeper.make_last(3)
  }

  expect follower_of(report(edit keeper, 2, 3, 2000, aboard: 20)) is none
}

// The end of the day

test "the day's last bus isn't turned, even when it has overtaken one with room" {
  var keeper = bunched(middle: Start { ..middle_bus, is_last: true })
  keeper.start_trip(Start { bus: 4, stop: 0, time: 2000 })
  expect place(edit keeper, 3, 2, 1950, aboard: too_many_to_hold, room: 80) is none
  expect follower_of(report(edit keeper, 2, 3, 2000, aboard: 0)) is none
}

test "a bus that becomes the day's last isn't turned" {
  var keeper = bunched()
  expect place(edit keeper, 3, 2, 1950, aboard: too_many_to_hold, room: 80) is none
  keeper.start_trip(Start { bus: 4, stop: 0, time: 2000 })
  keeper.make_last(2)
  expect follower_of(report(edit keeper, 2, 3, 2000, aboard: 0)) is none
}

test "a bus that's turning back can't become the day's last, but its follower can" {
  var keeper = turning()
  expect keeper.make_last(2) fails :turning_back
  expect keeper.make_last(8) fails :unknown_bus
  keeper.make_last(3)
  expect spacing_of(keeper, 3, 2000).1 is none
}

test "at the end of the day, passengers aren't left to depend on one bus" {
  var keeper = bunched()
  expect place(edit keeper, 3, 2, 1950, aboard: too_many_to_hold, room: 80) is none
  has_third_bus = each(true, false)
  if has_third_bus { keeper.start_trip(Start { bus: 4, stop: 0, time: 2000 }) }
  keeper.make_last(if has_third_bus { 4 } else { 3 })
  expect (follower_of(report(edit keeper, 2, 3, 2000, aboard: 20)) == 3) == has_third_bus
}

test "a bus that's lost, or should have got there by now, isn't the second bus still to come" {
  // Bus 4 has been silent since it set out, and needs 300 seconds to reach the turning point.
  (lost_after, time, is_turned) = each(
    (200, 1800, true),
    (200, 1799, false),
    (600, 1700, true),
    (600, 1699, false),
    (600, 1400, false),
    (600, 1399, false),
  )

  var keeper = bunched(Rules { ..steady, lost_after })
  expect place(edit keeper, 3, 2, 1950, aboard: too_many_to_hold, room: 80) is none
  keeper.start_trip(Start { bus: 4, stop: 0, time, is_last: true })
  expect (follower_of(report(edit keeper, 2, 3, 2000, aboard: 20)) == 3) == is_turned
}

test "a bus with a garbled time isn't the second bus still to come" {
  // Bus 4's true reports are stale from then on, so it may be anywhere.
  (time, is_turned) = each((2600, true), (2601, false), (900_100, false))
  var keeper = bunched()
  expect place(edit keeper, 3, 2, 1950, aboard: too_many_to_hold, room: 80) is none
  expect place(edit keeper, 4, 0, time, is_last: true) is none
  expect (follower_of(report(edit keeper, 2, 3, 2000, aboard: 20)) == 3) == is_turned
}

// Declines

test "either driver can call off a turn" {
  var keeper = turning()
  decline = Decline { bus: each(2, 3), stop: 3, time: 2000 }
  expect keeper.decline(decline) == turn_is_off
  expect spacing_of(keeper, 2, 2000) == (10, 50)
  expect keeper.decline(decline) fails :nothing_to_decline
}

test "when one driver won't turn, the next bus of the bunch is asked" {
  var keeper = turning()
  expect keeper.decline(Decline { bus: 2, stop: 3, time: 2000 }) == turn_is_off
  expect place(edit keeper, 4, 2, 2000, aboard: too_many_to_hold, room: 80) is none
  expect follower_of(report(edit keeper, 3, 3, 2050, aboard: 20)) == 4
}

test "a follower who declined isn't asked again" {
  var keeper = turning()
  expect keeper.decline(Decline { bus: 3, stop: 3, time: 2000 }) == turn_is_off
  keeper.start_trip(Start { bus: 4, stop: 3, time: 2000 })
  expect follower_of(report(edit keeper, 4, 3, 2010, aboard: 0)) is none
}

test "a decline that comes out of order doesn't cut a rest short" {
  var keeper = bunched()
  expect seconds_held(place(edit keeper, 3, 2, 1950, aboard: 0, room: 80)) == 90
  expect follower_of(report(edit keeper, 2, 3, 2000, aboard: 20)) == 3

  expect keeper.decline(Decline { bus: 3, stop: 3, time: 2010 }) == turn_is_off
  expect keeper.decline(Decline { bus: 3, stop: 2, time: 1955 }) is none
  expect is_resting(keeper, 3, 2609) and not is_resting(keeper, 3, 2610)
}

test "a driver who carries on without a word has declined the turn" {
  var keeper = turning()
  expect report(edit keeper, 2, 4, 2100, aboard: 0) == turn_is_off
  expect is_resting(keeper, 2, 2100) and trip_of(keeper, 3).pickup is none
}

test "the follower can't decline once the other bus has turned" {
  var keeper = turning()
  _ = report(edit keeper, 2, 7, 2040, aboard: 0)
  expect keeper.decline(Decline { bus: 3, stop: 3, time: 2045 }) fails :nothing_to_decline
}

test "a follower's late decline of a turn doesn't take back a hold at that stop" {
  var keeper = picking_up()
  expect seconds_held(report(edit keeper, 3, 3, 2140, aboard: 0)) == 90
  expect keeper.decline(Decline { bus: 3, stop: 3, time: 2139 }) fails :nothing_to_decline
  expect keeper.decline(Decline { bus: 3, stop: 3, time: 2140 }) is none
}

test "a follower that has reached the passengers keeps them, even if the turn is then declined" {
  var keeper = turning()
  expect report(edit keeper, 3, 3, 2050, aboard: too_many_to_hold) is none
  expect keeper.decline(Decline { bus: 2, stop: 3, time: 2060 }) == turn_is_off
  expect not may_turn(trip_of(keeper, 3))
}

// Breakdowns

test "a turn is called off if its follower breaks down" {
  var keeper = turning()
  expect keeper.withdraw(3) == turn_is_off
}

test "a follower that has reached the passengers no longer calls off the turn" {
  var keeper = turning()
  expect report(edit keeper, 3, each(3, 4), 2050, aboard: too_many_to_hold) is none
  expect keeper.decline(Decline { bus: 3, stop: 3, time: 2060 }) fails :nothing_to_decline
  expect keeper.withdraw(3) is none
  expect trip_of(keeper, 2).turn is not none
}

test "the follower still takes the passengers of a turning bus that breaks down" {
  var keeper = turning()
  expect keeper.withdraw(2) is none
  expect trip_of(keeper, 3).is_awaited()
}

// After a restart

test "a bus that starts with a promise is neither turned back nor made a follower" {
  promise = Promise { stop: 2, passengers: 20 }
  expect follower_of(order_in_bunch()) == 3
  expect order_in_bunch(middle: Start { ..middle_bus, promise }) is none
  expect order_in_bunch(rear: Start { ..rear_bus, promise }) is none
}

test "a driver who starts with a rest isn't made a follower until it ends" {
  expect order_in_bunch(rear: Start { ..rear_bus, rest_ends_at: 2001 }) is none
  expect follower_of(order_in_bunch(rear: Start { ..rear_bus, rest_ends_at: 2000 })) == 3
}

test "a last bus that's started and withdrawn still tells the keeper that the day is ending" {
  is_last = each(true, false)
  var keeper = bunched()
  keeper.start_trip(Start { bus: 8, stop: 10, time: 1950, is_last })
  expect keeper.withdraw(8) is none
  expect place(edit keeper, 3, 2, 1950, aboard: too_many_to_hold, room: 80) is none
  expect (follower_of(report(edit keeper, 2, 3, 2000, aboard: 20)) == 3) == not is_last
}

test "the last bus's rest and the end of the day have to come in one start" {
  is_last = each(true, false)
  var keeper = plain_keeper(stops: turning_stops(stops_without_holds(), at: 4))
  keeper.start_trip(Start { bus: 7, stop: 10, time: 300, is_last, rest_ends_at: 600 })
  expect keeper.withdraw(7) is none
  expect keeper.start_trip(Start { bus: 7, stop: 10, time: 300, is_last: true }) fails :stale_report

  expect place(edit keeper, 9, 0, 400) is none
  expect report(edit keeper, 9, 10, 1400) is none
  expect place(edit keeper, 4, 3, 2050, aboard: 5, room: 70) is none
  expect place(edit keeper, 1, 4, 2090) is none
  order = place(edit keeper, 3, 4, 2100, aboard: 30, room: 40)
  expect if is_last { order is none } else { follower_of(order) == 4 and order?.delays == 1500 }
}

test "the start that passes on a layover can also give a rest and the end of the day" {
  var keeper = bunched()
  expect place(edit keeper, 8, 10, 1950, is_last: true, rest_ends_at: 2500) is none
  expect is_resting(keeper, 8, 2499)
  expect place(edit keeper, 3, 2, 1950, aboard: too_many_to_hold, room: 80) is none
  expect follower_of(report(edit keeper, 2, 3, 2000, aboard: 20)) is none

  keeper.book(8, 2000)
  expect_departure(keeper, 8, as_of: 2000, booked: 2000, expected: 2070)
}

test "a bus that ignores a turn from before a restart is heard once it's started again" {
  var keeper = plain_keeper(stops: turning_stops())
  keeper.start_trip(Start { bus: 2, stop: 7, time: 2010 })
  promise = Promise { stop: 3, passengers: 20 }
  keeper.start_trip(Start { bus: 3, stop: 3, time: 2010, promise })
  expect keeper.decline(Decline { bus: each(2, 3), stop: 3, time: 2020 }) fails :nothing_to_decline
  expect report(edit keeper, 2, 4, 2100, aboard: 0) fails :stale_report

  expect keeper.withdraw(2) is none
  expect place(edit keeper, 2, 4, 2100, aboard: 20, room: 60, rest_ends_at: 2700) is none
  expect trip_of(keeper, 3).is_awaited()
}
