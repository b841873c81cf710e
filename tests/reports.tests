// Which routes and reports are accepted, and why the others are refused.

import ./scenes { after_a_trip, catching_up, place, plain_keeper, plain_stops, report }
import /core/instructions { Instruction }
import /core/reports { Arrival, Count, Decline, Promise, Spare, Start }
import /core/route { Stop, TurnPoint }
import /core/rules { Rules }
import /spacing { Keeper }

// Routes

test "a route needs two stops, and may have a thousand" {
  stop = Stop { run: 100, riders_per_hour: 0 }
  expect Keeper.new([stop], 300, Rules {}) fails :too_few_stops
  expect Keeper.new(List.filled(each(2, 1000), stop), 300, Rules {}) succeeds
  expect Keeper.new(List.filled(1001, stop), 300, Rules {}) fails :too_many_stops
}

test "a turning point has to skip a stop, and stay on the route" {
  var stops = plain_stops()
  stops[3].turn = TurnPoint { rejoin_at: each(0, 3, 4, 11), seconds: 100 }
  expect Keeper.new(stops, 300, Rules {}) fails :bad_turn_point
}

// Starts and arrivals

test "a bus can start again once it has reached the final stop, or been withdrawn" {
  var keeper = plain_keeper()
  start = Start { bus: 7, stop: 0, time: 0 }
  keeper.start_trip(start)
  expect keeper.start_trip(start) fails :already_running

  _ = report(edit keeper, 7, 10, 1000)
  expect keeper.withdraw(7) fails :unknown_bus
  keeper.start_trip(Start { ..start, time: 1000 })
  expect keeper.withdraw(7) is none
  expect keeper.start_trip(Start { ..start, time: 1001 }) succeeds
}

test "a repeated or overtaken report is refused" {
  var keeper = plain_keeper()
  keeper.start_trip(Start { bus: 7, stop: 0, time: 0 })
  _ = report(edit keeper, 7, 3, 300)
  expect report(edit keeper, 7, each(2, 3), 310) fails :stale_report
  expect report(edit keeper, 7, 4, 299) fails :stale_report
}

test "a garbled report is refused" {
  var keeper = plain_keeper()
  keeper.start_trip(Start { bus: 7, stop: 0, time: 0 })
  good = Arrival { bus: 7, stop: 1, time: 100 }
  expect keeper.arrive(Arrival { ..good, bus: 8 }) fails :unknown_bus
  expect keeper.arrive(Arrival { ..good, stop: each(-1, 11) }) fails :unknown_stop
  expect keeper.arrive(Arrival { ..good, time: each(-1, Int.max_value()) }) fails :bad_time

  count = each(Count { aboard: -1, room: 0 }, Count { aboard: 0, room: 1001 })
  expect keeper.arrive(Arrival { ..good, count }) fails :bad_count
  expect keeper.arrive(good) succeeds
}

test "a call with several things wrong is refused for the first that's checked" {
  var keeper = plain_keeper()
  keeper.start_trip(Start { bus: 1, stop: 0, time: 0 })
  expect report(edit keeper, 8, 11, -1, aboard: -1) fails :bad_time
  expect report(edit keeper, 8, 11, 0, aboard: -1) fails :unknown_stop
  expect report(edit keeper, 8, 0, 0, aboard: -1) fails :bad_count

  expect keeper.decline(Decline { bus: 8, stop: 11, time: -1 }) fails :bad_time
  expect keeper.decline(Decline { bus: 8, stop: 11, time: 0 }) fails :unknown_stop
  expect keeper.decline(Decline { bus: 8, stop: 0, time: 0 }) fails :unknown_bus

  expect keeper.offer_spare(Spare { bus: 1, stop: 11, seconds: -1 }) fails :unknown_stop
  expect keeper.offer_spare(Spare { bus: 1, stop: 5, seconds: -1 }) fails :bad_duration
  expect keeper.offer_spare(Spare { bus: 1, stop: 5, seconds: 0 }) fails :already_running

  expect keeper.set_demand(11, -1) fails :bad_demand
  expect keeper.gap(8, -1) fails :bad_time
}

// Repeats from an earlier trip

test "a repeat of the final arrival doesn't end the next trip" {
  var keeper = after_a_trip()
  keeper.start_trip(Start { bus: 1, stop: 0, time: 1000 })
  expect report(edit keeper, 1, 10, 1000) fails :stale_report
  expect report(edit keeper, 1, 0, 1030) is none
  expect report(edit keeper, 1, 1, 1130) is none
}

test "a repeat with a new count doesn't end the day's last trip" {
  var keeper = after_a_trip()
  expect place(edit keeper, 1, 0, 1000, is_last: true) is none
  expect report(edit keeper, 1, 10, 1000, aboard: 5, room: 50) fails :stale_report
  expect report(edit keeper, 1, 1, 1100) is none
  expect report(edit keeper, 1, 10, 2000) is none
  expect report(edit keeper, 1, 10, 2000) fails :unknown_bus
}

test "a repeat is stale even if its count is garbled" {
  var keeper = after_a_trip()
  expect report(edit keeper, 1, 10, 1000, aboard: -1) fails :bad_count

  keeper.start_trip(Start { bus: 1, stop: 0, time: 1000 })
  expect report(edit keeper, 1, 10, 1000, aboard: -1, room: 0) fails :stale_report
}

test "repeats are stale on a trip that was started with its timetable's time" {
  var keeper = after_a_trip()
  keeper.start_trip(Start { bus: 1, stop: 0, time: 900 })
  expect report(edit keeper, 1, 9, 900) fails :stale_report
  expect report(edit keeper, 1, 10, 1000) fails :stale_report
  expect report(edit keeper, 1, 0, 1000) is none
}

test "a repeat doesn't end the trip of a bus that went out again as a spare" {
  var keeper = after_a_trip()
  keeper.start_trip(Start { bus: 2, stop: 0, time: 1000 })
  keeper.offer_spare(Spare { bus: 1, stop: 5, seconds: 100 })
  expect keeper.review(1000)?.bus == 1
  expect report(edit keeper, 1, 10, 1000) fails :stale_report
  expect report(edit keeper, 1, 5, 1100) is none
}

test "a repeat from a trip that was withdrawn is stale" {
  var keeper = plain_keeper()
  expect place(edit keeper, 1, 5, 500) is none
  expect keeper.withdraw(1) is none
  keeper.start_trip(Start { bus: 1, stop: 0, time: 500 })
  expect report(edit keeper, 1, 5, 500) fails :stale_report
  expect report(edit keeper, 1, 0, 560) is none
}

test "a garbled time doesn't make the next trip's reports look like repeats" {
  var keeper = plain_keeper()
  keeper.start_trip(Start { bus: 1, stop: 0, time: 0 })
  expect report(edit keeper, 1, 1, 900_100) is none
  expect keeper.withdraw(1) is none
  keeper.start_trip(Start { bus: 1, stop: 2, time: 200 })
  expect report(edit keeper, 1, 2, 200) is none
}

test "a repeated start doesn't begin a false trip, whatever else it says" {
  var keeper = after_a_trip()
  start = Start { bus: 1, stop: 0, time: 0 }
  repeat = each(
    start,
    Start { ..start, is_last: true },
    Start { ..start, already_held: 30 },
    Start { ..start, promise: Promise { stop: 3, passengers: 20 }, rest_ends_at: 5000 },
  )

  expect keeper.start_trip(repeat) fails :stale_report
  expect keeper.gap(1, 1000) fails :unknown_bus

  last = Start { bus: 1, stop: 0, time: 1100, is_last: true }
  keeper.start_trip(last)
  expect keeper.start_trip(each(last, repeat)) fails :already_running
}

test "a repeated start doesn't take a bus off standby" {
  var keeper = plain_keeper()
  start = Start { bus: 1, stop: 0, time: 0 }
  keeper.start_trip(start)
  expect keeper.withdraw(1) is none
  keeper.offer_spare(Spare { bus: 1, stop: 5, seconds: 100 })

  expect keeper.start_trip(start) fails :stale_report
  expect keeper.withdraw(1) is none
  expect keeper.start_trip(each(Start { ..start, time: 1 }, Start { ..start, stop: 1 })) succeeds
  expect keeper.start_trip(Start { ..start, bus: 2 }) succeeds
}

test "a repeated start with a garbled number is refused for that number" {
  var keeper = after_a_trip()
  start = Start { bus: 1, stop: 0, time: 0 }
  if each(false, true) { keeper.start_trip(Start { ..start, time: 1100 }) }

  expect keeper.start_trip(Start { ..start, already_held: -1 }) fails :bad_duration
  expect keeper.start_trip(Start { ..start, rest_ends_at: -1 }) fails :bad_time
  expect keeper.start_trip(Start {
    ..start,
    promise: Promise { stop: 3, passengers: -1 },
  }) fails :bad_count
}

// Promises and rests that come with a start

test "a start with a garbled promise or rest is refused, and begins no rest" {
  var keeper = catching_up(ahead: 10, behind: 400)
  resting = Start { bus: 3, stop: 4, time: 1000, rest_ends_at: 5000 }
  off_route = Promise { stop: each(-1, 11), passengers: 20 }
  miscounted = Promise { stop: 4, passengers: each(-1, 1001) }
  bad_end = each(-1, Int.max_value())
  expect keeper.start_trip(Start { ..resting, promise: off_route }) fails :unknown_stop
  expect keeper.start_trip(Start { ..resting, promise: miscounted }) fails :bad_count
  expect keeper.start_trip(Start { ..resting, rest_ends_at: bad_end }) fails :bad_time

  expect place(edit keeper, 3, 4, 1000, aboard: 10, room: 60)
    == Instruction { bus: 3, stop: 4, order: :hold(90), saves: 13_500, delays: 900 }
}

test "the day's last bus may start with a promise" {
  var keeper = catching_up(ahead: 10, behind: 400)
  promise = Promise { stop: each(0, 10), passengers: each(0, 1000) }
  expect keeper.start_trip(Start { bus: 3, stop: 4, time: 1000, is_last: true, promise }) succeeds
}
