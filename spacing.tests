import ./core/reports { Count }

// Eleven stops, 100 seconds apart, with a rider every ten seconds at each.
fn plain_stops() -> List<Stop> { List.filled(11, Stop { run: 100, riders_per_hour: 360 }) }

fn plain_keeper() -> Keeper { Keeper.new(plain_stops()) }

test "a route needs two stops, and may have a thousand" {
  stop = Stop { run: 100, riders_per_hour: 0 }
  expect Keeper.new([stop]) fails :too_few_stops
  expect Keeper.new(List.filled(each(2, 1000), stop)) succeeds
  expect Keeper.new(List.filled(1001, stop)) fails :too_many_stops
}

test "a bus can start again once it has reached the final stop, or been withdrawn" {
  var keeper = plain_keeper()
  start = Start { bus: 7, stop: 0, time: 0 }
  keeper.start_trip(start)
  expect keeper.start_trip(start) fails :already_running

  keeper.arrive(Arrival { bus: 7, stop: 10, time: 1000 })
  expect keeper.withdraw(7) fails :unknown_bus
  keeper.start_trip(start)
  keeper.withdraw(7)
  expect keeper.start_trip(start) succeeds
}

test "a repeated or overtaken report is refused" {
  var keeper = plain_keeper()
  keeper.start_trip(Start { bus: 7, stop: 0, time: 0 })
  keeper.arrive(Arrival { bus: 7, stop: 3, time: 300 })
  expect keeper.arrive(Arrival { bus: 7, stop: each(2, 3), time: 310 }) fails :stale_report
  expect keeper.arrive(Arrival { bus: 7, stop: 4, time: 299 }) fails :stale_report
}

test "a garbled report is refused" {
  var keeper = plain_keeper()
  keeper.start_trip(Start { bus: 7, stop: 0, time: 0 })
  good = Arrival { bus: 7, stop: 1, time: 100 }
  expect keeper.arrive(Arrival { ..good, bus: 8 }) fails :unknown_bus
  expect keeper.arrive(Arrival { ..good, stop: each(-1, 11) }) fails :unknown_stop
  expect keeper.arrive(Arrival { ..good, time: each(-1, Int.max_value()) }) fails :bad_time

  count = each(Count { aboard: -1, room: 0 }, Count { aboard: 0, room: 1001 })
  expect keeper.arrive(Arrival { ..good, count }) fails :bad_count
  expect keeper.arrive(good) succeeds
}
