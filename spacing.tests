import ./core/reports { Count }

// Eleven stops, 100 seconds apart, with a rider every ten seconds at each.
fn plain_stops() -> List<Stop> { List.filled(11, Stop { run: 100, riders_per_hour: 360 }) }

fn plain_keeper() -> Keeper { Keeper.new(plain_stops(), 300, Rules {}) }

// Starts a bus at a stop, and reports its arrival there.
fn Keeper.place(edit self, bus: Int, stop: Int, time: Int, is_last: Bool = false) {
  @start_trip(Start { bus, stop, time, is_last })
  @arrive(Arrival { bus, stop, time })
}

fn Keeper.spacing(self, bus: Int, time: Int) -> (Int?, Int?) {
  gap = @gap(bus, time) else panic("the bus has stops left")
  (gap.ahead.map(seconds => Int(seconds)), gap.behind.map(seconds => Int(seconds)))
}

test "a route needs two stops, and may have a thousand" {
  stop = Stop { run: 100, riders_per_hour: 0 }
  expect Keeper.new([stop], 300, Rules {}) fails :too_few_stops
  expect Keeper.new(List.filled(each(2, 1000), stop), 300, Rules {}) succeeds
  expect Keeper.new(List.filled(1001, stop), 300, Rules {}) fails :too_many_stops
}

test "a bus can start again once it has reached the final stop, or been withdrawn" {
  var keeper = plain_keeper()
  start = Start { bus: 7, stop: 0, time: 0 }
  keeper.start_trip(start)
  expect keeper.start_trip(start) fails :already_running

  keeper.arrive(Arrival { bus: 7, stop: 10, time: 1000 })
  expect keeper.withdraw(7) fails :unknown_bus
  keeper.start_trip(start)
  keeper.withdraw(7)
  expect keeper.start_trip(start) succeeds
}

test "a repeated or overtaken report is refused" {
  var keeper = plain_keeper()
  keeper.start_trip(Start { bus: 7, stop: 0, time: 0 })
  keeper.arrive(Arrival { bus: 7, stop: 3, time: 300 })
  expect keeper.arrive(Arrival { bus: 7, stop: each(2, 3), time: 310 }) fails :stale_report
  expect keeper.arrive(Arrival { bus: 7, stop: 4, time: 299 }) fails :stale_report
}

test "a garbled report is refused" {
  var keeper = plain_keeper()
  keeper.start_trip(Start { bus: 7, stop: 0, time: 0 })
  good = Arrival { bus: 7, stop: 1, time: 100 }
  expect keeper.arrive(Arrival { ..good, bus: 8 }) fails :unknown_bus
  expect keeper.arrive(Arrival { ..good, stop: each(-1, 11) }) fails :unknown_stop
  expect keeper.arrive(Arrival { ..good, time: each(-1, Int.max_value()) }) fails :bad_time

  count = each(Count { aboard: -1, room: 0 }, Count { aboard: 0, room: 1001 })
  expect keeper.arrive(Arrival { ..good, count }) fails :bad_count
  expect keeper.arrive(good) succeeds
}

// Gaps

test "the gaps are to the bus before, and to the next departure" {
  var keeper = plain_keeper()
  keeper.place(1, 0, 0)
  expect keeper.spacing(1, 0) == (none, 300)

  keeper.arrive(Arrival { bus: 1, stop: 1, time: 100 })
  keeper.place(2, 0, 180)
  expect keeper.spacing(1, 180) == (none, 180)
  expect keeper.spacing(2, 180) == (180, 300)

  keeper.set_headway(420)
  expect keeper.spacing(2, 180) == (180, 420)
}

test "no bus is expected after the day's last" {
  var keeper = plain_keeper()
  keeper.place(1, 0, 0, is_last: true)
  expect keeper.spacing(1, 0) == (none, none)
}

test "a departure that's overdue is expected later and later, up to a headway away" {
  departures = Departures { headway: 300, latest: 0 }
  expect [300, 350, 1000].map(now => Int(departures.next(now)?.time else 0)) == [300, 400, 1300]
}

test "a silent bus falls back toward the next, and is then left out" {
  var keeper = plain_keeper()
  keeper.place(1, 5, 0)
  keeper.place(2, 1, 0)
  expect keeper.spacing(1, 0) == (none, 400)

  keeper.arrive(Arrival { bus: 2, stop: 3, time: 200 })
  expect keeper.spacing(1, 200) == (none, 300)

  // Bus 2 was due at stop 4 at 300.
  expect keeper.spacing(1, 900) == (none, 200)
  expect keeper.spacing(1, 901) == (none, none)
}

test "stops whose reports were lost still count as served" {
  var keeper = plain_keeper()
  keeper.place(1, 1, 100)
  keeper.arrive(Arrival { bus: 1, stop: 5, time: 500 })
  keeper.place(2, 2, 500)
  expect keeper.spacing(2, 500) == (300, none)
}

test "running times follow the traffic, but not one breakdown" {
  var keeper = plain_keeper()
  keeper.place(1, 1, 0)
  keeper.arrive(Arrival { bus: 1, stop: 2, time: 180 })
  keeper.arrive(Arrival { bus: 1, stop: 3, time: 9000 })
  expect keeper.route.offsets()[..5] == [0, 100, 220, 370, 470]
}

test "the plan can be changed during the day, within its ranges" {
  var keeper = plain_keeper()
  keeper.place(1, 1, 0)
  keeper.set_demand(2, 50)
  expect keeper.gap(1, 0)?.riders_per_hour == 50
  expect keeper.set_demand(2, -1) fails :bad_demand
  expect keeper.set_demand(11, 50) fails :unknown_stop
  expect keeper.set_headway(-1) fails :bad_headway
}
