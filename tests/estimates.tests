// The gaps, and what they go by: the running times, the last services and the next departure.

import ./scenes {
  expect_departure, good_spare, place, plain_keeper, report, spacing_of, stops_without_holds,
  wide_gap,
}
import /core/instructions { Instruction }
import /core/reports { Start }
import /core/rules { Rules }
import /spacing { departures_of, route_of, services_of }

// Gaps

test "the gaps are to the bus before, and to the next departure" {
  var keeper = plain_keeper(Rules { max_hold_per_stop: 0 })
  expect place(edit keeper, 1, 0, 0) is none
  expect spacing_of(keeper, 1, 0) == (none, 300)

  _ = report(edit keeper, 1, 1, 100)
  expect place(edit keeper, 2, 0, 180) is none
  expect spacing_of(keeper, 1, 180) == (none, 180)
  expect spacing_of(keeper, 2, 180) == (180, 300)

  keeper.set_headway(420)
  expect spacing_of(keeper, 2, 180) == (180, 420)
}

test "of two buses that are level in time, the one that has got further is ahead" {
  var keeper = plain_keeper()
  keeper.start_trip(Start { bus: 1, stop: 2, time: 200 })
  keeper.start_trip(Start { bus: 2, stop: 1, time: 100 })
  expect spacing_of(keeper, 1, 100) == (none, 0) and spacing_of(keeper, 2, 100) == (none, none)

  // At the same stop too, each takes the other to be ahead.
  keeper.start_trip(Start { bus: 3, stop: 1, time: 100 })
  expect spacing_of(keeper, each(2, 3), 100) == (0, none)
  expect keeper.gap(4, 100) fails :unknown_bus
}

test "a silent bus falls back toward the next, and is then left out" {
  var keeper = plain_keeper()
  expect place(edit keeper, 1, 5, 0) is none
  expect place(edit keeper, 2, 1, 0) is none
  expect spacing_of(keeper, 1, 0) == (none, 400)

  _ = report(edit keeper, 2, 3, 200)
  expect spacing_of(keeper, 1, 200) == (none, 300)

  // Bus 2 was due at stop 4 at 300.
  expect spacing_of(keeper, 1, 900) == (none, 200)
  expect spacing_of(keeper, 1, 901) == (none, none)
}

test "the plan can be changed during the day, within its ranges" {
  var keeper = plain_keeper()
  expect place(edit keeper, 1, 1, 0) is none
  keeper.set_demand(2, 50)
  expect keeper.gap(1, 0)?.riders_per_hour == 50
  expect keeper.set_demand(2, -1) fails :bad_demand
  expect keeper.set_demand(11, 50) fails :unknown_stop
  expect keeper.set_headway(-1) fails :bad_duration
}

// Running times

test "running times follow the traffic, but not one breakdown" {
  var keeper = plain_keeper()
  expect place(edit keeper, 1, 1, 0) is none
  _ = report(edit keeper, 1, 2, 180)
  _ = report(edit keeper, 1, 3, 9000)
  expect route_of(keeper).offsets()[..5] == [0, 100, 220, 370, 470]
}

test "a running time moves a quarter of the way, so it stops learning when it's 1 or 2 s out" {
  (took, expected) = each((98, 1220), (101, 1220), (97, 1219), (102, 1221), (0, 1203), (1000, 1270))

  var keeper = plain_keeper()
  expect place(edit keeper, 1, 9, 0) is none
  expect report(edit keeper, 1, 10, took) is none
  keeper.start_trip(Start { bus: 2, stop: 9, time: 1000 })
  keeper.book(2, 0)
  expect keeper.departure(2, 1000).expected == expected
}

// A stop's last service, as it's known

test "stops whose reports were lost still count as served" {
  var keeper = plain_keeper()
  expect place(edit keeper, 1, 1, 100) is none
  _ = report(edit keeper, 1, 5, 500)
  expect place(edit keeper, 2, 2, 500) is none
  expect spacing_of(keeper, 2, 500) == (300, none)
}

test "a time that's worked back for a lost report never replaces a later one" {
  var keeper = plain_keeper()
  keeper.start_trip(Start { bus: 1, stop: 3, time: 500 })
  expect place(edit keeper, 2, 4, 1300) is none
  expect place(edit keeper, 3, 3, 1310) is none
  expect report(edit keeper, 1, 5, 699) is none
  expect spacing_of(keeper, 3, 1310).0 == 110
}

test "the later time stands as a stop's last service, unless it's more than lost_after later" {
  (time, ahead) = each((500, 110), (200, 110), (199, 711))
  var keeper = plain_keeper()
  keeper.start_trip(Start { bus: 1, stop: 5, time })
  expect place(edit keeper, 2, 5, 800) is none
  expect place(edit keeper, 3, 4, 810) is none
  expect report(edit keeper, 1, 5, time) is none
  expect spacing_of(keeper, 3, 810).0 == ahead
}

test "a time far in the future only misleads until the next bus reports" {
  var keeper = plain_keeper(Rules { max_hold_per_stop: 0 })
  expect place(edit keeper, 1, 0, 900_000_000) is none
  _ = report(edit keeper, 1, 1, 900_000_100)
  expect place(edit keeper, 2, 0, 0) is none
  _ = report(edit keeper, 2, 1, 100)
  _ = report(edit keeper, 2, 2, 200)
  expect place(edit keeper, 3, 0, 250) is none
  expect spacing_of(keeper, 3, 250) == (250, 300)
}

// Returns what bus 2 is told at stop 8, once bus 1 has reported from stop 9 and been withdrawn.
fn answer_after_arrival_dated(time: Int) -> Instruction? {
  var keeper = plain_keeper()
  keeper.start_trip(Start { bus: 1, stop: 9, time: 1000 })
  expect report(edit keeper, 1, 9, time) is none
  expect keeper.withdraw(1) is none
  expect place(edit keeper, 3, 5, 1200) is none
  place(edit keeper, 2, 8, 1200, aboard: 10, room: 60)
}

test "a last service that's more than lost_after in the future gets no bus held" {
  expect answer_after_arrival_dated(each(1_000_000, 1000, 1801)) is none
}

test "a last service that's up to lost_after in the future still counts" {
  expect answer_after_arrival_dated(1800)
    == Instruction { bus: 2, stop: 8, order: :hold(90), saves: 1890, delays: 900 }
}

// A stop's last service, as it's guessed for a saving

test "a last service that isn't known is worked back from the nearest bus that has gone by" {
  var keeper = plain_keeper(stops: stops_without_holds())
  keeper.start_trip(Start { bus: 1, stop: 7, time: 2000 })
  keeper.start_trip(Start { bus: 2, stop: 3, time: 2000 })
  expect services_of(keeper, 2000) == [1700, 1800, 1900, 1600, 1700, 1800, 1900, -1, -1, -1]

  // What a bus has shown by a report outlasts its trip.
  expect report(edit keeper, 1, 7, 2050) is none
  expect keeper.withdraw(1) is none
  expect services_of(keeper, 2060) == [1760, 1860, 1960, 1650, 1750, 1850, 1950, 2050, -1, -1]
}

test "a last service that's far in the future is taken from a bus's report, or else worked back" {
  var keeper = plain_keeper(stops: stops_without_holds())
  expect place(edit keeper, 2, 6, 1000) is none
  expect place(edit keeper, 3, 3, 1000) is none
  keeper.start_trip(Start { bus: 1, stop: 2, time: 1000 })
  expect report(edit keeper, 1, 4, 1_000_000) is none
  expect services_of(keeper, 1000) == [700, 800, 900, 1000, 800, 900, 1000, -1, -1, -1]
}

test "no last service is worked back from a layover, a rest or a lost bus" {
  var keeper = plain_keeper()
  expect place(edit keeper, 1, 10, 1500) is none
  keeper.start_trip(Start { bus: 2, stop: 10, time: 2000, rest_ends_at: 2500 })
  expect keeper.withdraw(2) is none
  keeper.start_trip(Start { bus: 3, stop: 5, time: each(1399, 2601) })
  expect services_of(keeper, 2000) == List.filled(10, -1)
}

test "no last service is worked back from a spare that's on its way" {
  var keeper = wide_gap()
  before = services_of(keeper, 1300)
  keeper.offer_spare(good_spare)
  expect keeper.review(1300)?.bus == 50
  expect services_of(keeper, 1300) == before
}

// The next departure

test "no bus is expected after the day's last" {
  var keeper = plain_keeper()
  expect place(edit keeper, 1, 0, 0, is_last: true) is none
  expect spacing_of(keeper, 1, 0) == (none, none)
}

test "a late start doesn't put back the latest departure" {
  var keeper = plain_keeper()
  keeper.start_trip(Start { bus: 2, stop: 0, time: 1300 })
  keeper.start_trip(Start { bus: 1, stop: 0, time: 1000 })
  expect report(edit keeper, 1, 3, 1300) is none
  expect report(edit keeper, 2, 0, 1300) is none
  expect spacing_of(keeper, 2, 1300) == (300, 300)
}

test "a start replaces the latest departure if that's more than lost_after later" {
  (time, latest) = each((700, 1300), (699, 699))
  var keeper = plain_keeper()
  keeper.start_trip(Start { bus: 2, stop: 0, time: 1300 })
  keeper.start_trip(Start { bus: 1, stop: 0, time })
  expect departures_of(keeper).latest == latest
}

test "the gap behind is to the earliest departure that's expected of another bus" {
  var keeper = plain_keeper(stops: stops_without_holds())
  expect place(edit keeper, 1, 8, 1000) is none
  expect place(edit keeper, 2, 0, 1000) is none
  expect spacing_of(keeper, 2, 1000).1 == 300
  for (bus, booked, behind) in [(2, 1100, 300), (1, 1300, 320), (1, 1500, 500), (7, 1400, 400)] {
    keeper.book(bus, booked)
    expect spacing_of(keeper, 2, 1000).1 == behind
  }

  expect keeper.withdraw(7) is none
  expect spacing_of(keeper, 2, 1000).1 == 500
  keeper.make_last(2)
  expect spacing_of(keeper, 2, 1000).1 is none
  expect_departure(keeper, 1, as_of: 1000, booked: 1500, expected: 1500)
}

test "the next departure is guessed again once no booked bus is expected" {
  (booked, behind) = each((900, 100), (899, 300))
  var keeper = plain_keeper(Rules { lost_after: 100 })
  keeper.book(7, booked)
  keeper.start_trip(Start { bus: 2, stop: 0, time: 1000 })
  expect spacing_of(keeper, 2, 1000).1 == behind
}

test "a booking gives a next departure before any bus has started at stop 0" {
  var keeper = plain_keeper()
  expect place(edit keeper, 1, 2, 1000) is none
  expect spacing_of(keeper, 1, 1000).1 is none
  keeper.book(7, 1100)
  expect spacing_of(keeper, 1, 1000).1 == 300
}
