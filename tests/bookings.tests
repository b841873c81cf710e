// Making a booking, and when a booked bus is expected to leave. What a booking does to a hold, a
// turn or a spare is tested with those.

import ./scenes { after_a_trip, expect_departure, place, plain_keeper, report }
import /core/reports { Start }
import /core/route { Stop }
import /core/rules { Rules }
import /spacing { Keeper }

test "a bus has one booking, which can be replaced, canceled and made again" {
  var keeper = plain_keeper()
  keeper.book(1, 500)
  keeper.book(1, 400)
  expect_departure(keeper, 1, as_of: 0, booked: 400, expected: 400)
  expect keeper.gap(1, 0) fails :unknown_bus

  if each(true, false) { keeper.cancel_booking(1) } else { expect keeper.withdraw(1) is none }
  expect keeper.departure(1, 0) fails :unknown_bus
  expect keeper.cancel_booking(1) fails :unknown_bus
  expect keeper.withdraw(1) fails :unknown_bus
  expect keeper.book(1, each(400, 500)) succeeds
}

test "a start at stop 0 uses a booking up, and a repeat of that booking is stale" {
  var keeper = after_a_trip()
  keeper.book(1, 1200)
  expect keeper.start_trip(Start { bus: 1, stop: 0, time: 0 }) fails :stale_report
  expect_departure(keeper, 1, as_of: 1000, booked: 1200, expected: 1200)

  keeper.start_trip(Start { bus: 1, stop: 0, time: 1010 })
  expect keeper.departure(1, 1010) fails :unknown_bus
  keeper.book(1, 2400)
  expect keeper.book(1, 1200) fails :stale_report
  expect_departure(keeper, 1, as_of: 1010, booked: 2400, expected: 2400)

  expect keeper.withdraw(1) is none
  expect keeper.cancel_booking(1) fails :unknown_bus
  keeper.book(1, 2400)
  expect keeper.book(1, -1) fails :bad_time
  expect keeper.departure(1, -1) fails :bad_time

  expect keeper.book(1, 1200) fails :stale_report
  expect keeper.book(2, 1200) succeeds
}

test "a bad time is refused before a missing booking is" {
  var keeper = plain_keeper()
  time = each(-1, 1_000_000_000_001, Int.max_value())
  expect keeper.book(1, time) fails :bad_time
  expect keeper.departure(1, time) fails :bad_time
}

test "a bus is expected to leave after its layover, until it's lost or long overdue" {
  var keeper = plain_keeper()
  expect place(edit keeper, 1, 0, 0) is none
  keeper.book(1, 1100)
  expect_departure(keeper, 1, as_of: 0, booked: 1100, expected: 1120)
  expect_departure(keeper, 1, as_of: 300, booked: 1100, expected: 1320)
  expect_departure(keeper, 1, as_of: 700, booked: 1100, expected: 1720)
  expect_departure(keeper, 1, as_of: 701, booked: 1100, expected: none)

  expect report(edit keeper, 1, 10, 1050) is none
  expect_departure(keeper, 1, as_of: 1050, booked: 1100, expected: 1170)
  expect_departure(keeper, 1, as_of: 1200, booked: 1100, expected: 1230)
  expect_departure(keeper, 1, as_of: 1770, booked: 1100, expected: 2070)
  expect_departure(keeper, 1, as_of: 1771, booked: 1100, expected: none)
}

test "a layover outlasts a withdrawal, and a wrong one is put right by another final arrival" {
  var keeper = plain_keeper()
  expect place(edit keeper, 1, 10, 900_000) is none
  keeper.book(1, 1100)
  expect keeper.withdraw(1) is none
  keeper.book(1, 1100)
  expect_departure(keeper, 1, as_of: 1000, booked: 1100, expected: 900_120)

  expect place(edit keeper, 1, 10, 1000) is none
  expect_departure(keeper, 1, as_of: 1000, booked: 1100, expected: 1120)
}

test "the longest trip and layover can follow the latest time" {
  (day, latest) = (86_400, 1_000_000_000_000)
  stops = List.filled(1000, Stop { run: day, riders_per_hour: 100_000 })
  var keeper = Keeper.new(stops, day, Rules { min_layover: day })
  keeper.start_trip(Start { bus: 1, stop: 0, time: latest })
  keeper.book(1, latest)
  expect_departure(keeper, 1, as_of: latest, booked: latest, expected: latest + 1000 * day)
}
