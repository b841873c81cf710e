// When a spare bus is sent, and which one.

import ./scenes {
  expect_departure, good_spare, place, plain_keeper, report, spacing_of, steady,
  stops_without_holds, wide_gap,
}
import /core/instructions { Instruction }
import /core/reports { Decline, Spare, Start }
import /core/rules { Rules }
import /spacing { spares_of }

// Choosing a spare

test "a spare waits until it would reach the middle of the gap, and then fills it" {
  var keeper = wide_gap()
  keeper.offer_spare(good_spare)
  expect keeper.review(1290) is none

  expect keeper.review(1300)
    == Instruction { bus: 50, stop: 5, order: :enter_service, saves: 5 * 16_000, delays: 0 }
  expect spacing_of(keeper, 50, 1300) == (400, 400)
  expect report(edit keeper, 2, 1, 1400, aboard: 0) is none
  expect report(edit keeper, 50, 5, 1400, aboard: 0) is none
}

test "one gap gets one spare, the one that saves most" {
  var keeper = wide_gap()
  keeper.offer_spare(Spare { bus: 50, stop: 7, seconds: 300 })
  keeper.offer_spare(Spare { bus: 51, stop: 5, seconds: 100 })
  expect keeper.review(1300)?.bus == 51
  expect keeper.review(1300) is none
}

test "of two spares that would save the same, the one that was offered first is sent" {
  (first, second) = each((51, 50), (50, 51))
  var keeper = plain_keeper(stops: stops_without_holds())
  keeper.start_trip(Start { bus: 1, stop: 0, time: 0 })
  expect report(edit keeper, 1, 10, 1000) is none
  keeper.start_trip(Start { bus: 3, stop: 0, time: 1200 })

  for bus in [first, second] { keeper.offer_spare(Spare { ..good_spare, bus }) }
  expect keeper.review(1200)
    == Instruction { bus: first, stop: 5, order: :enter_service, saves: 893_305, delays: 0 }
}

test "no spare for an ordinary gap, or a small saving" {
  rules =
    each(Rules { ..steady, spare_gap_percent: 267 }, Rules { ..steady, min_spare_saving: 80_000 })

  var keeper = wide_gap(rules)
  keeper.offer_spare(good_spare)
  expect keeper.review(1300) is none
}

test "a spare stands in for a departure that never came, but not after the day's last" {
  is_last = each(false, true)
  var keeper = plain_keeper()
  expect place(edit keeper, 1, 0, 0, is_last: is_last) is none
  keeper.offer_spare(Spare { bus: 50, stop: 0, seconds: 0 })
  for stop in 1..=4 {
    expect report(edit keeper, 1, stop, stop * 100, aboard: 0) is none
    expect keeper.review(stop * 100) is none
  }

  expect (keeper.review(450)?.bus == 50) == not is_last
}

test "until a start at stop 0 is heard, a saving guesses the next departure, and a gap doesn't" {
  (started_at, saves, behind) =
    each((none, 235_532, none), (some(900), 235_532, some(300)), (some(1000), 302_380, some(400)))

  var keeper = plain_keeper(stops: stops_without_holds())
  if started_at is some(time) {
    keeper.start_trip(Start { bus: 5, stop: 0, time })
    expect keeper.withdraw(5) is none
  }

  expect place(edit keeper, 1, 5, 600) is none
  expect report(edit keeper, 1, 9, 1000) is none
  expect place(edit keeper, 2, 1, 1000) is none
  keeper.offer_spare(Spare { bus: 9, stop: 5, seconds: 0 })
  expect keeper.review(1000)
    == Instruction { bus: 9, stop: 5, order: :enter_service, saves, delays: 0 }
  expect spacing_of(keeper, 2, 1000).1 == behind
}

test "a late arrival doesn't get a spare sent into an ordinary gap" {
  var keeper = plain_keeper()
  keeper.start_trip(Start { bus: 1, stop: 4, time: 700 })
  expect place(edit keeper, 2, 4, 1000) is none
  expect report(edit keeper, 1, 4, 700) is none
  expect report(edit keeper, 1, 7, 1000) is none
  expect place(edit keeper, 3, 1, 1000) is none
  keeper.offer_spare(Spare { bus: 9, stop: 4, seconds: 150 })
  expect keeper.review(1000) is none
}

test "the step changes nothing about a spare" {
  var keeper = wide_gap(Rules { ..steady, hold_step: 86_400 })
  keeper.offer_spare(good_spare)
  expect keeper.review(1300)
    == Instruction { bus: 50, stop: 5, order: :enter_service, saves: 5 * 16_000, delays: 0 }
}

// A spare's trip

test "a bus is never both a spare and on a trip" {
  var keeper = wide_gap()
  expect keeper.offer_spare(Spare { bus: 2, stop: 5, seconds: 100 }) fails :already_running

  keeper.offer_spare(good_spare)
  if each(true, false) {
    expect keeper.withdraw(50) is none
  } else {
    keeper.start_trip(Start { bus: 50, stop: 0, time: 1300 })
  }

  expect keeper.review(1300) is none
}

test "a spare that sends no counts is taken to carry assumed_aboard" {
  var keeper = plain_keeper()
  expect place(edit keeper, 1, 4, 600) is none
  expect report(edit keeper, 1, 8, 1000) is none
  expect place(edit keeper, 2, 0, 1000) is none
  keeper.offer_spare(Spare { bus: 9, stop: 4, seconds: 0 })
  expect keeper.review(1000) is some(Instruction { bus: 9, order: :enter_service, .. })

  expect report(edit keeper, 1, 9, 1200) is none
  expect report(edit keeper, 9, 8, 1400)
    == Instruction { bus: 9, stop: 8, order: :hold(87), saves: 2505, delays: 3480 }
}

// Declines

test "when a spare declines, the next best is sent, and the first stays on standby" {
  var keeper = wide_gap()
  keeper.offer_spare(Spare { bus: 50, stop: 7, seconds: 300 })
  keeper.offer_spare(Spare { bus: 51, stop: 5, seconds: 100 })
  expect keeper.review(1300)?.bus == 51
  expect keeper.decline(Decline { bus: 51, stop: 5, time: 1300 })?.bus == 50
  expect spares_of(keeper) == [51]
}

test "the spare that's sent after a decline needs a wide gap too" {
  // Bus 3 is expected at stop 2 at 1400, so the gap there is 599 or 600 seconds.
  (served_at, replacement) = each((801, none), (800, some(51)))
  var keeper = plain_keeper(stops: stops_without_holds())
  keeper.start_trip(Start { bus: 1, stop: 0, time: 0 })
  expect report(edit keeper, 1, 10, 1000) is none
  expect place(edit keeper, 2, 2, served_at) is none
  expect keeper.withdraw(2) is none
  keeper.start_trip(Start { bus: 3, stop: 0, time: 1200 })

  keeper.offer_spare(good_spare)
  expect keeper.review(1200)?.bus == 50
  keeper.offer_spare(Spare { bus: 51, stop: 2, seconds: 0 })
  expect keeper.decline(Decline { bus: 50, stop: 5, time: 1200 })?.bus == replacement
}

test "a repeated decline doesn't end the trip of a spare that was sent again" {
  var keeper = wide_gap(Rules { ..steady, rest_after_decline: 10 })
  keeper.offer_spare(good_spare)
  expect keeper.review(1300)?.bus == 50
  decline = Decline { bus: 50, stop: 5, time: 1300 }
  expect keeper.decline(decline) is none
  expect keeper.review(1309) is none
  expect keeper.review(1310)?.bus == 50

  expect keeper.decline(decline) fails :nothing_to_decline
  expect keeper.decline(Decline { ..decline, time: 1310 }) is none
}

test "a decline that was refused doesn't end a spare's later trip when it's repeated" {
  var keeper = wide_gap(Rules { ..steady, rest_after_decline: 10 })
  keeper.offer_spare(good_spare)
  expect keeper.review(1300)?.bus == 50
  expect keeper.decline(Decline { bus: 50, stop: 5, time: 1300 }) is none

  // The driver said no twice.
  second = Decline { bus: 50, stop: 5, time: 1302 }
  expect keeper.decline(second) fails :unknown_bus
  expect keeper.review(1310)?.bus == 50
  expect keeper.decline(second) fails :nothing_to_decline
  expect report(edit keeper, 50, 5, 1410, aboard: 0) succeeds
}

test "with no rest, a driver can decline the same instruction twice in one second" {
  var keeper = wide_gap(Rules { ..steady, rest_after_decline: 0 })
  keeper.offer_spare(good_spare)
  for _ in 0..2 {
    expect keeper.review(1300)?.bus == 50
    expect keeper.decline(Decline { bus: 50, stop: 5, time: 1300 }) is none
  }
}

test "a spare that has become the day's last bus can't decline its run" {
  var keeper = wide_gap()
  keeper.offer_spare(good_spare)
  expect keeper.review(1300)?.bus == 50
  keeper.make_last(50)
  expect keeper.decline(Decline { bus: 50, stop: 5, time: 1300 }) fails :nothing_to_decline
}

// Bookings

test "a booked spare is only sent if it would be back in time, and it keeps its booking" {
  var keeper = wide_gap()
  keeper.offer_spare(good_spare)
  keeper.book(50, 2019)
  expect keeper.review(1300) is none
  keeper.book(50, 2020)
  expect keeper.review(1300)?.bus == 50
  expect_departure(keeper, 50, as_of: 1300, booked: 2020, expected: 2020)

  expect keeper.decline(Decline { bus: 50, stop: 5, time: 1300 }) is none
  expect_departure(keeper, 50, as_of: 1300, booked: 2020, expected: 2020)
}

test "the next best spare goes in place of one that wouldn't be back in time" {
  (booked, sent) = each((2020, 50), (2019, 51))
  var keeper = wide_gap()
  keeper.offer_spare(good_spare)
  keeper.offer_spare(Spare { bus: 51, stop: 7, seconds: 300 })
  keeper.book(50, booked)
  expect keeper.review(1300)?.bus == sent
}

test "the spare that's sent after a decline has to be back in time too" {
  (booked, replacement) = each((2020, some(51)), (2019, none))
  var keeper = wide_gap()
  keeper.offer_spare(good_spare)
  expect keeper.review(1300)?.bus == 50
  keeper.offer_spare(Spare { bus: 51, stop: 7, seconds: 300 })
  keeper.book(51, booked)
  expect keeper.decline(Decline { bus: 50, stop: 5, time: 1300 })?.bus == replacement
}

test "a spare that's sent to stop 0 doesn't use its booking up" {
  var keeper = plain_keeper()
  expect place(edit keeper, 1, 0, 0) is none
  expect report(edit keeper, 1, 4, 400) is none
  keeper.offer_spare(Spare { bus: 50, stop: 0, seconds: 0 })
  keeper.book(50, 1570)
  expect keeper.review(450)?.bus == 50
  expect report(edit keeper, 50, 0, 450, aboard: 0) is none
  expect_departure(keeper, 50, as_of: 450, booked: 1570, expected: 1570)
}

test "a booked departure counts in a spare's saving, unless it's the spare's own" {
  var keeper = plain_keeper(steady)
  expect place(edit keeper, 1, 5, 1000) is none
  expect report(edit keeper, 1, 10, 1500) is none
  keeper.offer_spare(Spare { bus: 50, stop: 5, seconds: 700 })
  keeper.book(50, 2820)
  expect keeper.review(1500) is none

  // At each of five stops, it splits 1200 from 500 seconds.
  keeper.book(7, 2200)
  expect keeper.review(1500)?.saves == 5 * 60_000
}
