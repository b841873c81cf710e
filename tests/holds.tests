// When a bus is held, and for how long. The bus in question is bus 3, which reaches stop 4 at 1000.

import ./scenes {
  catching_up, expect_departure, place, plain_keeper, plain_stops, report, seconds_held, spacing_of,
  too_many_to_hold,
}
import /core/instructions { Instruction }
import /core/reports { Decline, Promise, Start }
import /core/rules { Rules }
import /core/units { Seconds }
import /spacing { route_of }

const generous = Rules { max_hold_per_stop: 1000, max_hold_per_trip: 1000 }

fn hold_of(seconds: Seconds, saves: Int, delays: Int) -> Instruction? {
  Instruction { bus: 3, stop: 4, order: :hold(seconds), saves, delays }
}

// The usual rules' longest hold, which the bus gets with 10 aboard and gaps of 10 and 400 seconds.
const full_hold = hold_of(90, saves: 13_500, delays: 900)

// Choosing the length

test "an empty bus is held until its gaps are even" {
  var keeper = catching_up(ahead: 100, behind: 400, generous)

  // At each of five stops, the waiting falls from (100² + 400²) / 20 to (250² + 250²) / 20.
  expect place(edit keeper, 3, 4, 1000, aboard: 0) == hold_of(150, saves: 5 * 2250, delays: 0)
  expect spacing_of(keeper, 3, 1000) == (250, 250)
}

test "the fuller the bus, the shorter the hold" {
  (aboard, seconds) = each((20, 140), (100, 100), (270, 15), (272, 0))
  var keeper = catching_up(ahead: 100, behind: 400, generous)
  instruction = place(edit keeper, 3, 4, 1000, aboard)
  expect seconds_held(instruction) == seconds
  expect (instruction?.delays else 0) == aboard * seconds
}

test "a bus that sends no count is weighed by its last one, or else by the assumed load" {
  var uncounted = catching_up(ahead: 100, behind: 400, generous)
  expect seconds_held(place(edit uncounted, 3, 4, 1000)) == 130

  var counted = catching_up(ahead: 100, behind: 400, generous)
  expect place(edit counted, 3, 4, 1000, aboard: too_many_to_hold) is none
  expect report(edit counted, 3, 5, 1001) is none
}

test "a hold goes by the demand at the stops that are still to come, apart from the final one" {
  (first, last, riders_per_hour, order) = each(
    (9, 9, 3600, hold_of(48, saves: 3494, delays: 480)),
    (4, 4, 3600, hold_of(45, saves: 1237, delays: 450)),
    (10, 10, 3600, hold_of(45, saves: 1237, delays: 450)),
    (5, 9, 0, none),
  )

  var keeper = catching_up(ahead: 100, behind: 200)
  for stop in first..=last { keeper.set_demand(stop, riders_per_hour) }
  expect place(edit keeper, 3, 4, 1000, aboard: 10, room: 60) == order
}

test "a late bus isn't held, and nor is one with nobody behind it" {
  var keeper = plain_keeper(generous)
  expect place(edit keeper, 1, 8, 1000) is none
  expect place(edit keeper, 3, 2, 1000, is_last: true) is none
  expect place(edit keeper, 2, 3, 1000) is none
  expect report(edit keeper, 3, 3, 1010, aboard: 0) is none
}

// Limits

test "holds stop at the limit per stop, and then at the limit per trip" {
  var keeper =
    catching_up(ahead: 100, behind: 400, Rules { max_hold_per_stop: 40, max_hold_per_trip: 100 })
  expect seconds_held(place(edit keeper, 3, 4, 1000, aboard: 0)) == 40
  expect report(edit keeper, 3, 4, 1001, aboard: 0) fails :stale_report

  for (stop, time, seconds) in [(5, 1100, 40), (6, 1200, 20), (7, 1300, 0)] {
    expect report(edit keeper, 1, stop + 1, time, aboard: 0) is none
    expect seconds_held(report(edit keeper, 3, stop, time, aboard: 0)) == seconds
  }
}

test "holds from before a restart count toward the trip's limit" {
  (already_held, seconds) = each((280, 20), (300, 0), (5000, 0))
  var keeper = catching_up(ahead: 100, behind: 400)
  expect seconds_held(place(edit keeper, 3, 4, 1000, aboard: 0, already_held: already_held))
    == seconds
}

test "a bus isn't held where it would block the road" {
  var stops = plain_stops()
  stops[4].can_hold = false
  var keeper = catching_up(ahead: 100, behind: 400, generous, stops)
  expect place(edit keeper, 3, 4, 1000, aboard: 0) is none
}

// Promises and rests

test "a hold counts a promise's passengers from their stop, until a count from a later one" {
  (promise, delays) = each(
    (none, 900),
    (some(Promise { stop: 3, passengers: 20 }), 900),
    (some(Promise { stop: 4, passengers: 20 }), 2700),
  )

  var keeper = catching_up(ahead: 10, behind: 400)
  expect place(edit keeper, 3, 4, 1000, aboard: 10, room: 60, promise: promise)
    == hold_of(90, saves: 13_500, delays)
}

test "a bus isn't held on its way to a promise, which has no turn to call off" {
  var keeper = catching_up(ahead: 10, behind: 400)
  promise = Promise { stop: 5, passengers: 20 }
  expect place(edit keeper, 3, 4, 1000, aboard: 10, room: 60, promise: promise) is none
  expect keeper.decline(Decline { bus: 3, stop: 5, time: 1000 }) fails :nothing_to_decline
  expect keeper.withdraw(3) is none
}

test "a driver who starts with a rest isn't held until it ends" {
  (rest_ends_at, order) = each((1001, none), (1000, full_hold))
  var keeper = catching_up(ahead: 10, behind: 400)
  expect place(edit keeper, 3, 4, 1000, aboard: 10, room: 60, rest_ends_at: rest_ends_at) == order
}

test "a start doesn't shorten a rest" {
  (is_declined, seconds) = each((true, 0), (false, 90))
  var keeper = catching_up(ahead: 10, behind: 400)
  expect place(edit keeper, 3, 4, 1000, aboard: 10, room: 60, rest_ends_at: 1000) == full_hold
  if is_declined {
    expect keeper.decline(Decline { bus: 3, stop: 4, time: 1000 }) is none
  }

  expect keeper.withdraw(3) is none

  keeper.start_trip(Start { bus: 3, stop: 5, time: 1100, rest_ends_at: 0 })
  expect report(edit keeper, 1, 5, 1090) is none
  order = report(edit keeper, 3, 5, 1100, aboard: 10, room: 60)
  expect seconds_held(order) == seconds and (order is none) == is_declined
}

// Declines

test "a declined hold leaves the forecast, but stays in the trip's total" {
  var keeper =
    catching_up(ahead: 100, behind: 400, Rules { max_hold_per_trip: 120, rest_after_decline: 0 })
  expect seconds_held(place(edit keeper, 3, 4, 1000, aboard: 0)) == 90
  expect spacing_of(keeper, 1, 1000) == (none, 190)

  expect keeper.decline(Decline { bus: 3, stop: 4, time: 1000 }) is none
  expect spacing_of(keeper, 1, 1000) == (none, 100)
  expect report(edit keeper, 1, 6, 1100, aboard: 0) is none
  expect seconds_held(report(edit keeper, 3, 5, 1100, aboard: 0)) == 30
}

test "a driver who declines is left alone until the rest is over" {
  (time, is_held) = each((1099, false), (1100, true))
  var keeper = catching_up(ahead: 100, behind: 400, Rules { rest_after_decline: 100 })
  expect seconds_held(place(edit keeper, 3, 4, 1000, aboard: 0)) == 90
  expect keeper.decline(Decline { bus: 3, stop: 4, time: 1000 }) is none
  expect report(edit keeper, 1, 6, time, aboard: 0) is none
  expect (seconds_held(report(edit keeper, 3, 5, time, aboard: 0)) > 0) == is_held
}

test "only an instruction that's in force can be declined" {
  var keeper = catching_up(ahead: 100, behind: 400)
  keeper.start_trip(Start { bus: 3, stop: 4, time: 1000 })
  expect keeper.decline(Decline { bus: 3, stop: 4, time: 1000 }) fails :nothing_to_decline
  expect seconds_held(report(edit keeper, 3, 4, 1000, aboard: 0)) == 90
  expect keeper.decline(Decline { bus: 3, stop: each(3, 5), time: 1000 }) fails :nothing_to_decline
  expect keeper.decline(Decline { bus: 8, stop: 4, time: 1000 }) fails :unknown_bus

  _ = report(edit keeper, 3, 5, 1190, aboard: 0)
  expect keeper.decline(Decline { bus: 3, stop: 4, time: 1200 }) fails :nothing_to_decline
}

test "the time that a bus was held isn't learned as running time, even if it then declined" {
  var keeper = catching_up(ahead: 100, behind: 400)
  expect seconds_held(place(edit keeper, 3, 4, 1000, aboard: 0)) == 90
  if each(false, true) { _ = keeper.decline(Decline { bus: 3, stop: 4, time: 1089 }) }
  _ = report(edit keeper, 3, 5, 1190, aboard: 0)
  expect route_of(keeper).stops[4].run == 100
}

// Bookings

test "a hold is shortened to fit a booking, and names the shorter hold's saving and delay" {
  (booked, min_layover, order) = each(
    (1810, 120, full_hold),
    (1760, 120, hold_of(40, saves: 7000, delays: 400)),
    (1735, 120, hold_of(15, saves: 2812, delays: 150)),
    (1734, 120, none),
    (0, 120, none),
    (1640, 0, hold_of(40, saves: 7000, delays: 400)),
  )

  var keeper = catching_up(ahead: 10, behind: 400, Rules { min_layover })
  keeper.book(3, booked)
  expect place(edit keeper, 3, 4, 1000, aboard: 10, room: 60) == order
}

test "a canceled booking doesn't limit a hold" {
  var keeper = catching_up(ahead: 10, behind: 400)
  keeper.book(3, 1734)
  keeper.cancel_booking(3)
  expect place(edit keeper, 3, 4, 1000, aboard: 10, room: 60) == full_hold
}

test "a hold is fitted to the learned running times" {
  var keeper = catching_up(ahead: 10, behind: 400)
  expect place(edit keeper, 8, 9, 500) is none
  expect report(edit keeper, 8, 10, 800, aboard: 0) is none

  // The last run now takes 150 seconds.
  keeper.book(3, 1810)
  expect seconds_held(place(edit keeper, 3, 4, 1000, aboard: 10, room: 60)) == 40
}

test "a hold stands when its bus is booked for earlier, until it's declined" {
  var keeper = catching_up(ahead: 10, behind: 400)
  keeper.book(3, 1810)
  expect place(edit keeper, 3, 4, 1000, aboard: 10, room: 60) == full_hold
  keeper.book(3, 1700)
  expect_departure(keeper, 3, as_of: 1000, booked: 1700, expected: 1810)

  expect keeper.decline(Decline { bus: 3, stop: 4, time: 1000 }) is none
  expect_departure(keeper, 3, as_of: 1000, booked: 1700, expected: 1720)
}

test "a booking still limits a hold once the day's last bus is named" {
  var keeper = catching_up(ahead: 10, behind: 400)
  keeper.make_last(2)
  keeper.book(3, 1760)
  expect seconds_held(place(edit keeper, 3, 4, 1000, aboard: 10, room: 60)) == 40
}

// Rounding

test "a hold is rounded to the nearest step, or up from halfway, and names its own saving" {
  (behind, rules, order) = each(
    (200, Rules {}, hold_of(45, saves: 1237, delays: 450)),
    (200, Rules { hold_step: 15 }, hold_of(45, saves: 1237, delays: 450)),
    (200, Rules { hold_step: 20 }, hold_of(40, saves: 1200, delays: 400)),
    (200, Rules { hold_step: 30 }, hold_of(60, saves: 1200, delays: 600)),
    (198, Rules {}, hold_of(44, saves: 1188, delays: 440)),
    (198, Rules { hold_step: 30 }, hold_of(30, saves: 1020, delays: 300)),
    (150, Rules {}, hold_of(20, saves: 300, delays: 200)),
    (150, Rules { hold_step: 30 }, hold_of(30, saves: 300, delays: 300)),
    (144, Rules {}, hold_of(17, saves: 229, delays: 170)),
  )

  var keeper = catching_up(ahead: 100, behind, rules)
  expect place(edit keeper, 3, 4, 1000, aboard: 10, room: 60) == order
}

test "a hold that's rounded to 0 or to under min_hold isn't given, and can't be declined" {
  (behind, hold_step) = each((150, 60), (150, 86_400), (144, 12))
  var keeper = catching_up(ahead: 100, behind, Rules { hold_step })
  expect place(edit keeper, 3, 4, 1000, aboard: 10, room: 60) is none
  expect keeper.decline(Decline { bus: 3, stop: 4, time: 1000 }) fails :nothing_to_decline
}

test "a hold that's rounded to 0 isn't given even if min_hold is 0" {
  var keeper = catching_up(ahead: 100, behind: 150, Rules { hold_step: 60, min_hold: 0 })
  expect place(edit keeper, 3, 4, 1000, aboard: 10, room: 60) is none
}

test "rounding doesn't make a hold of one that's too short to give" {
  var keeper = catching_up(ahead: 100, behind: 138, each(Rules {}, Rules { hold_step: 20 }))
  expect place(edit keeper, 3, 4, 1000, aboard: 10, room: 60) is none
}

test "the gaps and the expected departure go by the rounded hold, until it's declined" {
  var keeper = catching_up(ahead: 100, behind: 200, Rules { hold_step: 30 })
  expect seconds_held(place(edit keeper, 3, 4, 1000, aboard: 10, room: 60)) == 60
  expect spacing_of(keeper, 3, 1000) == (160, 140)
  keeper.book(3, 1500)
  expect_departure(keeper, 3, as_of: 1000, booked: 1500, expected: 1780)

  expect keeper.decline(Decline { bus: 3, stop: 4, time: 1000 }) is none
  expect spacing_of(keeper, 3, 1000) == (100, 200)
  expect_departure(keeper, 3, as_of: 1000, booked: 1500, expected: 1720)
}

test "a hold is rounded down if rounding up would pass the limit per stop" {
  (max_hold_per_stop, hold_step, seconds) =
    each((60, 30, 60), (59, 30, 30), (45, 30, 30), (60, 60, 60), (59, 60, 0))

  var keeper = catching_up(ahead: 100, behind: 200, Rules { max_hold_per_stop, hold_step })
  expect seconds_held(place(edit keeper, 3, 4, 1000, aboard: 10, room: 60)) == seconds
}

test "a hold is rounded down if rounding up would pass the limit per trip" {
  (already_held, seconds) = each((240, 60), (241, 30), (270, 30), (271, 0))
  var keeper = catching_up(ahead: 100, behind: 200, Rules { hold_step: 30 })
  order = place(edit keeper, 3, 4, 1000, aboard: 10, room: 60, already_held: already_held)
  expect seconds_held(order) == seconds
}

test "a hold is rounded down if rounding up would make its bus late for its booking" {
  (booked, order) = each(
    (1780, hold_of(60, saves: 1200, delays: 600)),
    (1779, hold_of(30, saves: 1050, delays: 300)),
    (1749, none),
  )

  var keeper = catching_up(ahead: 100, behind: 200, Rules { hold_step: 30 })
  keeper.book(3, booked)
  expect place(edit keeper, 3, 4, 1000, aboard: 10, room: 60) == order
  expect_departure(keeper, 3, as_of: 1000, booked: booked, expected: booked)
}

test "a hold isn't given if rounding up would leave it saving no more than it costs" {
  // The best hold is 20 seconds. One of 40 would save 200, which is just half of its delay.
  (hold_step, order) = each((39, hold_of(39, saves: 214, delays: 390)), (40, none))
  var keeper = catching_up(ahead: 100, behind: 150, Rules { hold_step })
  expect place(edit keeper, 3, 4, 1000, aboard: 10, room: 60) == order
}

test "a hold that's rounded down to fit a limit still has to reach min_hold" {
  var keeper = catching_up(ahead: 100, behind: 200, Rules {
    hold_step: 30,
    max_hold_per_stop: 59,
    min_hold: 31,
  })

  expect place(edit keeper, 3, 4, 1000, aboard: 10, room: 60) is none
}

test "rounding may take a hold past the time when a bus that joins further on would catch up" {
  (hold_step, seconds) = each((1, 50), (30, 60))
  var keeper = catching_up(ahead: 10, behind: 400, Rules { hold_step })
  keeper.start_trip(Start { bus: 4, stop: 9, time: 1550 })
  expect seconds_held(place(edit keeper, 3, 4, 1000, aboard: 10, room: 60)) == seconds
}
