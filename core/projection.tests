import ./route { Stop }

// A rider comes to each stop every ten seconds, and the stops are 100 seconds apart.
fn route_of(size: Int, riders_per_hour: Int = 360) -> Route {
  Route.new(List.filled(size, Stop { run: 100, riders_per_hour }))
}

// No bus has been to any stop of a route this long.
fn unserved(size: Int) -> List<Time?> { List.filled(size - 1, none) }

fn leaving_at(time: Int) -> Course { Course { stop: 0, time } }

type Gap = Int where 0 <= it <= 2000

test "with no boarding time, a bus saves rate × ahead × behind at each stop" (
  ahead: Gap,
  behind: Gap,
) {
  others = [leaving_at(0), leaving_at(ahead + behind)]
  projection = Projection { others, estimated_services: unserved(11), headway: 300, boarding_ms: 0 }
  expect projection.saving(route_of(11), none, leaving_at(ahead)) == ahead * behind
}

test "only the riders who come before the hindmost bus is due are counted" {
  projection = Projection {
    others: [leaving_at(0)],
    estimated_services: unserved(11),
    headway: 300,
    boarding_ms: 0,
  }

  // At each of five stops, the 30 riders who come in the 300 seconds between them wait 100 longer.
  (on_time, late) = (Course { stop: 5, time: 800 }, Course { stop: 5, time: 900 })
  expect projection.saving(route_of(11), on_time, late) == -5 * 30 * 100
}

test "a bus behind a long gap falls further behind" {
  projection = Projection {
    others: [],
    estimated_services: unserved(3),
    headway: 300,
    boarding_ms: 2000,
  }

  courses = [leaving_at(0), leaving_at(500)]

  // The first bus has the usual gap. The second loses 40 seconds at the first stop, so its 50
  // riders at the next one wait 290 seconds on average, and not 250.
  waiting = projection.waiting(route_of(3), courses, Period { opens: -300.0, closes: 500.0 })
  expect waiting.round() == 2.0 * 30.0 * 150.0 + 50.0 * 250.0 + 50.0 * 290.0
}

test "filling a gap saves more when boarding would have widened it" {
  others = [0, 300, 1200, 1500].map(leaving_at)
  steady = Projection { others, estimated_services: unserved(11), headway: 300, boarding_ms: 0 }
  widening = Projection { ..steady, boarding_ms: 500 }
  expect steady.saving(route_of(11), none, leaving_at(750)) == 450 * 450
  expect widening.saving(route_of(11), none, leaving_at(750)) is some(saves) and saves > 450 * 450
}

test "delays that grow without bound give no estimate" {
  projection = Projection {
    others: [0, 10, 5000].map(leaving_at),
    estimated_services: unserved(1000),
    headway: 300,
    boarding_ms: 65_535,
  }

  expect projection.saving(route_of(1000, 100_000), none, leaving_at(900)) is none
}
