// Sends a few buses out again and again, while the radio repeats starts and arrivals from any time
// of the day. Each answer is checked against a plain list of what was accepted.

import random
import /core/reports { Arrival, Count, Decline, Problem, Spare, Start }
import /core/route { Stop, TurnPoint }
import /core/rules { Rules }
import /spacing { Keeper }

const final_stop = 5

// The earliest stop and time that a bus on a trip could truly report next.
data Earliest { stop: Int, time: Int }

data Radio {
  running: Map<Int, Earliest> = Map(),
  accepted: List<Arrival> = [],
  started: List<Start> = [],
  spares_sent: Int = 0,
  // The repeats that would have fitted the bus's current trip.
  misleading_repeats: Int = 0,
  // The repeated starts that came when the bus was free to start.
  misleading_starts: Int = 0,
}

fn Radio.is_repeat(self, arrival: Arrival) -> Bool {
  @accepted.any(earlier => Arrival { ..earlier, count: arrival.count } == arrival)
}

fn Radio.fits_trip(self, arrival: Arrival) -> Bool {
  earliest = @running.get(arrival.bus) else return false
  arrival.stop >= earliest.stop and arrival.time >= earliest.time
}

fn Radio.expected_problem(self, arrival: Arrival) -> Problem? {
  is_running = @running.has(arrival.bus)
  if is_running and @is_repeat(arrival) { return :stale_report }
  if arrival.count is some(count) and count.aboard < 0 { return :bad_count }
  if not is_running { return :unknown_bus }
  if not @fits_trip(arrival) { return :stale_report }
  none
}

fn Radio.send(edit self, edit keeper: Keeper, arrival: Arrival) {
  if @is_repeat(arrival) and @fits_trip(arrival) { @misleading_repeats += 1 }

  expected = @expected_problem(arrival)
  _ = keeper.arrive(arrival) catch problem {
    expect expected == problem
    return
  }

  expect expected is none
  @accepted.push(arrival)
  @running[arrival.bus] = Earliest { stop: arrival.stop + 1, time: arrival.time }
  if arrival.stop == final_stop { @running.swap_remove(arrival.bus) }
}

fn Radio.start(edit self, edit keeper: Keeper, start: Start) {
  (bus, stop, time) = (start.bus, start.stop, start.time)
  if @running.has(bus) {
    expect keeper.start_trip(start) fails :already_running
  } else if @started.any(past => past.bus == bus and past.stop == stop and past.time == time) {
    @misleading_starts += 1
    expect keeper.start_trip(start) fails :stale_report
  } else {
    keeper.start_trip(start)
    @started.push(start)
    @running[bus] = Earliest { stop, time }
  }
}

// Asks for a spare. Some decline, which ends their trips, and then another may be sent.
fn Radio.review(edit self, edit keeper: Keeper, time: Int, edit rng: random.Rng) {
  var sent = keeper.review(time) else return
  while rng.below(3) == 0 {
    sent = keeper.decline(Decline { bus: sent.bus, stop: sent.stop, time }) else return
  }

  @running[sent.bus] = Earliest { stop: sent.stop, time }
  @spares_sent += 1
}

fn random_day(seed: u64) -> Radio {
  var stops = List.filled(final_stop + 1, Stop { run: 10, riders_per_hour: 3600 })
  stops[1].turn = TurnPoint { rejoin_at: 4, seconds: 5 }
  rules = Rules { spare_gap_percent: 0, min_spare_saving: 0, rest_after_decline: 0 }

  var keeper = Keeper.new(stops, 20, rules), radio = Radio {}, rng = random.new(seed), now = 100
  for _ in 0..600 {
    // The clock mostly stands still, so that trips end and begin in the same second.
    if rng.below(12) == 0 { now += 10 }
    time = if rng.below(40) == 0 { now + 900_000 } else { now - 10 * rng.below(2) }
    (bus, stop) = (rng.below(3), rng.below(final_stop + 1))
    count = if rng.below(2) == 0 {
      some(Count { aboard: rng.below(9) - 1, room: 50 })
    } else {
      none
    }

    is_running = radio.running.has(bus)

    match rng.below(17) {
      0 | 1 if not is_running => {
        start = Start { bus, stop, time: now - 10 * rng.below(5), is_last: rng.below(50) == 0 }
        radio.start(edit keeper, start)
      }
      2 | 3 if not is_running => keeper.offer_spare(Spare { bus, stop, seconds: 10 })
      4 if is_running => {
        _ = keeper.withdraw(bus)
        radio.running.swap_remove(bus)
      }
      5 | 6 => radio.review(edit keeper, now, edit rng)
      7..=10 => {
        earlier = rng.choice(radio.accepted.last_items(1 << rng.below(8))) else continue
        radio.send(edit keeper, Arrival { ..earlier, count })
      }
      11 => {
        earlier = rng.choice(radio.started.last_items(1 << rng.below(8))) else continue
        repeat = Start { ..earlier, is_last: rng.below(2) == 0, already_held: rng.below(2) }
        radio.start(edit keeper, repeat)
      }
      else => radio.send(edit keeper, Arrival { bus, stop, time, count })
    }
  }

  radio
}

test "each repeat is refused and all news is accepted, however trips end and begin" (seed: u64) {
  _ = random_day(seed)
}

test "the random days have plenty of spares, and of repeats that look like news" {
  days = [1, 2, 3, 4, 5].map(seed => random_day(u64(seed)))
  expect days.sum(day => day.spares_sent) >= 20
  expect days.sum(day => day.misleading_repeats) >= 50
  expect days.sum(day => day.misleading_starts) >= 20
}
