// Tells two keepers about the same buses, with a mishap on the radio that should make no difference
// to anyone else. Their answers have to agree, savings included.

import random
import /core/instructions { Instruction }
import /core/reports { Arrival, Count, Spare, Start }
import /core/route { Stop, TurnPoint }
import /core/rules { Rules }
import /spacing { Keeper }

const final_stop = 11
const turning_stop = 4
const run = 60
const headway = 300
const bus_count = 12

fn new_keeper(rules: Rules) -> Keeper {
  var stops = List.filled(final_stop + 1, Stop { run, riders_per_hour: 240 })
  stops[turning_stop].turn = TurnPoint { rejoin_at: 8, seconds: 30 }
  Keeper.new(stops, headway, rules)
}

// Returns a day's arrivals in order. The buses set out in bunches, and keep to the running times.
fn random_arrivals(edit rng: random.Rng) -> List<Arrival> {
  var arrivals = List<Arrival>(), departure = 0
  for bus in 0..bus_count {
    departure += 1 + rng.below(if rng.below(3) == 0 { 1500 } else { 90 })
    for stop in 0..=final_stop {
      count = Count { aboard: rng.below(30), room: 60 }
      arrivals.push(Arrival { bus, stop, time: departure + stop * run, count })
    }
  }

  arrivals.sorted_by(arrival => arrival.time)
}

// Reports an arrival, and first starts the trip if it's at the first stop.
fn report(edit keeper: Keeper, arrival: Arrival) -> Instruction? {
  if arrival.stop == 0 {
    is_last = arrival.bus == bus_count - 1
    keeper.start_trip(Start { bus: arrival.bus, stop: 0, time: arrival.time, is_last })
  }

  keeper.arrive(arrival)
}

// Returns the order that a spare would get now, and leaves the keeper as it is.
fn spare_order(keeper: Keeper, time: Int) -> Instruction? {
  var trial = copy keeper
  trial.offer_spare(Spare { bus: -1, stop: 2, seconds: 30 })
  trial.review(time)
}

// Now and then, an extra bus's start or arrival is dated in the future. The two keepers hear
// different times, and only one is told to withdraw the bus. Returns the instructions given.
fn day_with_garbled_times(seed: u64) -> List<Instruction> {
  var rng = random.new(seed), given = List<Instruction>()
  rules = Rules { max_hold_per_stop: 20, transfer_penalty: 0 }
  var left = new_keeper(rules), withdrawn = new_keeper(rules)
  (early, late) = (30_000 + rng.below(30_000), 100_000 + rng.below(1_000_000_000))
  (left_by, withdrawn_by) = if rng.below(2) == 0 { (early, late) } else { (late, early) }

  for step, arrival in random_arrivals(edit rng) {
    if rng.below(30) == 0 {
      start = Start { bus: bus_count + step, stop: rng.below(3), time: arrival.time }
      is_start_garbled = rng.below(2) == 0
      garble(edit left, start, left_by, is_start_garbled)
      garble(edit withdrawn, start, withdrawn_by, is_start_garbled)
      expect withdrawn.withdraw(start.bus) is none
    }

    (answer, spare) = (report(edit left, arrival), spare_order(left, arrival.time))
    expect report(edit withdrawn, arrival) == answer
    expect spare_order(withdrawn, arrival.time) == spare
    given.extend([answer, spare].filter_map(instruction => instruction))
  }

  given
}

fn garble(edit keeper: Keeper, start: Start, error: Int, is_start_garbled: Bool) {
  time = start.time + error
  if is_start_garbled {
    keeper.start_trip(Start { ..start, time })
  } else {
    keeper.start_trip(start)
    _ = keeper.arrive(Arrival { bus: start.bus, stop: start.stop, time })
  }
}

test "a bus that's dated far in the future sways no order, however far that is" (seed: u64) {
  _ = day_with_garbled_times(seed)
}

test "the days with garbled times have plenty of each instruction" {
  given = [1, 2, 3, 4, 5].flat_map(seed => day_with_garbled_times(u64(seed)))
  expect given.count(each => each.order is :hold(_)) >= 50
  expect given.count(each => each.order is :turn_back(_)) >= 5
  expect given.count(each => each.order is :enter_service) >= 5
}

test "evenly spaced buses get no order, whichever stops have a garbled time" (seed: u64) {
  var rng = random.new(seed), keeper = new_keeper(Rules {})
  var arrivals = List<Arrival>()
  for bus in 0..bus_count {
    for stop in 0..=final_stop {
      count = Count { aboard: 0, room: 60 }
      arrivals.push(Arrival { bus, stop, time: bus * headway + stop * run, count })
    }
  }

  for step, arrival in arrivals.sorted_by(arrival => arrival.time) {
    if rng.below(10) == 0 {
      start = Start {
        bus: bus_count + step,
        stop: 1 + rng.below(final_stop - 1),
        time: arrival.time,
      }

      garble(edit keeper, start, 30_000 + rng.below(1_000_000_000), is_start_garbled: false)
      if rng.below(2) == 0 { expect keeper.withdraw(start.bus) is none }
    }

    expect report(edit keeper, arrival) is none
    expect spare_order(keeper, arrival.time) is none
    if arrival.stop < final_stop and keeper.gap(arrival.bus, arrival.time)?.ahead is some(ahead) {
      expect ahead == headway
    }
  }
}

// One keeper misses some of a bus's reports on its way to the turning point. No other bus sends a
// count from there, so none is turned. Returns what the bus is told when it gets there.
fn turn_after_lost_reports(seed: u64, bus: Int) -> Instruction? {
  var rng = random.new(seed)
  rules = Rules { max_hold_per_stop: 0 }
  var clear = new_keeper(rules), lossy = new_keeper(rules)

  for arrival in random_arrivals(edit rng) {
    if arrival.bus == bus and arrival.stop == turning_stop {
      answer = report(edit clear, arrival)
      expect report(edit lossy, arrival) == answer
      return answer
    }

    sent = if arrival.stop == turning_stop { Arrival { ..arrival, count: none } } else { arrival }
    expect report(edit clear, sent) is none
    if sent.bus == bus and sent.stop > 0 and rng.below(2) == 0 { continue }
    expect report(edit lossy, sent) is none
  }

  panic("every bus reaches the turning point")
}

test "a punctual bus gets the same order, whichever earlier reports were lost" (seed: u64) {
  for bus in 0..bus_count { _ = turn_after_lost_reports(seed, bus) }
}

test "plenty of the buses with lost reports are turned" {
  var turns = 0
  for seed in 0..25 {
    for bus in 0..bus_count {
      if turn_after_lost_reports(u64(seed), bus) is not none { turns += 1 }
    }
  }

  expect turns >= 10
}
