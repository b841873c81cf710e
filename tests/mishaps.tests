// Tells two keepers about the same buses, with a mishap on the radio that should make no difference
// to anyone else. Their answers have to agree, savings included.

import random
import ./days { Bus, Day, Garbled, Line, Visit }
import /core/instructions { Instruction }
import /core/reports { Count, Spare, Start }
import /core/route { Stop, TurnPoint }
import /core/rules { Rules }
import /spacing { Keeper }

const bus_count = 12

const line = Line {
  final_stop: 11,
  stop: Stop { run: 60, riders_per_hour: 240 },
  headway: 300,
  turning_stop: 4,
  turn: TurnPoint { rejoin_at: 8, seconds: 30 },
}

// Returns a day's visits in order. The buses set out in bunches.
fn random_visits(edit rng: random.Rng) -> List<Visit> {
  var buses = List<Bus>(), due = 0
  for id in 0..bus_count {
    due += 1 + rng.below(if rng.below(3) == 0 { 1500 } else { 90 })
    counts = List.filled_by(line.final_stop + 1, _ => Count { aboard: rng.below(30), room: 60 })
    buses.push(Bus { id, due, counts, is_last: id == bus_count - 1 })
  }

  Day { line, buses }.visits()
}

// Returns the order that a spare would get now, and leaves the keeper as it is.
fn spare_order(keeper: Keeper, time: Int) -> Instruction? {
  var trial = copy keeper
  trial.offer_spare(Spare { bus: -1, stop: 2, seconds: 30 })
  trial.review(time)
}

// Now and then, an extra bus's start or arrival is dated in the future. The two keepers hear
// different times, and only one is told to withdraw the bus. Returns the instructions given.
fn day_with_garbled_times(seed: u64) -> List<Instruction> {
  var rng = random.new(seed), given = List<Instruction>()
  rules = Rules { max_hold_per_stop: 20, transfer_penalty: 0 }
  var left = line.new_keeper(rules), withdrawn = line.new_keeper(rules)
  (early, late) = (30_000 + rng.below(30_000), 100_000 + rng.below(1_000_000_000))
  (left_by, withdrawn_by) = if rng.below(2) == 0 { (early, late) } else { (late, early) }

  for step, visit in random_visits(edit rng) {
    now = visit.arrival.time
    if rng.below(30) == 0 {
      start = Start { bus: bus_count + step, stop: rng.below(3), time: now }
      arrives_at = if rng.below(2) == 0 { none } else { some(start.stop) }
      Garbled { start, arrives_at, error: left_by }.report(edit left)
      Garbled { start, arrives_at, error: withdrawn_by }.report(edit withdrawn)
      expect withdrawn.withdraw(start.bus) is none
    }

    (answer, spare) = (visit.report(edit left), spare_order(left, now))
    expect visit.report(edit withdrawn) == answer
    expect spare_order(withdrawn, now) == spare
    given.extend([answer, spare].filter_map(instruction => instruction))
  }

  given
}

test "a bus that's dated far in the future sways no order, however far that is" (seed: u64) {
  _ = day_with_garbled_times(seed)
}

test "the days with garbled times have plenty of each instruction" {
  given = [1, 2, 3, 4, 5].flat_map(seed => day_with_garbled_times(u64(seed)))
  expect given.count(each => each.order is :hold(_)) >= 50
  expect given.count(each => each.order is :turn_back(_)) >= 5
  expect given.count(each => each.order is :enter_service) >= 5
}

test "evenly spaced buses get no order, whichever stops have a garbled time" (seed: u64) {
  var rng = random.new(seed), keeper = line.new_keeper(Rules {})
  empty = Count { aboard: 0, room: 60 }
  buses = List.filled_by(
    bus_count,
    id => line.bus(id, leaves_at: id * line.headway, empty, is_last: id == bus_count - 1),
  )

  for step, visit in Day { line, buses }.visits() {
    arrival = visit.arrival
    if rng.below(10) == 0 {
      stop = 1 + rng.below(line.final_stop - 1)
      start = Start { bus: bus_count + step, stop, time: arrival.time }
      garbled = Garbled { start, arrives_at: stop, error: 30_000 + rng.below(1_000_000_000) }
      garbled.report(edit keeper)
      if rng.below(2) == 0 { expect keeper.withdraw(start.bus) is none }
    }

    expect visit.report(edit keeper) is none
    expect spare_order(keeper, arrival.time) is none
    if arrival.stop < line.final_stop
        and keeper.gap(arrival.bus, arrival.time)?.ahead is some(ahead) {
      expect ahead == line.headway
    }
  }
}

// One keeper misses some of a bus's reports on its way to the turning point. No other bus sends a
// count from there, so none is turned. Returns what the bus is told when it gets there.
fn turn_after_lost_reports(seed: u64, bus: Int) -> Instruction? {
  var rng = random.new(seed)
  rules = Rules { max_hold_per_stop: 0 }
  var clear = line.new_keeper(rules), lossy = line.new_keeper(rules)

  for visit in random_visits(edit rng) {
    arrival = visit.arrival
    if arrival.bus == bus and arrival.stop == line.turning_stop {
      answer = visit.report(edit clear)
      expect visit.report(edit lossy) == answer
      return answer
    }

    sent = if arrival.stop == line.turning_stop { visit.without_count() } else { visit }
    expect sent.report(edit clear) is none
    if arrival.bus == bus and arrival.stop > 0 and rng.below(2) == 0 { continue }
    expect sent.report(edit lossy) is none
  }

  panic("every bus reaches the turning point")
}

test "a punctual bus gets the same order, whichever earlier reports were lost" (seed: u64) {
  for bus in 0..bus_count { _ = turn_after_lost_reports(seed, bus) }
}

test "plenty of the buses with lost reports are turned" {
  var turns = 0
  for seed in 0..25 {
    for bus in 0..bus_count {
      if turn_after_lost_reports(u64(seed), bus) is not none { turns += 1 }
    }
  }

  expect turns >= 10
}
