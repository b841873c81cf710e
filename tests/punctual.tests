// Runs whole days on a long line with no holds, whose buses keep to the running times.

import random
import ./days { Bus, Day, Garbled, Line }
import /core/reports { Count, Start }
import /core/route { Stop, TurnPoint }
import /core/rules { Rules }
import /spacing { Keeper }

const run = 100
const headway = 600

const long_line = Line {
  final_stop: 60,
  stop: Stop { run, riders_per_hour: 40, can_hold: false },
  headway,
  turning_stop: 26,
  turn: TurnPoint { rejoin_at: 34, seconds: 120 },
}

// A day's buses, and what goes wrong in the control room.
data Story {
  line: Line = long_line,
  buses: List<Bus>,
  // The bus whose report from the turning point is lost.
  unheard: Int? = none,
  // When the daemon restarts, which is before that second's reports.
  restart_at: Int? = none,
  // Until this time, buses send no count from the turning point, so none is turned.
  turns_from: Int = 0,
  // An extra bus, which is withdrawn at once.
  garbled: Garbled? = none,
}

data Turned { bus: Int, time: Int, follower: Int, saves: Int, delays: Int }

// Returns a new keeper that has been told what README.md says to pass on, if no bus has turned.
fn restart(day: Day, time: Int) -> Keeper {
  var keeper = day.line.new_keeper(Rules {})
  for bus in day.buses {
    if bus.stop == 0 { continue }
    keeper.start_trip(Start { bus: bus.id, stop: bus.stop, time, is_last: bus.is_last })
  }

  keeper
}

// Passes on each report in order of time, and returns the turns, which the drivers obey.
fn Story.turns(self) -> List<Turned> {
  var keeper = @line.new_keeper(Rules {}), day = Day { line: @line, buses: @buses }
  var restart_at = @restart_at, garbled = @garbled, turns = List<Turned>()
  while day.next_visit() is some(visit) {
    (bus, now) = (visit.arrival.bus, visit.arrival.time)
    if restart_at is some(time) and time <= now {
      keeper = restart(day, time)
      restart_at = none
    }

    if garbled is some(extra) and extra.start.time <= now {
      extra.report(edit keeper)
      expect keeper.withdraw(extra.start.bus) is none
      garbled = none
    }

    can_turn = visit.arrival.stop == @line.turning_stop
    sent = if can_turn and now < @turns_from { visit.without_count() } else { visit }
    answer = if can_turn and @unheard == bus { none } else { sent.report(edit keeper) }
    if answer is some(given) {
      :turn_back(turn) = given.order else panic("this line has no holds or spares")
      turns.push(Turned {
        bus,
        time: now,
        follower: turn.follower,
        saves: given.saves,
        delays: given.delays,
      })
    }

    day.move_on(turns_back: answer is not none)
  }

  turns
}

// The end of the day

// Bus 3 is close to the day's last bus. Bus 2 is too full to be its follower.
fn last_four_buses(second_leaves_at: Int) -> List<Bus> {
  count = Count { aboard: 30, room: 40 }
  [
    long_line.bus(1, leaves_at: 0, count),
    long_line.bus(2, leaves_at: second_leaves_at, Count { aboard: 70, room: 10 }),
    long_line.bus(3, leaves_at: 1700, count),
    long_line.bus(4, leaves_at: 1790, count, is_last: true),
  ]
}

test "a bus that should have gone by isn't a turn's second bus, even if its report was lost" {
  story = Story { buses: last_four_buses(each(1610, 1699)), unheard: each(some(2), none) }
  expect story.turns().is_empty()
}

test "a bus that's due at the turning point in that second or later is a turn's second bus" {
  story = Story { buses: last_four_buses(each(1700, 1750)), unheard: 2 }
  expect story.turns() is [Turned { bus: 3, time: 4300, follower: 4, delays: 2700, .. }]
}

// Restarts

// The buses leave a headway apart, except that bus 13 is late, and just ahead of bus 14.
fn one_late_bus() -> List<Bus> {
  List.filled_by(24, i => {
    leaves_at = if i + 1 == 13 { 7700 } else { i * headway }
    long_line.bus(i + 1, leaves_at, Count { aboard: 30, room: 70 })
  })
}

test "a restart doesn't get a bus turned where that takes as long as driving on" {
  line = Line { ..long_line, turn: TurnPoint { rejoin_at: 34, seconds: 800 } }
  story = Story { line, buses: one_late_bus(), restart_at: each(some(10_200), none) }
  expect story.turns().is_empty()
}

test "a restart doesn't get a bus turned where that gains too little" {
  story = Story {
    line: Line { ..long_line, turning_stop: 28, turn: TurnPoint { rejoin_at: 32, seconds: 300 } },
    buses: one_late_bus(),
    restart_at: each(some(10_100), some(10_200), some(10_300), some(10_400), none),
  }

  expect story.turns().is_empty()
}

test "a turn that really helps is still ordered just after a restart" {
  buses = one_late_bus().filter(bus => bus.id != 12)
  story = Story { buses, restart_at: each(some(10_200), none) }
  expect story.turns() is [Turned { bus: 13, time: 10_300, follower: 14, delays: 3000, .. }]
}

// Returns a day of bunches, with a restart shortly before some bus reaches the turning point. The
// first bus is still on the road then, and each bus reports again before any is turned. So a new
// keeper is told enough to work out all that the old one knew.
fn random_story(seed: u64) -> Story {
  var rng = random.new(seed), buses = List<Bus>(), due = 0
  for id in 0..12 {
    buses.push(long_line.bus(id, due, Count { aboard: rng.below(30), room: 70 }))
    due += 1 + rng.below(if id % 2 == 0 { 1800 } else { 150 })
  }

  turning_stop = 2 + rng.below(25)
  skipped = 2 + rng.below(15)
  turn = TurnPoint { rejoin_at: turning_stop + skipped, seconds: rng.below(skipped * run + 1) }
  reached_at = buses[1 + 2 * rng.below(3)].due + turning_stop * run
  restart_at = (reached_at - run - rng.below(300)).clamp(0, (long_line.final_stop - 1) * run)
  line = Line { ..long_line, turning_stop, turn }
  Story { line, buses, restart_at, turns_from: restart_at + run }
}

test "a restart changes neither the next turn nor its saving" (seed: u64) {
  story = random_story(seed)
  expect story.turns().first() == Story { ..story, restart_at: none }.turns().first()
}

test "plenty of the random days have a turn soon after the restart, and plenty don't" {
  days = List.filled_by(60, seed => random_story(u64(seed)))
  soon = days.count(story => story.turns().any(turn => turn.time < story.turns_from + headway))
  expect 10 <= soon <= 50
}

// Garbled times

// The garbled arrival comes in place of the restart. It also dates each stop that it passes over.
test "a garbled arrival changes neither the next turn nor its saving" (seed: u64, mishap: u64) {
  var rng = random.new(mishap)
  story = random_story(seed)
  started_at = 1 + rng.below(story.line.turn.rejoin_at)
  garbled = Garbled {
    start: Start { bus: -1, stop: started_at, time: story.turns_from - rng.below(run) },
    arrives_at: started_at + rng.below(10),
    error: 100_000 + rng.below(1_000_000_000),
  }

  usual = Story { ..story, restart_at: none }
  expect Story { ..usual, garbled }.turns().first() == usual.turns().first()
}
