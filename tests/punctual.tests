// Runs whole days on a long line with no holds, whose buses keep to the running times.

import random
import /core/reports { Arrival, Count, Start }
import /core/route { Stop, TurnPoint }
import /core/rules { Rules }
import /spacing { Keeper }

const final_stop = 60
const run = 100
const headway = 600

// A bus, with the stop that it will reach next and when.
data Bus { id: Int, stop: Int = 0, due: Int, count: Count, is_last: Bool = false }

// An extra bus starts at one stop at `time`, and its arrival at another is dated far ahead of that.
data Garbled { time: Int, started_at: Int, stop: Int, error: Int }

data Day {
  buses: List<Bus>,
  turning_stop: Int = 26,
  turn: TurnPoint = TurnPoint { rejoin_at: 34, seconds: 120 },
  // The bus whose report from the turning point is lost.
  unheard: Int? = none,
  // When the daemon restarts, which is before that second's reports.
  restart_at: Int? = none,
  // Until this time, buses send no count from the turning point, so none is turned.
  turns_from: Int = 0,
  garbled: Garbled? = none,
}

data Turned { bus: Int, time: Int, follower: Int, saves: Int, delays: Int }

fn Day.new_keeper(self) -> Keeper {
  var stops = List.filled(final_stop + 1, Stop { run, riders_per_hour: 40, can_hold: false })
  stops[@turning_stop].turn = @turn
  Keeper.new(stops, headway, Rules {})
}

// Returns a new keeper that has been told what README.md says to pass on, if no bus has turned.
fn Day.restart(self, buses: [Bus], time: Int) -> Keeper {
  var keeper = @new_keeper()
  for bus in buses {
    if bus.stop == 0 { continue }
    keeper.start_trip(Start { bus: bus.id, stop: bus.stop, time, is_last: bus.is_last })
  }

  keeper
}

// Passes on each report in order of time, and returns the turns, which the drivers obey.
fn Day.turns(self) -> List<Turned> {
  var keeper = @new_keeper(), buses = copy @buses, turns = List<Turned>()
  var restart_at = @restart_at, garbled = @garbled
  while buses.find_min_by(bus => bus.due) is some(next) {
    if restart_at is some(time) and time <= buses[next].due {
      keeper = @restart(buses, time)
      restart_at = none
    }

    if garbled is some(extra) and extra.time <= buses[next].due {
      keeper.start_trip(Start { bus: -1, stop: extra.started_at, time: extra.time })
      _ = keeper.arrive(Arrival { bus: -1, stop: extra.stop, time: extra.time + extra.error })
      expect keeper.withdraw(-1) is none
      garbled = none
    }

    edit bus = buses[next]
    if bus.stop == 0 {
      keeper.start_trip(Start { bus: bus.id, stop: 0, time: bus.due, is_last: bus.is_last })
    }

    count = if bus.stop == @turning_stop and bus.due < @turns_from { none } else { some(bus.count) }
    arrival = Arrival { bus: bus.id, stop: bus.stop, time: bus.due, count }
    is_lost = @unheard == bus.id and bus.stop == @turning_stop
    answer = if is_lost { none } else { keeper.arrive(arrival) }
    if answer is some(given) {
      :turn_back(turn) = given.order else panic("this line has no holds or spares")
      turns.push(Turned {
        bus: bus.id,
        time: bus.due,
        follower: turn.follower,
        saves: given.saves,
        delays: given.delays,
      })

      bus.stop = @turn.rejoin_at
      bus.due += @turn.seconds
    } else {
      bus.stop += 1
      bus.due += run
    }

    buses.retain(other => other.stop <= final_stop)
  }

  turns
}

// The end of the day

// Bus 3 is close to the day's last bus. Bus 2 is too full to be its follower.
fn last_four_buses(second_leaves_at: Int) -> List<Bus> {
  count = Count { aboard: 30, room: 40 }
  [
    Bus { id: 1, due: 0, count },
    Bus { id: 2, due: second_leaves_at, count: Count { aboard: 70, room: 10 } },
    Bus { id: 3, due: 1700, count },
    Bus { id: 4, due: 1790, count, is_last: true },
  ]
}

test "a bus that should have gone by isn't a turn's second bus, even if its report was lost" {
  day = Day { buses: last_four_buses(each(1610, 1699)), unheard: each(some(2), none) }
  expect day.turns().is_empty()
}

test "a bus that's due at the turning point in that second or later is a turn's second bus" {
  day = Day { buses: last_four_buses(each(1700, 1750)), unheard: 2 }
  expect day.turns() is [Turned { bus: 3, time: 4300, follower: 4, delays: 2700, .. }]
}

// Restarts

// The buses leave a headway apart, except that bus 13 is late, and just ahead of bus 14.
fn one_late_bus() -> List<Bus> {
  List.filled_by(24, i => Bus {
    id: i + 1,
    due: if i + 1 == 13 { 7700 } else { i * headway },
    count: Count { aboard: 30, room: 70 },
  })
}

test "a restart doesn't get a bus turned where that takes as long as driving on" {
  turn = TurnPoint { rejoin_at: 34, seconds: 800 }
  day = Day { buses: one_late_bus(), turn, restart_at: each(some(10_200), none) }
  expect day.turns().is_empty()
}

test "a restart doesn't get a bus turned where that gains too little" {
  day = Day {
    buses: one_late_bus(),
    turning_stop: 28,
    turn: TurnPoint { rejoin_at: 32, seconds: 300 },
    restart_at: each(some(10_100), some(10_200), some(10_300), some(10_400), none),
  }

  expect day.turns().is_empty()
}

test "a turn that really helps is still ordered just after a restart" {
  buses = one_late_bus().filter(bus => bus.id != 12)
  day = Day { buses, restart_at: each(some(10_200), none) }
  expect day.turns() is [Turned { bus: 13, time: 10_300, follower: 14, delays: 3000, .. }]
}

// Returns a day of bunches, with a restart shortly before some bus reaches the turning point. The
// first bus is still on the road then, and each bus reports again before any is turned. So a new
// keeper is told enough to work out all that the old one knew.
fn random_day(seed: u64) -> Day {
  var rng = random.new(seed), buses = List<Bus>(), due = 0
  for id in 0..12 {
    buses.push(Bus { id, due, count: Count { aboard: rng.below(30), room: 70 } })
    due += 1 + rng.below(if id % 2 == 0 { 1800 } else { 150 })
  }

  turning_stop = 2 + rng.below(25)
  skipped = 2 + rng.below(15)
  turn = TurnPoint { rejoin_at: turning_stop + skipped, seconds: rng.below(skipped * run + 1) }
  reached_at = buses[1 + 2 * rng.below(3)].due + turning_stop * run
  restart_at = (reached_at - run - rng.below(300)).clamp(0, (final_stop - 1) * run)
  Day { buses, turning_stop, turn, restart_at, turns_from: restart_at + run }
}

test "a restart changes neither the next turn nor its saving" (seed: u64) {
  day = random_day(seed)
  expect day.turns().first() == Day { ..day, restart_at: none }.turns().first()
}

test "plenty of the random days have a turn soon after the restart, and plenty don't" {
  days = List.filled_by(60, seed => random_day(u64(seed)))
  soon = days.count(day => day.turns().any(turn => turn.time < day.turns_from + headway))
  expect 10 <= soon <= 50
}

// Garbled times

// The garbled arrival comes in place of the restart. It also dates each stop that it passes over.
test "a garbled arrival changes neither the next turn nor its saving" (seed: u64, mishap: u64) {
  var rng = random.new(mishap)
  day = random_day(seed)
  started_at = 1 + rng.below(day.turn.rejoin_at)
  garbled = Garbled {
    time: day.turns_from - rng.below(run),
    started_at,
    stop: started_at + rng.below(10),
    error: 100_000 + rng.below(1_000_000_000),
  }

  usual = Day { ..day, restart_at: none }
  expect Day { ..usual, garbled }.turns().first() == usual.turns().first()
}
