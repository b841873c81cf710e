// Makes random calls, and checks each instruction against a logbook of what was said on the radio.
// The logbook knows the rules in NOTES.md, and nothing of the keeper's state.

import random
import /core/instructions { Instruction, TurnBack }
import /core/reports { Arrival, Count, Decline, Spare, Start }
import /core/route { Stop, TurnPoint }
import /core/rules { Rules }
import /spacing { Keeper }

const final_stop = 11
const run = 60

const eager = Rules {
  max_hold_per_stop: 40,
  max_hold_per_trip: 100,
  rest_after_decline: 200,
  transfer_penalty: 0,
  min_turn_gain: 0,
  min_spare_saving: 0,
}

data Page {
  is_last: Bool = false,
  // The stop that the bus was last told to go to, or would reach next.
  heading_for: Int,
  latest: Arrival? = none,
  holds: Map<Int, Int> = Map(),
  takes_passengers: Bool = false,
}

data Logbook {
  pages: Map<Int, Page> = Map(),
  declined_at: Map<Int, Int> = Map(),
  given: List<Instruction> = [],
}

fn Logbook.note(edit self, answer: Instruction?, now: Int) {
  given = answer else return
  @given.push(given)
  if given.order is not :cancel_turn(_) { @expect_rested(given.bus, now) }

  match given.order {
    :hold(seconds) => {
      edit page = @pages[given.bus]
      page.holds.get_or_insert(given.stop, 0) += seconds
      expect page.holds[given.stop] <= 40 and page.holds.values().sum() <= 100
      expect given.saves * 2 > given.delays
    }
    :turn_back(turn) => @note_turn(given, turn, now)
    :enter_service => {
      expect not @pages.has(given.bus) and given.saves > 0
      @pages[given.bus] = Page { heading_for: given.stop }
    }
    :cancel_turn(turn) => if edit @pages.get(turn.follower) is some(page) {
      page.takes_passengers = false
    }
  }
}

fn Logbook.note_turn(edit self, given: Instruction, turn: TurnBack, now: Int) {
  page = @pages[given.bus]
  expect not page.is_last and not page.takes_passengers and given.saves > given.delays
  expect page.latest?.count?.aboard == turn.passengers

  follower = @pages[turn.follower]
  report = follower.latest else panic("the follower has never reported")
  expect report.count is some(count) and count.room >= turn.passengers
  expect report.stop < given.stop and now - report.time <= 180 and not follower.takes_passengers
  @expect_rested(turn.follower, now)

  @pages[turn.follower].takes_passengers = true
  @pages[given.bus].heading_for = turn.rejoin_at
}

fn Logbook.expect_rested(self, bus: Int, now: Int) {
  expect @declined_at.get(bus).map(time => now - time >= 200) else true
}

// Reports a bus's next stop, but sometimes repeats a report, loses one or ignores a turn.
fn Logbook.move(edit self, edit keeper: Keeper, bus: Int, now: Int, edit rng: random.Rng) {
  page = @pages.get(bus) else return
  latest_stop = page.latest?.stop else -1
  stop = match rng.below(12) {
    0 => latest_stop
    1 => latest_stop + 1
    2 => page.heading_for + 1
    else => page.heading_for
  }

  count = Count { aboard: rng.below(50), room: rng.below(90) }
  arrival = Arrival { bus, stop, time: now, count: if rng.below(8) > 0 { count } else { none } }
  answer = keeper.arrive(arrival) catch _ {
    expect stop != page.heading_for
    return
  }

  @pages[bus] = Page { ..page, latest: arrival, heading_for: stop + 1 }
  @note(answer, now)
  if stop == final_stop { @pages.swap_remove(bus) }
}

// Has a driver decline one of the latest instructions, which may be too late.
fn Logbook.decline(edit self, edit keeper: Keeper, now: Int, edit rng: random.Rng) {
  given = rng.choice(@given.last_items(2)) else return
  bus = if given.order is :turn_back(turn) and rng.below(2) == 0 {
    turn.follower
  } else {
    given.bus
  }

  answer = keeper.decline(Decline { bus, stop: given.stop, time: now }) catch _ { return }

  @declined_at[bus] = now
  if @pages[bus].latest is none { @pages.swap_remove(bus) }
  @note(answer, now)
}

fn random_day(seed: u64) -> Logbook {
  var stops = List.filled(final_stop + 1, Stop { run, riders_per_hour: 600 })
  stops[2].turn = TurnPoint { rejoin_at: 8, seconds: 30 }
  stops[4].turn = TurnPoint { rejoin_at: 6, seconds: 30 }

  var keeper = Keeper.new(stops, 120, eager), log = Logbook {}, rng = random.new(seed), now = 0
  for step in 0..1500 {
    now += rng.below(16)
    bus = rng.below(8)
    is_running = log.pages.has(bus)
    match rng.below(40) {
      0..=5 if not is_running => {
        is_last = step > 1000 and rng.below(4) == 0
        keeper.start_trip(Start { bus, stop: 0, time: now, is_last })
        log.pages[bus] = Page { is_last, heading_for: 0 }
      }
      6 | 7 if not is_running => keeper.offer_spare(Spare { bus, stop: rng.below(8), seconds: 30 })
      8 if is_running and rng.below(4) == 0 => {
        log.note(keeper.withdraw(bus), now)
        log.pages.swap_remove(bus)
      }
      9 if is_running and step > 1000 => {
        keeper.make_last(bus) catch :turning_back { continue }
        log.pages[bus].is_last = true
      }
      10..=13 => log.decline(edit keeper, now, edit rng)
      14..=17 => log.note(keeper.review(now), now)
      else => log.move(edit keeper, bus, now, edit rng)
    }
  }

  log
}

test "no instruction breaks a rule, whatever the buses do" (seed: u64) { _ = random_day(seed) }

test "the random days have plenty of each instruction" {
  given = [1, 2, 3, 4, 5].flat_map(seed => random_day(u64(seed)).given)
  expect given.count(each => each.order is :hold(_)) >= 100
  expect given.count(each => each.order is :turn_back(_)) >= 20
  expect given.count(each => each.order is :enter_service) >= 5
  expect given.count(each => each.order is :cancel_turn(_)) >= 5
}
