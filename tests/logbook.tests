// Makes random calls, and checks each instruction against a logbook of what was said on the radio.
// The logbook knows the rules in NOTES.md, and nothing of the keeper's state.

import random
import /core/instructions { Instruction, TurnBack }
import /core/reports { Arrival, Count, Decline, Promise, Spare, Start }
import /core/route { Stop, TurnPoint }
import /core/rules { Rules }
import /core/units { HoldStep }
import /spacing { Keeper }

const final_stop = 11
const run = 60
const headway = 120
const turn_time = 30
const bus_count = 8

// The limits differ from each other and from the usual ones, so that none can stand in for another.
const eager = Rules {
  max_hold_per_stop: 40,
  max_hold_per_trip: 100,
  min_hold: 10,
  aboard_weight_percent: 60,
  assumed_aboard: 30,
  close_behind: 110,
  max_count_age: 80,
  room_margin: 8,
  rest_after_decline: 200,
  lost_after: 50,
  min_layover: 70,
  transfer_penalty: 0,
  min_turn_gain: 0,
  min_spare_saving: 0,
}

data OrderedTurn { bus: Int, stop: Int, time: Int, rejoin_at: Int, follower: Int, passengers: Int }

data Page {
  is_last: Bool = false,
  // Whether it's a spare that has yet to report.
  is_entering: Bool = false,
  // The next stop along the route, and when the bus would reach it with no hold.
  next_stop: Int,
  due_unheld: Int,
  latest: Arrival? = none,
  // When it was last told to hold or to go into service.
  ordered_at: Int = 0,
  // Its latest count, and anyone who was put off for it and has boarded since.
  aboard: Int,
  holds: Map<Int, Int> = Map(),
  // The hold at its latest stop, unless that was declined.
  hold: Int = 0,
  turn: OrderedTurn? = none,
  follows: OrderedTurn? = none,
}

fn Page.due(self) -> Int { @due_unheld + @hold }
fn Page.heading_for(self) -> Int { @turn?.rejoin_at else @next_stop }
fn Page.is_coming_to(self, stop: Int) -> Bool { @turn is none and @next_stop <= stop }

// Returns the page after a restart, which forgets the bus's reports and the orders in force.
fn Page.resumed(self, now: Int) -> Page {
  taken = if @follows is some(turn) and turn.stop < @next_stop { turn.passengers } else { 0 }
  Page {
    is_last: @is_last,
    next_stop: @heading_for(),
    due_unheld: now,
    aboard: eager.assumed_aboard + taken,
    holds: @holds,
    follows: @follows,
  }
}

data Timetable {
  bookings: Map<Int, Int> = Map(),
  used_up: List<(Int, Int)> = [],
  finished_at: Map<Int, Int> = Map(),
  stale_bookings: Int = 0,
  // The holds and spares' runs that were ordered for a booked bus, and the seconds that each left.
  margins: List<(Instruction, Int)> = [],
}

data Logbook {
  hold_step: HoldStep,
  pages: Map<Int, Page> = Map(),
  standby: Map<Int, Spare> = Map(),
  runs: List<Int> = List.filled(final_stop + 1, run),
  is_last_named: Bool = false,
  declines: List<Decline> = [],
  // The latest time at which each driver ignored a turn.
  ignored_at: Map<Int, Int> = Map(),
  given: List<Instruction> = [],
  turns_at_end_of_day: Int = 0,
  // The bus, stop and time of each start that the present keeper has accepted.
  started: Set<(Int, Int, Int)> = Set(),
  // The starts that were passed on after a restart.
  resumed: List<Start> = [],
  // This is none on a day with no bookings.
  timetable: Timetable? = none,
}

// `turn_off` is the turn that the answer has to call off, if any.
fn Logbook.note(edit self, answer: Instruction?, now: Int, turn_off: OrderedTurn? = none) {
  expect (answer?.order is some(:cancel_turn(_))) == (turn_off is not none)
  given = answer else return
  @given.push(given)
  expect given.order is :cancel_turn(_) or @is_rested(given.bus, now)

  match given.order {
    :hold(seconds) => @note_hold(given, seconds, now)
    :turn_back(turn) => @note_turn(given, turn, now)
    :enter_service => {
      spare = @standby[given.bus]
      expect not @pages.has(given.bus) and given.stop == spare.stop and given.saves > 0
      @pages[given.bus] = Page {
        is_entering: true,
        next_stop: spare.stop,
        due_unheld: now + spare.seconds,
        ordered_at: now,
        aboard: eager.assumed_aboard,
      }
    }
    :cancel_turn(canceled) => if turn_off is some(turn) {
      expect given.bus == turn.bus
        and given.stop == turn.stop
        and canceled.follower == turn.follower
      if @turn_awaiting(turn.follower) == turn { @pages[turn.follower].follows = none }
      @pages[turn.bus].turn = none
    }
  }

  if given.order is :hold(_) | :enter_service { @note_margin(given, now) }
}

fn Logbook.note_margin(edit self, given: Instruction, now: Int) {
  ready_at = @ready_at(given.bus, now) else panic("a bus that has just been instructed isn't lost")
  edit timetable = @timetable else return
  booked = timetable.bookings.get(given.bus) else return
  expect ready_at <= booked
  timetable.margins.push((given, booked - ready_at))
}

// Returns when a bus that's on a trip will have had its layover, or none if it's lost.
fn Logbook.ready_at(self, bus: Int, now: Int) -> Int? {
  page = @pages[bus]
  due = if page.turn is some(turn) { turn.time + turn_time } else { page.due() }
  if now - due > eager.lost_after { return none }
  max(due, now) + @runs[page.heading_for()..final_stop].sum() + eager.min_layover
}

fn Logbook.expected_departure(self, bus: Int, now: Int) -> Int? {
  timetable = try @timetable
  booked = try timetable.bookings.get(bus)
  if @pages.has(bus) { return max(booked, try @ready_at(bus, now)) }

  ready_at = timetable.finished_at.get(bus).map(time => time + eager.min_layover) else 0
  overdue = now - max(booked, ready_at)
  if overdue > eager.lost_after { return none }
  if overdue > 0 { now + min(overdue, headway) } else { max(booked, ready_at) }
}

// Books a bus, often for about when it'll be ready. It may cancel, or repeat an old booking.
fn Logbook.book(edit self, edit keeper: Keeper, bus: Int, now: Int, edit rng: random.Rng) {
  ready_at = if @pages.has(bus) { @ready_at(bus, now) else now } else { now + rng.below(900) }
  edit timetable = @timetable else return
  booking = match rng.below(6) {
    0 => {
      if timetable.bookings.swap_remove(bus) is none {
        expect keeper.cancel_booking(bus) fails :unknown_bus
      } else {
        keeper.cancel_booking(bus)
      }

      return
    }
    1 => rng.choice(timetable.used_up) else return
    else => (bus, max(ready_at + rng.below(120) - 20, 0))
  }

  if timetable.used_up.has(booking) {
    timetable.stale_bookings += 1
    expect keeper.book(booking.0, booking.1) fails :stale_report
  } else {
    keeper.book(booking.0, booking.1)
    timetable.bookings[booking.0] = booking.1
  }
}

fn Logbook.check_departures(self, keeper: Keeper, now: Int) {
  timetable = @timetable else return
  for bus in 0..bus_count {
    if timetable.bookings.get(bus) is some(booked) {
      departure = keeper.departure(bus, now)
      expect departure.booked == booked
      expect departure.expected.map(time => Int(time)) == @expected_departure(bus, now)
    } else {
      expect keeper.departure(bus, now) fails :unknown_bus
    }
  }
}

// An extra bus that set out now would have the earliest of those departures behind it.
fn Logbook.check_next_departure(self, keeper: Keeper, now: Int) {
  timetable = @timetable else return
  next =
    timetable.bookings.keys().filter_map(bus => @expected_departure(bus, now)).min() else return
  if next == now or @pages.any((_, page) => page.next_stop == 0) { return }

  var trial = copy keeper
  trial.start_trip(Start { bus: -1, stop: 0, time: now })
  behind = trial.gap(-1, now)?.behind.map(seconds => Int(seconds))
  expect behind == if @is_last_named { none } else { some(next - now) }
}

fn Logbook.note_hold(edit self, given: Instruction, seconds: Int, now: Int) {
  edit page = @pages[given.bus]
  page.hold = seconds
  page.ordered_at = now
  page.holds.get_or_insert(given.stop, 0) += seconds
  expect seconds % @hold_step == 0
  expect eager.min_hold <= page.holds[given.stop] <= eager.max_hold_per_stop
  expect page.holds.values().sum() <= eager.max_hold_per_trip
  expect given.delays == page.aboard * seconds
  expect given.saves * 100 > given.delays * eager.aboard_weight_percent
  if page.follows is some(turn) { expect turn.stop <= given.stop }
}

fn Logbook.note_turn(edit self, given: Instruction, turn: TurnBack, now: Int) {
  page = @pages[given.bus]
  expect not page.is_last and page.follows is none and given.saves > given.delays
  expect page.latest?.count?.aboard == turn.passengers

  wait = @wait_for(turn.follower, given.stop, turn.passengers, now)
    else panic("the follower can't take the passengers")
  expect wait <= eager.close_behind and given.delays == turn.passengers * wait
  expect @pages.keys().filter_map(bus => @wait_for(bus, given.stop, turn.passengers, now)).min()
    == wait

  if @is_last_named {
    @turns_at_end_of_day += 1
    expect @pages.any(
      (bus, other) => bus != turn.follower
        and other.is_coming_to(given.stop)
        and other.due() + @runs[other.next_stop..given.stop].sum() >= now
        and now - other.due() <= eager.lost_after
    )
  }

  ordered = OrderedTurn {
    bus: given.bus,
    stop: given.stop,
    time: now,
    rejoin_at: turn.rejoin_at,
    follower: turn.follower,
    passengers: turn.passengers,
  }

  @pages[turn.follower].follows = ordered
  @pages[given.bus].turn = ordered
}

// Returns how long passengers at a stop would wait for a bus, or none if it mustn't be given them.
fn Logbook.wait_for(self, bus: Int, stop: Int, passengers: Int, now: Int) -> Int? {
  page = @pages[bus]
  report = try page.latest
  if not page.is_coming_to(stop) or page.follows is not none or not @is_rested(bus, now) {
    return none
  }

  if (try report.count).room < passengers + eager.room_margin { return none }
  if not 0 <= now - report.time <= eager.max_count_age { return none }

  drive = @runs[page.next_stop..stop].sum()
  if page.due() + drive < now { return none }
  max(page.due() - now, 0) + drive
}

fn Logbook.rest_end(self, bus: Int) -> Int? {
  var times = @declines.filter(decline => decline.bus == bus).map(decline => decline.time)
  if @ignored_at.get(bus) is some(time) { times.push(time) }
  (try times.max()) + eager.rest_after_decline
}

fn Logbook.is_rested(self, bus: Int, now: Int) -> Bool { (@rest_end(bus) else 0) <= now }

// Returns the turn that's still under way, and whose passengers this bus has yet to reach.
fn Logbook.turn_awaiting(self, follower: Int) -> OrderedTurn? {
  page = try @pages.get(follower)
  turn = try page.follows
  if @pages.get(turn.bus)?.turn == turn and page.is_coming_to(turn.stop) { turn } else { none }
}

// Reports a bus's next stop, but sometimes repeats a report, loses one or ignores a turn.
fn Logbook.move(edit self, edit keeper: Keeper, bus: Int, now: Int, edit rng: random.Rng) {
  page = @pages.get(bus) else return
  latest_stop = page.latest?.stop else -1
  stop = match rng.below(12) {
    0 => latest_stop
    1 => latest_stop + 1
    2 => page.heading_for() + 1
    else => page.heading_for()
  }

  count = Count { aboard: rng.below(50), room: rng.below(90) }
  arrival = Arrival { bus, stop, time: now, count: if rng.below(8) > 0 { count } else { none } }
  answer = keeper.arrive(arrival) catch _ {
    expect stop != page.heading_for()
    return
  }

  if page.latest is some(latest)
      and stop == latest.stop + 1
      and not page.holds.has(latest.stop)
      and page.turn is none {
    took = (now - latest.time).clamp(run / 3, run * 3)
    @runs[latest.stop] += (took - @runs[latest.stop] + 2).floor_div(4)
  }

  ignored_turn = if stop < page.heading_for() { page.turn } else { none }
  if ignored_turn is not none { @ignored_at[bus] = now }

  // Follow the bus stop by stop. It's counted as it pulls in, and only then does anyone board.
  var aboard = page.aboard
  for at in page.next_stop..=stop {
    if at == stop and arrival.count is some(sent) { aboard = sent.aboard }
    if page.follows is some(turn) and turn.stop == at { aboard += turn.passengers }
  }

  @standby.swap_remove(bus)
  @pages[bus] = Page {
    ..page,
    is_entering: false,
    next_stop: stop + 1,
    due_unheld: now + @runs[stop],
    latest: arrival,
    aboard,
    hold: 0,
    turn: ignored_turn,  // This stands until the answer calls it off.
  }

  @note(answer, now, ignored_turn)
  if stop == final_stop {
    @pages.swap_remove(bus)
    if edit @timetable is some(timetable) { timetable.finished_at[bus] = now }
  }
}

// Has a driver decline one of the latest instructions, which may be too late. The radio may have
// delayed that, or may repeat an old decline instead.
fn Logbook.random_decline(self, now: Int, edit rng: random.Rng) -> Decline? {
  given = try rng.choice(@given.last_items(3))
  bus = if given.order is :turn_back(turn) and rng.below(2) == 0 {
    turn.follower
  } else {
    given.bus
  }

  if rng.below(3) == 0 {
    return @declines.first_where(past => past.bus == bus and past.stop == given.stop)
  }

  Decline { bus, stop: given.stop, time: max(now - rng.below(60), 0) }
}

fn Logbook.decline(edit self, edit keeper: Keeper, decline: Decline) {
  (bus, stop) = (decline.bus, decline.stop)
  page = @pages.get(bus) else {
    expect keeper.decline(decline) fails :unknown_bus
    return
  }

  turn = page.turn else @turn_awaiting(bus)
  is_turn = turn?.stop == stop
  is_hold = page.hold > 0 and page.latest?.stop == stop
  is_entry = page.is_entering and page.next_stop == stop and not page.is_last
  ordered_at = if is_turn and turn is some(ordered) { ordered.time } else { page.ordered_at }
  if @declines.has(decline) or decline.time < ordered_at or not (is_turn or is_hold or is_entry) {
    expect keeper.decline(decline) fails :nothing_to_decline
    return
  }

  @declines.push(decline)
  if is_hold { @pages[bus].hold = 0 }
  if is_entry { @pages.swap_remove(bus) }
  @note(keeper.decline(decline), decline.time, if is_turn { turn } else { none })
}

// Returns whether a start is accepted. It's a repeat if the bus has set out in this second already.
fn Logbook.start(edit self, edit keeper: Keeper, start: Start) -> Bool {
  if @started.add((start.bus, start.stop, start.time)) {
    keeper.start_trip(start)
    if start.stop == 0 and edit @timetable is some(timetable) {
      if timetable.bookings.swap_remove(start.bus) is some(booked) {
        timetable.used_up.push((start.bus, booked))
      }
    }

    return true
  }

  expect keeper.start_trip(start) fails :stale_report
  false
}

fn new_keeper(hold_step: HoldStep) -> Keeper {
  var stops = List.filled(final_stop + 1, Stop { run, riders_per_hour: 600 })
  stops[2].turn = TurnPoint { rejoin_at: 8, seconds: turn_time }
  stops[3].turn = TurnPoint { rejoin_at: 7, seconds: turn_time }
  stops[4].turn = TurnPoint { rejoin_at: 6, seconds: turn_time }
  stops[5].turn = TurnPoint { rejoin_at: 9, seconds: turn_time }
  Keeper.new(stops, headway, Rules { ..eager, hold_step })
}

// Returns a new keeper that has been told what README.md says to pass on after a restart. The
// logbook keeps each promise, rest and hold, and goes on judging by them.
fn Logbook.restart(edit self, now: Int) -> Keeper {
  var keeper = new_keeper(@hold_step)
  saved = copy @timetable
  @started = Set()
  @runs = List.filled(final_stop + 1, run)
  if @is_last_named and not @pages.any((_, page) => page.is_last) {
    expect @start(edit keeper, Start { bus: bus_count, stop: final_stop, time: now, is_last: true })
    expect keeper.withdraw(bus_count) is none
  }

  for bus in 0..bus_count {
    off_road = Start { bus, stop: final_stop, time: now, rest_ends_at: @rest_end(bus) }
    if @pages.get(bus) is some(page) {
      start = Start {
        ..off_road,
        stop: page.heading_for(),
        is_last: page.is_last,
        already_held: page.holds.values().sum(),
        promise: page.follows.map(turn => Promise { stop: turn.stop, passengers: turn.passengers }),
      }

      @pages[bus] = page.resumed(now)
      @standby.swap_remove(bus)
      @resumed.push(start)
      expect @start(edit keeper, start)
    } else if saved?.finished_at.get(bus) is some(time) {
      expect @start(edit keeper, Start { ..off_road, time })
      expect keeper.arrive(Arrival { bus, stop: final_stop, time }) is none
    } else if off_road.rest_ends_at is not none {
      expect @start(edit keeper, off_road)
      expect keeper.withdraw(bus) is none
    }
  }

  for _, spare in @standby { keeper.offer_spare(spare) }
  if saved is some(timetable) {
    for bus, booked in timetable.bookings { keeper.book(bus, booked) }

    var finished_at = copy timetable.finished_at
    finished_at.retain((bus, _) => not @pages.has(bus))
    @timetable = Timetable { ..timetable, used_up: [], finished_at }
  }

  keeper
}

fn random_day(
  seed: u64,
  has_restarts: Bool = false,
  has_bookings: Bool = false,
  hold_step: HoldStep = 1,
) -> Logbook {
  var keeper = new_keeper(hold_step), log = Logbook { hold_step }, rng = random.new(seed), now = 0
  if has_bookings { log.timetable = Timetable {} }
  for step in 0..1500 {
    now += rng.below(16)
    if has_restarts and rng.below(60) == 0 { keeper = log.restart(now) }

    if has_bookings and rng.below(3) == 0 {
      log.book(edit keeper, rng.below(bus_count), now, edit rng)
    }

    log.check_departures(keeper, now)
    if step % 20 == 0 { log.check_next_departure(keeper, now) }

    bus = rng.below(bus_count)
    is_running = log.pages.has(bus)
    match rng.below(40) {
      0..=5 if not is_running => {
        is_last = step > 1000 and rng.below(4) == 0
        start = Start { bus, stop: 0, time: now, is_last }
        if not log.start(edit keeper, start) { continue }

        log.pages[bus] = Page {
          is_last,
          next_stop: 0,
          due_unheld: now,
          aboard: eager.assumed_aboard,
        }

        log.standby.swap_remove(bus)
        if is_last { log.is_last_named = true }
      }
      6 | 7 if not is_running => {
        log.standby[bus] = Spare { bus, stop: rng.below(8), seconds: 30 }
        keeper.offer_spare(log.standby[bus])
      }
      8 if (is_running or log.standby.has(bus)) and rng.below(4) == 0 => {
        log.note(keeper.withdraw(bus), now, log.turn_awaiting(bus))
        log.standby.swap_remove(bus)
        log.pages.swap_remove(bus)
        if edit log.timetable is some(timetable) { timetable.bookings.swap_remove(bus) }
      }
      9 if is_running and step > 1000 => {
        keeper.make_last(bus) catch :turning_back { continue }
        log.pages[bus].is_last = true
        log.is_last_named = true
      }
      10..=13 => if log.random_decline(now, edit rng) is some(decline) {
        log.decline(edit keeper, decline)
      }
      14..=17 => log.note(keeper.review(now), now)
      else => log.move(edit keeper, bus, now, edit rng)
    }
  }

  log
}

test "no instruction breaks a rule, whatever the buses do" (seed: u64) { _ = random_day(seed) }

test "the random days have plenty of each instruction" {
  days = [1, 2, 3, 4, 5].map(seed => random_day(u64(seed)))
  given = days.flat_map(day => day.given)
  expect days.sum(day => day.turns_at_end_of_day) >= 3
  expect days.sum(day => day.declines.size) >= 50
  expect given.count(each => each.order is :hold(_)) >= 100
  expect given.count(each => each.order is :turn_back(_)) >= 20
  expect given.count(each => each.order is :enter_service) >= 5
  expect given.count(each => each.order is :cancel_turn(_)) >= 5
}

test "no instruction breaks a rule, however often the daemon restarts" (seed: u64) {
  _ = random_day(seed, has_restarts: true)
}

test "the restarts pass on plenty of promises and rests" {
  days = [1, 2, 3, 4, 5].map(seed => random_day(u64(seed), has_restarts: true))
  resumed = days.flat_map(day => day.resumed)
  expect resumed.count(start => start.promise is some(promise) and promise.stop >= start.stop) >= 5
  expect resumed.count(start => start.promise is some(promise) and promise.stop < start.stop) >= 5
  expect resumed.count(start => (start.rest_ends_at else 0) > start.time) >= 20
}

test "no order makes a booked bus late, and each departure is expected when it should be" (
  seed: u64,
  has_restarts: Bool,
) {
  _ = random_day(seed, has_restarts, has_bookings: true)
}

test "the days with bookings have plenty of repeats, and of orders that only just fit" {
  days = [1, 2, 3, 4, 5].filter_map(seed => random_day(u64(seed), has_bookings: true).timetable)
  margins = days.flat_map(day => day.margins)
  expect days.sum(day => day.stale_bookings) >= 100
  expect margins.count(((given, left)) => given.order is :hold(_) and left == 0) >= 10
  expect margins.count(((given, _)) => given.order is :enter_service) >= 3
}

// A longer step than the limit per stop would leave no holds to check.
type UsableStep = Int where 2 <= it <= 40

test "no rounded hold breaks a rule, and each is a whole number of steps" (
  seed: u64,
  hold_step: UsableStep,
  has_restarts: Bool,
  has_bookings: Bool,
) {
  _ = random_day(seed, has_restarts, has_bookings, hold_step)
}

test "the days with a step have plenty of holds that one more step would take too far" {
  days = [1, 2, 3, 4, 5].map(seed => random_day(u64(seed), has_bookings: true, hold_step: 15))
  margins = days.filter_map(day => day.timetable).flat_map(day => day.margins)
  expect days.flat_map(day => day.given).count(each => each.order is :hold(30)) >= 50
  expect margins.count(((given, left)) => given.order is :hold(_) and left < 8) >= 5
}
