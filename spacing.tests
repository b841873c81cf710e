import ./core/reports { Count, Promise }
import ./core/route { TurnPoint }

pub fn route_of(keeper: Keeper) -> Route { keeper.route }

// Eleven stops, 100 seconds apart, with a rider every ten seconds at each.
fn plain_stops() -> List<Stop> { List.filled(11, Stop { run: 100, riders_per_hour: 360 }) }

fn stops_without_holds() -> List<Stop> {
  plain_stops().map(stop => Stop { ..stop, can_hold: false })
}

fn plain_keeper(rules: Rules = Rules {}) -> Keeper { Keeper.new(plain_stops(), 300, rules) }

// With no boarding time, gaps stay as they are, so that savings can be worked out by hand.
fn steady(rules: Rules) -> Rules { Rules { ..rules, boarding_ms: 0 } }

// Starts a bus at a stop, and reports its arrival there, which mustn't call for anything.
fn Keeper.place(edit self, bus: Int, stop: Int, time: Int, is_last: Bool = false) {
  @start_trip(Start { bus, stop, time, is_last })
  expect @arrive(Arrival { bus, stop, time }) is none
}

fn Keeper.spacing(self, bus: Int, time: Int) -> (Int?, Int?) {
  gap = @gap(bus, time) else panic("the bus has stops left")
  (gap.ahead.map(seconds => Int(seconds)), gap.behind.map(seconds => Int(seconds)))
}

// Reports an arrival of bus 1, which has to be accepted and mustn't call for anything.
fn Keeper.expect_news(edit self, stop: Int, time: Int) {
  expect @arrive(Arrival { bus: 1, stop, time }) is none
}

// Bus 1 has called at every stop, and reached the final one at 1000.
fn after_a_trip() -> Keeper {
  var keeper = plain_keeper()
  keeper.start_trip(Start { bus: 1, stop: 0, time: 0 })
  for stop in 0..=10 { keeper.expect_news(stop, stop * 100) }
  keeper
}

// Gaps

test "the gaps are to the bus before, and to the next departure" {
  var keeper = plain_keeper(Rules { max_hold_per_stop: 0 })
  keeper.place(1, 0, 0)
  expect keeper.spacing(1, 0) == (none, 300)

  _ = keeper.arrive(Arrival { bus: 1, stop: 1, time: 100 })
  keeper.place(2, 0, 180)
  expect keeper.spacing(1, 180) == (none, 180)
  expect keeper.spacing(2, 180) == (180, 300)

  keeper.set_headway(420)
  expect keeper.spacing(2, 180) == (180, 420)
}

test "of two buses that are level in time, the one that has got further is ahead" {
  var keeper = plain_keeper()
  keeper.start_trip(Start { bus: 1, stop: 2, time: 200 })
  keeper.start_trip(Start { bus: 2, stop: 1, time: 100 })
  expect keeper.spacing(1, 100) == (none, 0) and keeper.spacing(2, 100) == (none, none)

  // At the same stop too, each takes the other to be ahead.
  keeper.start_trip(Start { bus: 3, stop: 1, time: 100 })
  expect keeper.spacing(each(2, 3), 100) == (0, none)
  expect keeper.gap(4, 100) fails :unknown_bus
}

test "no bus is expected after the day's last" {
  var keeper = plain_keeper()
  keeper.place(1, 0, 0, is_last: true)
  expect keeper.spacing(1, 0) == (none, none)
}

test "a departure that's overdue is expected later and later, up to a headway away" {
  departures = Departures { headway: 300, latest: 0 }
  expect [300, 350, 1000].map(now => Int(departures.next(now, Rules {})?.time else 0))
    == [300, 400, 1300]
}

test "after a start with a garbled time, the next departure is expected in a headway" {
  (latest, due) = each((700, 1000), (701, 400))
  expect Departures { headway: 300, latest }.next(100, Rules {})?.time == due
}

test "a silent bus falls back toward the next, and is then left out" {
  var keeper = plain_keeper()
  keeper.place(1, 5, 0)
  keeper.place(2, 1, 0)
  expect keeper.spacing(1, 0) == (none, 400)

  _ = keeper.arrive(Arrival { bus: 2, stop: 3, time: 200 })
  expect keeper.spacing(1, 200) == (none, 300)

  // Bus 2 was due at stop 4 at 300.
  expect keeper.spacing(1, 900) == (none, 200)
  expect keeper.spacing(1, 901) == (none, none)
}

test "stops whose reports were lost still count as served" {
  var keeper = plain_keeper()
  keeper.place(1, 1, 100)
  _ = keeper.arrive(Arrival { bus: 1, stop: 5, time: 500 })
  keeper.place(2, 2, 500)
  expect keeper.spacing(2, 500) == (300, none)
}

test "a time far in the future only misleads until the next bus reports" {
  var keeper = plain_keeper(Rules { max_hold_per_stop: 0 })
  keeper.place(1, 0, 900_000_000)
  _ = keeper.arrive(Arrival { bus: 1, stop: 1, time: 900_000_100 })
  keeper.place(2, 0, 0)
  _ = keeper.arrive(Arrival { bus: 2, stop: 1, time: 100 })
  _ = keeper.arrive(Arrival { bus: 2, stop: 2, time: 200 })
  keeper.place(3, 0, 250)
  expect keeper.spacing(3, 250) == (250, 300)
}

test "running times follow the traffic, but not one breakdown" {
  var keeper = plain_keeper()
  keeper.place(1, 1, 0)
  _ = keeper.arrive(Arrival { bus: 1, stop: 2, time: 180 })
  _ = keeper.arrive(Arrival { bus: 1, stop: 3, time: 9000 })
  expect keeper.route.offsets()[..5] == [0, 100, 220, 370, 470]
}

test "the plan can be changed during the day, within its ranges" {
  var keeper = plain_keeper()
  keeper.place(1, 1, 0)
  keeper.set_demand(2, 50)
  expect keeper.gap(1, 0)?.riders_per_hour == 50
  expect keeper.set_demand(2, -1) fails :bad_demand
  expect keeper.set_demand(11, 50) fails :unknown_stop
  expect keeper.set_headway(-1) fails :bad_duration
}

// Returns what bus 2 is told at stop 8, once bus 1 has reported from stop 9 and been withdrawn.
fn answer_after_arrival_dated(time: Int) -> Instruction? {
  var keeper = plain_keeper()
  keeper.start_trip(Start { bus: 1, stop: 9, time: 1000 })
  keeper.expect_news(9, time)
  expect keeper.withdraw(1) is none
  keeper.place(3, 5, 1200)
  keeper.start_trip(Start { bus: 2, stop: 8, time: 1200 })
  keeper.report(2, 8, 1200, aboard: 10, room: 60)
}

test "a last service that's more than lost_after in the future gets no bus held" {
  expect answer_after_arrival_dated(each(1_000_000, 1000, 1801)) is none
}

test "a last service that's up to lost_after in the future still counts" {
  expect answer_after_arrival_dated(1800)
    == Instruction { bus: 2, stop: 8, order: :hold(90), saves: 1890, delays: 900 }
}

// Late reports

test "a late arrival doesn't get a spare sent into an ordinary gap" {
  var keeper = plain_keeper()
  keeper.start_trip(Start { bus: 1, stop: 4, time: 700 })
  keeper.place(2, 4, 1000)
  keeper.expect_news(4, 700)
  keeper.expect_news(7, 1000)
  keeper.place(3, 1, 1000)
  keeper.offer_spare(Spare { bus: 9, stop: 4, seconds: 150 })
  expect keeper.review(1000) is none
}

test "the later time stands as a stop's last service, unless it's more than lost_after later" {
  (time, ahead) = each((500, 110), (200, 110), (199, 711))
  var keeper = plain_keeper()
  keeper.start_trip(Start { bus: 1, stop: 5, time })
  keeper.place(2, 5, 800)
  keeper.place(3, 4, 810)
  keeper.expect_news(5, time)
  expect keeper.spacing(3, 810).0 == ahead
}

test "a late start doesn't put back the latest departure" {
  var keeper = plain_keeper()
  keeper.start_trip(Start { bus: 2, stop: 0, time: 1300 })
  keeper.start_trip(Start { bus: 1, stop: 0, time: 1000 })
  keeper.expect_news(3, 1300)
  expect keeper.arrive(Arrival { bus: 2, stop: 0, time: 1300 }) is none
  expect keeper.spacing(2, 1300) == (300, 300)
}

test "a start replaces the latest departure if that's more than lost_after later" {
  (time, latest) = each((700, 1300), (699, 699))
  var keeper = plain_keeper()
  keeper.start_trip(Start { bus: 2, stop: 0, time: 1300 })
  keeper.start_trip(Start { bus: 1, stop: 0, time })
  expect keeper.departures.latest == latest
}

fn Keeper.report(
  edit self,
  bus: Int,
  stop: Int,
  time: Int,
  aboard: Int = 0,
  room: Int = 0,
) -> Instruction? {
  @arrive(Arrival { bus, stop, time, count: Count { aboard, room } })
}

fn seconds_held(instruction: Instruction?) -> Int {
  if instruction?.order is some(:hold(seconds)) { seconds } else { 0 }
}

// Turns

fn turning_stops() -> List<Stop> {
  var stops = plain_stops()
  stops[3].turn = TurnPoint { rejoin_at: 7, seconds: 100 }
  stops
}

// At 2000, bus 2 will reach the turning point just behind bus 1. A bus was at stop 7 at 1100, and
// none has been there since.
fn bunched(rules: Rules = Rules {}, is_last: Bool = false) -> Keeper {
  var keeper = Keeper.new(turning_stops(), 300, steady(rules))
  keeper.place(9, 0, 400)
  expect keeper.report(9, 10, 1400) is none
  keeper.start_trip(Start { bus: 1, stop: 3, time: 1990 })
  expect keeper.arrive(Arrival { bus: 1, stop: 3, time: 1990 }) is none
  keeper.start_trip(Start { bus: 2, stop: 3, time: 1990, is_last })
  keeper
}

fn Keeper.follow(edit self, bus: Int, room: Int, stop: Int = 2, time: Int = 1950) {
  @start_trip(Start { bus, stop, time })
  expect @report(bus, stop, time, aboard: 1000, room) is none
}

fn follower_of(instruction: Instruction?) -> Int? {
  if instruction?.order is some(:turn_back(turn)) { turn.follower } else { none }
}

test "the middle bus of a bunch turns back into the gap ahead of it" {
  var keeper = bunched()
  keeper.follow(3, room: 25)

  // It splits 1000 from 290 seconds at three stops, and not 10 from 50 at seven.
  turn = TurnBack { rejoin_at: 7, passengers: 20, follower: 3 }
  expect keeper.report(2, 3, 2000, aboard: 20) == Instruction {
    bus: 2,
    stop: 3,
    order: :turn_back(turn),
    saves: 3 * 29_000 - 7 * 50,
    delays: 20 * 50,
  }

  expect keeper.spacing(2, 2000) == (1000, 290)
}

test "a bus that turns back is expected after the time that it takes to cross" {
  turn = Turn { stop: 3, point: TurnPoint { rejoin_at: 7, seconds: 40 }, follower: 3 }
  trip = Trip { is_last: false, next_stop: 4, seen_at: 2000, run: 100, aboard: 0, held: 0, turn }
  expect trip.course(2000) == Course { stop: 7, time: 2040 }
}

test "the stops that a turned bus skipped don't count as served" {
  var keeper = bunched()
  keeper.follow(3, room: 25)
  expect follower_of(keeper.report(2, 3, 2000, aboard: 20)) == 3
  (stop, time) = each((7, 2100), (8, 2200))
  expect keeper.report(2, stop, time) is none
  expect keeper.route.stops[6].served_at == 1000 and keeper.route.stops[7].served_at == 2100
}

test "a bus is turned even if its report from the stop before was lost" {
  var keeper = Keeper.new(turning_stops(), 300, Rules { max_hold_per_stop: 0 })
  keeper.place(9, 0, 400)
  expect keeper.report(9, 10, 1400) is none
  keeper.place(2, 1, 1800)
  if each(true, false) { expect keeper.report(2, 2, 1900) is none }

  keeper.follow(3, room: 80, stop: 1, time: 1900)
  keeper.place(1, 4, 1990)
  expect follower_of(keeper.report(2, 3, 2000, aboard: 75)) == 3
}

test "no turn without room for everyone, and the margin" {
  var keeper = bunched()
  keeper.follow(3, room: 24)
  expect follower_of(keeper.report(2, 3, 2000, aboard: 20)) is none
}

test "no turn unless both buses sent a count with their latest reports" {
  var keeper = bunched()
  keeper.follow(3, room: 80, stop: 1, time: 1900)
  is_follower_silent = each(true, false)
  if is_follower_silent { _ = keeper.arrive(Arrival { bus: 3, stop: 2, time: 1950 }) }

  count = if is_follower_silent { some(Count { aboard: 20, room: 0 }) } else { none }
  expect follower_of(keeper.arrive(Arrival { bus: 2, stop: 3, time: 2000, count })) is none
}

test "the follower has to be close behind, and its count recent" {
  (stop, time, is_turned) = each(
    (1, 1980, true),
    (1, 1981, false),  // It's 181 seconds away.
    (1, 1820, true),
    (1, 1819, false),  // Its count is 181 seconds old.
    (2, 1900, true),
    (2, 1899, false),  // It's overdue, so it may have gone by.
    (2, 2001, false),  // Its count is from the future.
    (3, 1995, false),  // It got to the stop first.
  )

  var keeper = bunched()
  keeper.follow(3, room: 80, stop, time)
  expect (follower_of(keeper.report(2, 3, 2000, aboard: 20)) == 3) == is_turned
}

test "the first bus with room is the follower, and it's promised only once" {
  var keeper = bunched(Rules { min_turn_gain: 0, transfer_penalty: 0 })
  keeper.follow(3, room: 80, time: 1970)
  keeper.follow(4, room: 80, time: 1960)
  keeper.follow(5, room: 0, time: 1950)
  expect follower_of(keeper.report(2, 3, 2000, aboard: 20)) == 4
  expect follower_of(keeper.report(5, 3, 2010, aboard: 1)) == 3
}

test "a follower isn't held on its way, or turned back itself" {
  var keeper = bunched(Rules { min_turn_gain: 0 })
  keeper.follow(3, room: 80, stop: 1, time: 1900)
  expect follower_of(keeper.report(2, 3, 2000, aboard: 20)) == 3

  keeper.start_trip(Start { bus: 4, stop: 0, time: 2000 })
  expect keeper.report(3, 2, 2000) is none
  expect keeper.report(4, 2, 2090, aboard: 1000, room: 80) is none
  expect follower_of(keeper.report(3, 3, 2100)) is none
}

// Bus 3 was empty at stop 2, and bus 2 has put off 70 passengers for it at stop 3.
fn picking_up(rules: Rules = Rules {}) -> Keeper {
  var keeper = bunched(rules)
  keeper.start_trip(Start { bus: 3, stop: 2, time: 1950 })
  expect seconds_held(keeper.report(3, 2, 1950, room: 80)) == 90
  expect follower_of(keeper.report(2, 3, 2000, aboard: 70)) == 3
  expect keeper.report(1, 5, 2130) is none
  keeper
}

test "a follower's hold delays the passengers that it has taken, until they're in its count" {
  (stop, time, count, aboard) = each(
    (3, 2140, some(Count { aboard: 5, room: 75 }), 75),
    (3, 2140, none, 70),
    (4, 2200, none, 70),
    (4, 2200, some(Count { aboard: 60, room: 20 }), 60),
  )

  var keeper = picking_up()
  instruction = keeper.arrive(Arrival { bus: 3, stop, time, count })
  expect seconds_held(instruction) > 0
  expect instruction?.delays == aboard * seconds_held(instruction)
}

test "a follower isn't held if that would cost its new passengers more than it saves" {
  var keeper = picking_up(Rules { aboard_weight_percent: 400 })
  expect keeper.report(3, 3, 2140, aboard: 0, room: 80) is none
}

test "no turn if the passengers would lose more than the others gain" {
  (aboard, is_turned) = each((361, true), (362, false))
  var keeper = bunched()
  keeper.follow(3, room: 1000)
  expect (follower_of(keeper.report(2, 3, 2000, aboard)) == 3) == is_turned
}

test "the day's last bus isn't turned, even when it has overtaken one with room" {
  var keeper = bunched(is_last: true)
  keeper.start_trip(Start { bus: 4, stop: 0, time: 2000 })
  keeper.follow(3, room: 80)
  expect follower_of(keeper.report(2, 3, 2000)) is none
}

test "at the end of the day, passengers aren't left to depend on one bus" {
  var keeper = bunched()
  keeper.follow(3, room: 80)
  has_third_bus = each(true, false)
  if has_third_bus { keeper.start_trip(Start { bus: 4, stop: 0, time: 2000 }) }
  keeper.make_last(if has_third_bus { 4 } else { 3 })
  expect (follower_of(keeper.report(2, 3, 2000, aboard: 20)) == 3) == has_third_bus
}

test "a bus that's lost, or should have got there by now, isn't the second bus still to come" {
  // Bus 4 has been silent since it set out, and needs 300 seconds to reach the turning point.
  (lost_after, time, is_turned) = each(
    (200, 1800, true),
    (200, 1799, false),
    (600, 1700, true),
    (600, 1699, false),
    (600, 1400, false),
    (600, 1399, false),
  )

  var keeper = bunched(Rules { lost_after })
  keeper.follow(3, room: 80)
  keeper.start_trip(Start { bus: 4, stop: 0, time, is_last: true })
  expect (follower_of(keeper.report(2, 3, 2000, aboard: 20)) == 3) == is_turned
}

test "a bus with a garbled time isn't the second bus still to come" {
  // Bus 4's true reports are stale from then on, so it may be anywhere.
  (time, is_turned) = each((2600, true), (2601, false), (900_100, false))
  var keeper = bunched()
  keeper.follow(3, room: 80)
  keeper.place(4, 0, time, is_last: true)
  expect (follower_of(keeper.report(2, 3, 2000, aboard: 20)) == 3) == is_turned
}

test "another bus's garbled time doesn't get passengers put off" {
  var keeper = Keeper.new(turning_stops(), 300, Rules { max_hold_per_stop: 0 })
  keeper.place(1, 0, 1100)
  expect keeper.report(1, 9, 2000) is none
  keeper.start_trip(Start { bus: 7, stop: 0, time: 1700 })
  expect keeper.report(7, 0, 900_100) is none
  if each(true, false) { expect keeper.withdraw(7) is none }

  keeper.place(2, 2, 1900)
  keeper.follow(3, room: 80)
  expect keeper.report(2, 3, 2000, aboard: 60) is none
}

// Spares

// Bus 1 was at stop 5 at 1000, and bus 2 is expected there at 1800.
fn wide_gap(rules: Rules = Rules {}) -> Keeper {
  var keeper = Keeper.new(plain_stops(), 300, steady(rules))
  keeper.place(1, 5, 1000)
  expect keeper.report(1, 10, 1500) is none
  keeper.start_trip(Start { bus: 2, stop: 0, time: 1300 })
  keeper
}

test "a spare waits until it would reach the middle of the gap, and then fills it" {
  var keeper = wide_gap()
  keeper.offer_spare(Spare { bus: 50, stop: 5, seconds: 100 })
  expect keeper.review(1290) is none

  expect keeper.review(1300)
    == Instruction { bus: 50, stop: 5, order: :enter_service, saves: 5 * 16_000, delays: 0 }
  expect keeper.spacing(50, 1300) == (400, 400)
  expect keeper.report(2, 1, 1400) is none
  expect keeper.report(50, 5, 1400) is none
}

test "one gap gets one spare, the one that saves most" {
  var keeper = wide_gap()
  keeper.offer_spare(Spare { bus: 50, stop: 7, seconds: 300 })
  keeper.offer_spare(Spare { bus: 51, stop: 5, seconds: 100 })
  expect keeper.review(1300)?.bus == 51
  expect keeper.review(1300) is none
}

test "no spare for an ordinary gap, or a small saving" {
  var keeper = wide_gap(each(Rules { spare_gap_percent: 267 }, Rules { min_spare_saving: 80_000 }))
  keeper.offer_spare(Spare { bus: 50, stop: 5, seconds: 100 })
  expect keeper.review(1300) is none
}

test "a spare stands in for a departure that never came, but not after the day's last" {
  is_last = each(false, true)
  var keeper = plain_keeper()
  keeper.place(1, 0, 0, is_last)
  keeper.offer_spare(Spare { bus: 50, stop: 0, seconds: 0 })
  for stop in 1..=4 {
    expect keeper.report(1, stop, stop * 100) is none
    expect keeper.review(stop * 100) is none
  }

  expect (keeper.review(450)?.bus == 50) == not is_last
}

test "a spare that sends no counts is taken to carry assumed_aboard" {
  var keeper = plain_keeper()
  keeper.place(1, 4, 600)
  keeper.expect_news(8, 1000)
  keeper.place(2, 0, 1000)
  keeper.offer_spare(Spare { bus: 9, stop: 4, seconds: 0 })
  expect keeper.review(1000) is some(Instruction { bus: 9, order: :enter_service, .. })

  keeper.expect_news(9, 1200)
  expect keeper.arrive(Arrival { bus: 9, stop: 8, time: 1400 })
    == Instruction { bus: 9, stop: 8, order: :hold(87), saves: 2505, delays: 3480 }
}

test "a bus is never both a spare and on a trip" {
  var keeper = wide_gap()
  expect keeper.offer_spare(Spare { bus: 2, stop: 5, seconds: 100 }) fails :already_running

  keeper.offer_spare(Spare { bus: 50, stop: 5, seconds: 100 })
  if each(true, false) {
    expect keeper.withdraw(50) is none
  } else {
    keeper.start_trip(Start { bus: 50, stop: 0, time: 1300 })
  }

  expect keeper.review(1300) is none
}

// Declines

// Bus 2 has been told to turn back at stop 3, and leave its passengers for bus 3.
fn turning() -> Keeper {
  var keeper = bunched()
  keeper.follow(3, room: 80)
  expect follower_of(keeper.report(2, 3, 2000, aboard: 20)) == 3
  keeper
}

const turn_is_off = Instruction {
  bus: 2,
  stop: 3,
  order: :cancel_turn(CancelTurn { follower: 3 }),
  saves: 0,
  delays: 0,
}

test "either driver can call off a turn" {
  var keeper = turning()
  decline = Decline { bus: each(2, 3), stop: 3, time: 2000 }
  expect keeper.decline(decline) == turn_is_off
  expect keeper.spacing(2, 2000) == (10, 50)
  expect keeper.decline(decline) fails :nothing_to_decline
}

test "when one driver won't turn, the next bus of the bunch is asked" {
  var keeper = turning()
  expect keeper.decline(Decline { bus: 2, stop: 3, time: 2000 }) == turn_is_off
  keeper.follow(4, room: 80, time: 2000)
  expect follower_of(keeper.report(3, 3, 2050, aboard: 20)) == 4
}

test "a follower who declined isn't asked again" {
  var keeper = turning()
  expect keeper.decline(Decline { bus: 3, stop: 3, time: 2000 }) == turn_is_off
  keeper.start_trip(Start { bus: 4, stop: 3, time: 2000 })
  expect follower_of(keeper.report(4, 3, 2010)) is none
}

test "a decline that comes out of order doesn't cut a rest short" {
  var keeper = bunched()
  keeper.start_trip(Start { bus: 3, stop: 2, time: 1950 })
  expect seconds_held(keeper.report(3, 2, 1950, room: 80)) == 90
  expect follower_of(keeper.report(2, 3, 2000, aboard: 20)) == 3

  expect keeper.decline(Decline { bus: 3, stop: 3, time: 2010 }) == turn_is_off
  expect keeper.decline(Decline { bus: 3, stop: 2, time: 1955 }) is none
  expect keeper.rests.covers(3, 2609) and not keeper.rests.covers(3, 2610)
}

test "a driver who carries on without a word has declined the turn" {
  var keeper = turning()
  expect keeper.report(2, 4, 2100) == turn_is_off
  expect keeper.rests.covers(2, 2100) and keeper.trips[3].pickup is none
}

test "the follower can't decline once the other bus has turned" {
  var keeper = turning()
  _ = keeper.report(2, 7, 2040)
  expect keeper.decline(Decline { bus: 3, stop: 3, time: 2045 }) fails :nothing_to_decline
}

test "when a spare declines, the next best is sent, and the first stays on standby" {
  var keeper = wide_gap()
  keeper.offer_spare(Spare { bus: 50, stop: 7, seconds: 300 })
  keeper.offer_spare(Spare { bus: 51, stop: 5, seconds: 100 })
  expect keeper.review(1300)?.bus == 51
  expect keeper.decline(Decline { bus: 51, stop: 5, time: 1300 })?.bus == 50
  expect keeper.spares.keys() == [51]
}

test "the spare that's sent after a decline needs a wide gap too" {
  // Bus 3 is expected at stop 2 at 1400, so the gap there is 599 or 600 seconds.
  (served_at, replacement) = each((801, none), (800, some(51)))
  var keeper = Keeper.new(stops_without_holds(), 300, Rules {})
  keeper.start_trip(Start { bus: 1, stop: 0, time: 0 })
  keeper.expect_news(10, 1000)
  keeper.place(2, 2, served_at)
  expect keeper.withdraw(2) is none
  keeper.start_trip(Start { bus: 3, stop: 0, time: 1200 })

  keeper.offer_spare(Spare { bus: 50, stop: 5, seconds: 100 })
  expect keeper.review(1200)?.bus == 50
  keeper.offer_spare(Spare { bus: 51, stop: 2, seconds: 0 })
  expect keeper.decline(Decline { bus: 50, stop: 5, time: 1200 })?.bus == replacement
}

test "a repeated decline doesn't end the trip of a spare that was sent again" {
  var keeper = wide_gap(Rules { rest_after_decline: 10 })
  keeper.offer_spare(Spare { bus: 50, stop: 5, seconds: 100 })
  expect keeper.review(1300)?.bus == 50
  decline = Decline { bus: 50, stop: 5, time: 1300 }
  expect keeper.decline(decline) is none
  expect keeper.review(1309) is none
  expect keeper.review(1310)?.bus == 50

  expect keeper.decline(decline) fails :nothing_to_decline
  expect keeper.decline(Decline { ..decline, time: 1310 }) is none
}

test "a decline that was refused doesn't end a spare's later trip when it's repeated" {
  var keeper = wide_gap(Rules { rest_after_decline: 10 })
  keeper.offer_spare(Spare { bus: 50, stop: 5, seconds: 100 })
  expect keeper.review(1300)?.bus == 50
  expect keeper.decline(Decline { bus: 50, stop: 5, time: 1300 }) is none

  // The driver said no twice.
  second = Decline { bus: 50, stop: 5, time: 1302 }
  expect keeper.decline(second) fails :unknown_bus
  expect keeper.review(1310)?.bus == 50
  expect keeper.decline(second) fails :nothing_to_decline
  expect keeper.report(50, 5, 1410) succeeds
}

test "a follower's late decline of a turn doesn't take back a hold at that stop" {
  var keeper = picking_up()
  expect seconds_held(keeper.report(3, 3, 2140)) == 90
  expect keeper.decline(Decline { bus: 3, stop: 3, time: 2139 }) fails :nothing_to_decline
  expect keeper.decline(Decline { bus: 3, stop: 3, time: 2140 }) is none
}

test "with no rest, a driver can decline the same instruction twice in one second" {
  var keeper = wide_gap(Rules { rest_after_decline: 0 })
  keeper.offer_spare(Spare { bus: 50, stop: 5, seconds: 100 })
  for _ in 0..2 {
    expect keeper.review(1300)?.bus == 50
    expect keeper.decline(Decline { bus: 50, stop: 5, time: 1300 }) is none
  }
}

// Breakdowns and canceled trips

test "a turn is called off if its follower breaks down" {
  var keeper = turning()
  expect keeper.withdraw(3) == turn_is_off
}

test "a follower that has reached the passengers no longer calls off the turn" {
  var keeper = turning()
  expect keeper.report(3, each(3, 4), 2050, aboard: 1000) is none
  expect keeper.decline(Decline { bus: 3, stop: 3, time: 2060 }) fails :nothing_to_decline
  expect keeper.withdraw(3) is none
  expect keeper.trips[2].turn is not none
}

test "a follower that has reached the passengers keeps them, even if the turn is then declined" {
  var keeper = turning()
  expect keeper.report(3, 3, 2050, aboard: 1000) is none
  expect keeper.decline(Decline { bus: 2, stop: 3, time: 2060 }) == turn_is_off
  expect not may_turn(keeper.trips[3])
}

test "the follower still takes the passengers of a turning bus that breaks down" {
  var keeper = turning()
  expect keeper.withdraw(2) is none
  expect keeper.trips[3].is_awaited()
}

test "a bus that becomes the day's last isn't turned" {
  var keeper = bunched()
  keeper.follow(3, room: 80)
  keeper.start_trip(Start { bus: 4, stop: 0, time: 2000 })
  keeper.make_last(2)
  expect follower_of(keeper.report(2, 3, 2000)) is none
}

test "a bus that's turning back can't become the day's last, but its follower can" {
  var keeper = turning()
  expect keeper.make_last(2) fails :turning_back
  expect keeper.make_last(8) fails :unknown_bus
  keeper.make_last(3)
  expect keeper.spacing(3, 2000).1 is none
}

test "a spare that has become the day's last bus can't decline its run" {
  var keeper = wide_gap()
  keeper.offer_spare(Spare { bus: 50, stop: 5, seconds: 100 })
  expect keeper.review(1300)?.bus == 50
  keeper.make_last(50)
  expect keeper.decline(Decline { bus: 50, stop: 5, time: 1300 }) fails :nothing_to_decline
}

// Restarts

// Starts a bus, and returns the answer to its arrival at the same stop and time.
fn Keeper.resume(edit self, start: Start, aboard: Int, room: Int) -> Instruction? {
  @start_trip(start)
  @report(start.bus, start.stop, start.time, aboard, room)
}

const middle_bus = Start { bus: 3, stop: 4, time: 2100 }
const rear_bus = Start { bus: 4, stop: 3, time: 2050 }

// Bus 3 will reach a turning point between buses 1 and 4.
fn before_bunch(rear: Start, rules: Rules = Rules {}) -> Keeper {
  var stops = stops_without_holds()
  stops[3].turn = TurnPoint { rejoin_at: 7, seconds: 100 }
  stops[4].turn = TurnPoint { rejoin_at: 8, seconds: 100 }

  var keeper = Keeper.new(stops, 300, rules)
  keeper.place(9, 0, 400)
  expect keeper.arrive(Arrival { bus: 9, stop: 10, time: 1400 }) is none
  expect keeper.resume(rear, aboard: 5, room: 70) is none
  keeper.place(1, 4, 2090)
  keeper
}

// Returns what bus 3 is told there.
fn order_in_bunch(middle: Start, rear: Start) -> Instruction? {
  var keeper = before_bunch(rear)
  keeper.resume(middle, aboard: 30, room: 40)
}

test "a bus that starts with a promise is neither turned back nor made a follower" {
  promise = Promise { stop: 3, passengers: 20 }
  expect follower_of(order_in_bunch(middle_bus, rear_bus)) == 4
  expect order_in_bunch(Start { ..middle_bus, promise }, rear_bus) is none
  expect order_in_bunch(middle_bus, Start { ..rear_bus, promise }) is none
}

test "a driver who starts with a rest isn't made a follower until it ends" {
  expect order_in_bunch(middle_bus, Start { ..rear_bus, rest_ends_at: 2101 }) is none
  expect follower_of(order_in_bunch(middle_bus, Start { ..rear_bus, rest_ends_at: 2100 })) == 4
}

test "a last bus that's started and withdrawn still tells the keeper that the day is ending" {
  is_last = each(true, false)
  var keeper = bunched()
  keeper.start_trip(Start { bus: 8, stop: 10, time: 1950, is_last })
  expect keeper.withdraw(8) is none
  keeper.follow(3, room: 80)
  expect (follower_of(keeper.report(2, 3, 2000, aboard: 20)) == 3) == not is_last
}

test "a bus that ignores a turn from before a restart is heard once it's started again" {
  var keeper = Keeper.new(turning_stops(), 300, Rules {})
  keeper.start_trip(Start { bus: 2, stop: 7, time: 2010 })
  promise = Promise { stop: 3, passengers: 20 }
  keeper.start_trip(Start { bus: 3, stop: 3, time: 2010, promise })
  expect keeper.decline(Decline { bus: each(2, 3), stop: 3, time: 2020 }) fails :nothing_to_decline
  expect keeper.report(2, 4, 2100) fails :stale_report

  expect keeper.withdraw(2) is none
  again = Start { bus: 2, stop: 4, time: 2100, rest_ends_at: 2700 }
  expect keeper.resume(again, aboard: 20, room: 60) is none
  expect keeper.trips[3].is_awaited()
}

fn Keeper.services(self, time: Int) -> List<Int> {
  last_services(@route, @trips, -1, time, @rules).map(service => service else -1)
}

test "a last service that isn't known is worked back from the nearest bus that has gone by" {
  var keeper = Keeper.new(stops_without_holds(), 300, Rules {})
  keeper.start_trip(Start { bus: 1, stop: 7, time: 2000 })
  keeper.start_trip(Start { bus: 2, stop: 3, time: 2000 })
  expect keeper.services(2000) == [1700, 1800, 1900, 1600, 1700, 1800, 1900, -1, -1, -1]

  // What a bus has shown by a report outlasts its trip.
  keeper.expect_news(7, 2050)
  expect keeper.withdraw(1) is none
  expect keeper.services(2060) == [1760, 1860, 1960, 1650, 1750, 1850, 1950, 2050, -1, -1]
}

test "a last service that's far in the future is taken from a bus's report, or else worked back" {
  var keeper = Keeper.new(stops_without_holds(), 300, Rules {})
  keeper.place(2, 6, 1000)
  keeper.place(3, 3, 1000)
  keeper.start_trip(Start { bus: 1, stop: 2, time: 1000 })
  keeper.expect_news(4, 1_000_000)
  expect keeper.services(1000) == [700, 800, 900, 1000, 800, 900, 1000, -1, -1, -1]
}

test "no last service is worked back from a layover, a rest or a lost bus" {
  var keeper = plain_keeper()
  keeper.place(1, 10, 1500)
  keeper.start_trip(Start { bus: 2, stop: 10, time: 2000, rest_ends_at: 2500 })
  expect keeper.withdraw(2) is none
  keeper.start_trip(Start { bus: 3, stop: 5, time: each(1399, 2601) })
  expect keeper.services(2000) == List.filled(10, -1)
}

test "no last service is worked back from a spare that's on its way" {
  var keeper = wide_gap()
  before = keeper.services(1300)
  keeper.offer_spare(Spare { bus: 50, stop: 5, seconds: 100 })
  expect keeper.review(1300)?.bus == 50
  expect keeper.services(1300) == before
}

// Bookings

fn Keeper.expect_departure(self, bus: Int, as_of: Int, booked: Int, expected: Int?) {
  departure = @departure(bus, as_of)
  expect departure.booked == booked and departure.expected.map(time => Int(time)) == expected
}

test "a bus has one booking, which can be replaced, canceled and made again" {
  var keeper = plain_keeper()
  keeper.book(1, 500)
  keeper.book(1, 400)
  keeper.expect_departure(1, as_of: 0, booked: 400, expected: 400)
  expect keeper.gap(1, 0) fails :unknown_bus

  if each(true, false) { keeper.cancel_booking(1) } else { expect keeper.withdraw(1) is none }
  expect keeper.departure(1, 0) fails :unknown_bus
  expect keeper.cancel_booking(1) fails :unknown_bus
  expect keeper.withdraw(1) fails :unknown_bus
  expect keeper.book(1, each(400, 500)) succeeds
}

test "a start at stop 0 uses a booking up, and a repeat of that booking is stale" {
  var keeper = after_a_trip()
  keeper.book(1, 1200)
  expect keeper.start_trip(Start { bus: 1, stop: 0, time: 0 }) fails :stale_report
  keeper.expect_departure(1, as_of: 1000, booked: 1200, expected: 1200)

  keeper.start_trip(Start { bus: 1, stop: 0, time: 1010 })
  expect keeper.departure(1, 1010) fails :unknown_bus
  keeper.book(1, 2400)
  expect keeper.book(1, 1200) fails :stale_report
  keeper.expect_departure(1, as_of: 1010, booked: 2400, expected: 2400)

  expect keeper.withdraw(1) is none
  expect keeper.cancel_booking(1) fails :unknown_bus
  keeper.book(1, 2400)
  expect keeper.book(1, -1) fails :bad_time
  expect keeper.departure(1, -1) fails :bad_time

  expect keeper.book(1, 1200) fails :stale_report
  expect keeper.book(2, 1200) succeeds
}

test "a bad time is refused before a missing booking is" {
  var keeper = plain_keeper()
  time = each(-1, 1_000_000_000_001, Int.max_value())
  expect keeper.book(1, time) fails :bad_time
  expect keeper.departure(1, time) fails :bad_time
}

test "a bus is expected to leave after its layover, until it's lost or long overdue" {
  var keeper = plain_keeper()
  keeper.place(1, 0, 0)
  keeper.book(1, 1100)
  keeper.expect_departure(1, as_of: 0, booked: 1100, expected: 1120)
  keeper.expect_departure(1, as_of: 300, booked: 1100, expected: 1320)
  keeper.expect_departure(1, as_of: 700, booked: 1100, expected: 1720)
  keeper.expect_departure(1, as_of: 701, booked: 1100, expected: none)

  keeper.expect_news(10, 1050)
  keeper.expect_departure(1, as_of: 1050, booked: 1100, expected: 1170)
  keeper.expect_departure(1, as_of: 1200, booked: 1100, expected: 1230)
  keeper.expect_departure(1, as_of: 1770, booked: 1100, expected: 2070)
  keeper.expect_departure(1, as_of: 1771, booked: 1100, expected: none)
}

test "a layover outlasts a withdrawal, and a wrong one is put right by another final arrival" {
  var keeper = plain_keeper()
  keeper.place(1, 10, 900_000)
  keeper.book(1, 1100)
  expect keeper.withdraw(1) is none
  keeper.book(1, 1100)
  keeper.expect_departure(1, as_of: 1000, booked: 1100, expected: 900_120)

  keeper.place(1, 10, 1000)
  keeper.expect_departure(1, as_of: 1000, booked: 1100, expected: 1120)
}

test "the longest trip and layover can follow the latest time" {
  (day, latest) = (86_400, 1_000_000_000_000)
  stops = List.filled(1000, Stop { run: day, riders_per_hour: 100_000 })
  var keeper = Keeper.new(stops, day, Rules { min_layover: day })
  keeper.start_trip(Start { bus: 1, stop: 0, time: latest })
  keeper.book(1, latest)
  keeper.expect_departure(1, as_of: latest, booked: latest, expected: latest + 1000 * day)
}

test "a booking doesn't forbid a turn, which counts in the expected departure while it stands" {
  var keeper = before_bunch(rear_bus)
  keeper.book(3, 2500)
  order = keeper.resume(middle_bus, aboard: 30, room: 40)
  expect follower_of(order) == 4 and order == order_in_bunch(middle_bus, rear_bus)
  keeper.expect_departure(3, as_of: 2100, booked: 2500, expected: 2520)

  expect keeper.decline(Decline { bus: 3, stop: 4, time: 2100 })?.order is some(:cancel_turn(_))
  keeper.expect_departure(3, as_of: 2100, booked: 2500, expected: 2820)
}

// Bus 1 has finished its trip, and bus 3 set out at 1200. Spare 50 could be between them.
fn with_spare() -> Keeper {
  var keeper = Keeper.new(stops_without_holds(), 300, Rules {})
  keeper.start_trip(Start { bus: 1, stop: 0, time: 0 })
  keeper.expect_news(10, 1000)
  keeper.start_trip(Start { bus: 3, stop: 0, time: 1200 })
  keeper.offer_spare(Spare { bus: 50, stop: 5, seconds: 100 })
  keeper
}

test "a booked spare is only sent if it would be back in time, and it keeps its booking" {
  var keeper = with_spare()
  keeper.book(50, 1919)
  expect keeper.review(1200) is none
  keeper.book(50, 1920)
  expect keeper.review(1200)?.bus == 50
  keeper.expect_departure(50, as_of: 1200, booked: 1920, expected: 1920)

  expect keeper.decline(Decline { bus: 50, stop: 5, time: 1200 }) is none
  keeper.expect_departure(50, as_of: 1200, booked: 1920, expected: 1920)
}

test "the next best spare goes in place of one that wouldn't be back in time" {
  (booked, sent) = each((1920, 50), (1919, 51))
  var keeper = with_spare()
  keeper.offer_spare(Spare { bus: 51, stop: 7, seconds: 300 })
  keeper.book(50, booked)
  expect keeper.review(1200)?.bus == sent
}

test "the spare that's sent after a decline has to be back in time too" {
  (booked, replacement) = each((1920, some(51)), (1919, none))
  var keeper = with_spare()
  expect keeper.review(1200)?.bus == 50
  keeper.offer_spare(Spare { bus: 51, stop: 7, seconds: 300 })
  keeper.book(51, booked)
  expect keeper.decline(Decline { bus: 50, stop: 5, time: 1200 })?.bus == replacement
}

test "a spare that's sent to stop 0 doesn't use its booking up" {
  var keeper = plain_keeper()
  keeper.place(1, 0, 0)
  keeper.expect_news(4, 400)
  keeper.offer_spare(Spare { bus: 50, stop: 0, seconds: 0 })
  keeper.book(50, 1570)
  expect keeper.review(450)?.bus == 50
  expect keeper.report(50, 0, 450) is none
  keeper.expect_departure(50, as_of: 450, booked: 1570, expected: 1570)
}

test "the gap behind is to the earliest departure that's expected of another bus" {
  var keeper = Keeper.new(stops_without_holds(), 300, Rules {})
  keeper.place(1, 8, 1000)
  keeper.place(2, 0, 1000)
  expect keeper.spacing(2, 1000).1 == 300
  for (bus, booked, behind) in [(2, 1100, 300), (1, 1300, 320), (1, 1500, 500), (7, 1400, 400)] {
    keeper.book(bus, booked)
    expect keeper.spacing(2, 1000).1 == behind
  }

  expect keeper.withdraw(7) is none
  expect keeper.spacing(2, 1000).1 == 500
  keeper.make_last(2)
  expect keeper.spacing(2, 1000).1 is none
  keeper.expect_departure(1, as_of: 1000, booked: 1500, expected: 1500)
}

test "the next departure is guessed again once no booked bus is expected" {
  (booked, behind) = each((900, 100), (899, 300))
  var keeper = plain_keeper(Rules { lost_after: 100 })
  keeper.book(7, booked)
  keeper.start_trip(Start { bus: 2, stop: 0, time: 1000 })
  expect keeper.spacing(2, 1000).1 == behind
}

test "a booking gives a next departure before any bus has started at stop 0" {
  var keeper = plain_keeper()
  keeper.place(1, 2, 1000)
  expect keeper.spacing(1, 1000).1 is none
  keeper.book(7, 1100)
  expect keeper.spacing(1, 1000).1 == 300
}

test "a booked departure counts in a spare's saving, unless it's the spare's own" {
  var keeper = Keeper.new(plain_stops(), 300, steady(Rules {}))
  keeper.place(1, 5, 1000)
  keeper.expect_news(10, 1500)
  keeper.offer_spare(Spare { bus: 50, stop: 5, seconds: 700 })
  keeper.book(50, 2820)
  expect keeper.review(1500) is none

  // At each of five stops, it splits 1200 from 500 seconds.
  keeper.book(7, 2200)
  expect keeper.review(1500)?.saves == 5 * 60_000
}

test "a bus that's only booked is neither a follower nor a turn's second bus" {
  var keeper = bunched()
  keeper.book(4, 2000)
  if each(false, true) {
    keeper.follow(3, room: 80)
    keeper.make_last(3)
  }

  expect follower_of(keeper.report(2, 3, 2000, aboard: 20)) is none
}

test "the step changes nothing about a turn" {
  var keeper = before_bunch(rear_bus, Rules { hold_step: 60 })
  order = keeper.resume(middle_bus, aboard: 30, room: 40)
  expect follower_of(order) == 4 and order?.delays == 1500
  expect order == order_in_bunch(middle_bus, rear_bus)
}

test "the step changes nothing about a spare" {
  var keeper = wide_gap(Rules { hold_step: 86_400 })
  keeper.offer_spare(Spare { bus: 50, stop: 5, seconds: 100 })
  expect keeper.review(1300)
    == Instruction { bus: 50, stop: 5, order: :enter_service, saves: 5 * 16_000, delays: 0 }
}
