import ./core/reports { Count, Promise }
import ./core/route { TurnPoint }

pub fn route_of(keeper: Keeper) -> Route { keeper.route }
pub fn trip_of(keeper: Keeper, bus: Int) -> Trip { keeper.trips[bus] }
pub fn spares_of(keeper: Keeper) -> List<Int> { keeper.spares.keys() }
pub fn is_resting(keeper: Keeper, bus: Int, time: Int) -> Bool { keeper.rests.covers(bus, time) }

// Eleven stops, 100 seconds apart, with a rider every ten seconds at each.
fn plain_stops() -> List<Stop> { List.filled(11, Stop { run: 100, riders_per_hour: 360 }) }

fn stops_without_holds() -> List<Stop> {
  plain_stops().map(stop => Stop { ..stop, can_hold: false })
}

fn plain_keeper(rules: Rules = Rules {}) -> Keeper { Keeper.new(plain_stops(), 300, rules) }

// With no boarding time, gaps stay as they are, so that savings can be worked out by hand.
fn steady(rules: Rules) -> Rules { Rules { ..rules, boarding_ms: 0 } }

// Starts a bus at a stop, and reports its arrival there, which mustn't call for anything.
fn Keeper.place(edit self, bus: Int, stop: Int, time: Int, is_last: Bool = false) {
  @start_trip(Start { bus, stop, time, is_last })
  expect @arrive(Arrival { bus, stop, time }) is none
}

fn Keeper.spacing(self, bus: Int, time: Int) -> (Int?, Int?) {
  gap = @gap(bus, time) else panic("the bus has stops left")
  (gap.ahead.map(seconds => Int(seconds)), gap.behind.map(seconds => Int(seconds)))
}

// Reports an arrival of bus 1, which has to be accepted and mustn't call for anything.
fn Keeper.expect_news(edit self, stop: Int, time: Int) {
  expect @arrive(Arrival { bus: 1, stop, time }) is none
}

// Bus 1 has called at every stop, and reached the final one at 1000.
fn after_a_trip() -> Keeper {
  var keeper = plain_keeper()
  keeper.start_trip(Start { bus: 1, stop: 0, time: 0 })
  for stop in 0..=10 { keeper.expect_news(stop, stop * 100) }
  keeper
}

// Gaps

test "the gaps are to the bus before, and to the next departure" {
  var keeper = plain_keeper(Rules { max_hold_per_stop: 0 })
  keeper.place(1, 0, 0)
  expect keeper.spacing(1, 0) == (none, 300)

  _ = keeper.arrive(Arrival { bus: 1, stop: 1, time: 100 })
  keeper.place(2, 0, 180)
  expect keeper.spacing(1, 180) == (none, 180)
  expect keeper.spacing(2, 180) == (180, 300)

  keeper.set_headway(420)
  expect keeper.spacing(2, 180) == (180, 420)
}

test "of two buses that are level in time, the one that has got further is ahead" {
  var keeper = plain_keeper()
  keeper.start_trip(Start { bus: 1, stop: 2, time: 200 })
  keeper.start_trip(Start { bus: 2, stop: 1, time: 100 })
  expect keeper.spacing(1, 100) == (none, 0) and keeper.spacing(2, 100) == (none, none)

  // At the same stop too, each takes the other to be ahead.
  keeper.start_trip(Start { bus: 3, stop: 1, time: 100 })
  expect keeper.spacing(each(2, 3), 100) == (0, none)
  expect keeper.gap(4, 100) fails :unknown_bus
}

test "no bus is expected after the day's last" {
  var keeper = plain_keeper()
  keeper.place(1, 0, 0, is_last: true)
  expect keeper.spacing(1, 0) == (none, none)
}

test "a departure that's overdue is expected later and later, up to a headway away" {
  departures = Departures { headway: 300, latest: 0 }
  expect [300, 350, 1000].map(now => Int(departures.next(now, Rules {})?.time else 0))
    == [300, 400, 1300]
}

test "after a start with a garbled time, the next departure is expected in a headway" {
  (latest, due) = each((700, 1000), (701, 400))
  expect Departures { headway: 300, latest }.next(100, Rules {})?.time == due
}

test "a silent bus falls back toward the next, and is then left out" {
  var keeper = plain_keeper()
  keeper.place(1, 5, 0)
  keeper.place(2, 1, 0)
  expect keeper.spacing(1, 0) == (none, 400)

  _ = keeper.arrive(Arrival { bus: 2, stop: 3, time: 200 })
  expect keeper.spacing(1, 200) == (none, 300)

  // Bus 2 was due at stop 4 at 300.
  expect keeper.spacing(1, 900) == (none, 200)
  expect keeper.spacing(1, 901) == (none, none)
}

test "stops whose reports were lost still count as served" {
  var keeper = plain_keeper()
  keeper.place(1, 1, 100)
  _ = keeper.arrive(Arrival { bus: 1, stop: 5, time: 500 })
  keeper.place(2, 2, 500)
  expect keeper.spacing(2, 500) == (300, none)
}

test "a time far in the future only misleads until the next bus reports" {
  var keeper = plain_keeper(Rules { max_hold_per_stop: 0 })
  keeper.place(1, 0, 900_000_000)
  _ = keeper.arrive(Arrival { bus: 1, stop: 1, time: 900_000_100 })
  keeper.place(2, 0, 0)
  _ = keeper.arrive(Arrival { bus: 2, stop: 1, time: 100 })
  _ = keeper.arrive(Arrival { bus: 2, stop: 2, time: 200 })
  keeper.place(3, 0, 250)
  expect keeper.spacing(3, 250) == (250, 300)
}

test "running times follow the traffic, but not one breakdown" {
  var keeper = plain_keeper()
  keeper.place(1, 1, 0)
  _ = keeper.arrive(Arrival { bus: 1, stop: 2, time: 180 })
  _ = keeper.arrive(Arrival { bus: 1, stop: 3, time: 9000 })
  expect keeper.route.offsets()[..5] == [0, 100, 220, 370, 470]
}

test "the plan can be changed during the day, within its ranges" {
  var keeper = plain_keeper()
  keeper.place(1, 1, 0)
  keeper.set_demand(2, 50)
  expect keeper.gap(1, 0)?.riders_per_hour == 50
  expect keeper.set_demand(2, -1) fails :bad_demand
  expect keeper.set_demand(11, 50) fails :unknown_stop
  expect keeper.set_headway(-1) fails :bad_duration
}

// Returns what bus 2 is told at stop 8, once bus 1 has reported from stop 9 and been withdrawn.
fn answer_after_arrival_dated(time: Int) -> Instruction? {
  var keeper = plain_keeper()
  keeper.start_trip(Start { bus: 1, stop: 9, time: 1000 })
  keeper.expect_news(9, time)
  expect keeper.withdraw(1) is none
  keeper.place(3, 5, 1200)
  keeper.start_trip(Start { bus: 2, stop: 8, time: 1200 })
  keeper.report(2, 8, 1200, aboard: 10, room: 60)
}

test "a last service that's more than lost_after in the future gets no bus held" {
  expect answer_after_arrival_dated(each(1_000_000, 1000, 1801)) is none
}

test "a last service that's up to lost_after in the future still counts" {
  expect answer_after_arrival_dated(1800)
    == Instruction { bus: 2, stop: 8, order: :hold(90), saves: 1890, delays: 900 }
}

// Late reports

test "the later time stands as a stop's last service, unless it's more than lost_after later" {
  (time, ahead) = each((500, 110), (200, 110), (199, 711))
  var keeper = plain_keeper()
  keeper.start_trip(Start { bus: 1, stop: 5, time })
  keeper.place(2, 5, 800)
  keeper.place(3, 4, 810)
  keeper.expect_news(5, time)
  expect keeper.spacing(3, 810).0 == ahead
}

test "a late start doesn't put back the latest departure" {
  var keeper = plain_keeper()
  keeper.start_trip(Start { bus: 2, stop: 0, time: 1300 })
  keeper.start_trip(Start { bus: 1, stop: 0, time: 1000 })
  keeper.expect_news(3, 1300)
  expect keeper.arrive(Arrival { bus: 2, stop: 0, time: 1300 }) is none
  expect keeper.spacing(2, 1300) == (300, 300)
}

test "a start replaces the latest departure if that's more than lost_after later" {
  (time, latest) = each((700, 1300), (699, 699))
  var keeper = plain_keeper()
  keeper.start_trip(Start { bus: 2, stop: 0, time: 1300 })
  keeper.start_trip(Start { bus: 1, stop: 0, time })
  expect keeper.departures.latest == latest
}

fn Keeper.report(
  edit self,
  bus: Int,
  stop: Int,
  time: Int,
  aboard: Int = 0,
  room: Int = 0,
) -> Instruction? {
  @arrive(Arrival { bus, stop, time, count: Count { aboard, room } })
}

fn seconds_held(instruction: Instruction?) -> Int {
  if instruction?.order is some(:hold(seconds)) { seconds } else { 0 }
}

// Bus 1 was at stop 5 at 1000, and bus 2 is expected there at 1800.
fn wide_gap(rules: Rules = Rules {}) -> Keeper {
  var keeper = Keeper.new(plain_stops(), 300, steady(rules))
  keeper.place(1, 5, 1000)
  expect keeper.report(1, 10, 1500) is none
  keeper.start_trip(Start { bus: 2, stop: 0, time: 1300 })
  keeper
}

// Restarts

fn Keeper.services(self, time: Int) -> List<Int> {
  last_services(@route, @trips, -1, time, @rules).map(service => service else -1)
}

test "a last service that isn't known is worked back from the nearest bus that has gone by" {
  var keeper = Keeper.new(stops_without_holds(), 300, Rules {})
  keeper.start_trip(Start { bus: 1, stop: 7, time: 2000 })
  keeper.start_trip(Start { bus: 2, stop: 3, time: 2000 })
  expect keeper.services(2000) == [1700, 1800, 1900, 1600, 1700, 1800, 1900, -1, -1, -1]

  // What a bus has shown by a report outlasts its trip.
  keeper.expect_news(7, 2050)
  expect keeper.withdraw(1) is none
  expect keeper.services(2060) == [1760, 1860, 1960, 1650, 1750, 1850, 1950, 2050, -1, -1]
}

test "a last service that's far in the future is taken from a bus's report, or else worked back" {
  var keeper = Keeper.new(stops_without_holds(), 300, Rules {})
  keeper.place(2, 6, 1000)
  keeper.place(3, 3, 1000)
  keeper.start_trip(Start { bus: 1, stop: 2, time: 1000 })
  keeper.expect_news(4, 1_000_000)
  expect keeper.services(1000) == [700, 800, 900, 1000, 800, 900, 1000, -1, -1, -1]
}

test "no last service is worked back from a layover, a rest or a lost bus" {
  var keeper = plain_keeper()
  keeper.place(1, 10, 1500)
  keeper.start_trip(Start { bus: 2, stop: 10, time: 2000, rest_ends_at: 2500 })
  expect keeper.withdraw(2) is none
  keeper.start_trip(Start { bus: 3, stop: 5, time: each(1399, 2601) })
  expect keeper.services(2000) == List.filled(10, -1)
}

test "no last service is worked back from a spare that's on its way" {
  var keeper = wide_gap()
  before = keeper.services(1300)
  keeper.offer_spare(Spare { bus: 50, stop: 5, seconds: 100 })
  expect keeper.review(1300)?.bus == 50
  expect keeper.services(1300) == before
}

// Bookings

fn Keeper.expect_departure(self, bus: Int, as_of: Int, booked: Int, expected: Int?) {
  departure = @departure(bus, as_of)
  expect departure.booked == booked and departure.expected.map(time => Int(time)) == expected
}

test "a bus has one booking, which can be replaced, canceled and made again" {
  var keeper = plain_keeper()
  keeper.book(1, 500)
  keeper.book(1, 400)
  keeper.expect_departure(1, as_of: 0, booked: 400, expected: 400)
  expect keeper.gap(1, 0) fails :unknown_bus

  if each(true, false) { keeper.cancel_booking(1) } else { expect keeper.withdraw(1) is none }
  expect keeper.departure(1, 0) fails :unknown_bus
  expect keeper.cancel_booking(1) fails :unknown_bus
  expect keeper.withdraw(1) fails :unknown_bus
  expect keeper.book(1, each(400, 500)) succeeds
}

test "a start at stop 0 uses a booking up, and a repeat of that booking is stale" {
  var keeper = after_a_trip()
  keeper.book(1, 1200)
  expect keeper.start_trip(Start { bus: 1, stop: 0, time: 0 }) fails :stale_report
  keeper.expect_departure(1, as_of: 1000, booked: 1200, expected: 1200)

  keeper.start_trip(Start { bus: 1, stop: 0, time: 1010 })
  expect keeper.departure(1, 1010) fails :unknown_bus
  keeper.book(1, 2400)
  expect keeper.book(1, 1200) fails :stale_report
  keeper.expect_departure(1, as_of: 1010, booked: 2400, expected: 2400)

  expect keeper.withdraw(1) is none
  expect keeper.cancel_booking(1) fails :unknown_bus
  keeper.book(1, 2400)
  expect keeper.book(1, -1) fails :bad_time
  expect keeper.departure(1, -1) fails :bad_time

  expect keeper.book(1, 1200) fails :stale_report
  expect keeper.book(2, 1200) succeeds
}

test "a bad time is refused before a missing booking is" {
  var keeper = plain_keeper()
  time = each(-1, 1_000_000_000_001, Int.max_value())
  expect keeper.book(1, time) fails :bad_time
  expect keeper.departure(1, time) fails :bad_time
}

test "a bus is expected to leave after its layover, until it's lost or long overdue" {
  var keeper = plain_keeper()
  keeper.place(1, 0, 0)
  keeper.book(1, 1100)
  keeper.expect_departure(1, as_of: 0, booked: 1100, expected: 1120)
  keeper.expect_departure(1, as_of: 300, booked: 1100, expected: 1320)
  keeper.expect_departure(1, as_of: 700, booked: 1100, expected: 1720)
  keeper.expect_departure(1, as_of: 701, booked: 1100, expected: none)

  keeper.expect_news(10, 1050)
  keeper.expect_departure(1, as_of: 1050, booked: 1100, expected: 1170)
  keeper.expect_departure(1, as_of: 1200, booked: 1100, expected: 1230)
  keeper.expect_departure(1, as_of: 1770, booked: 1100, expected: 2070)
  keeper.expect_departure(1, as_of: 1771, booked: 1100, expected: none)
}

test "a layover outlasts a withdrawal, and a wrong one is put right by another final arrival" {
  var keeper = plain_keeper()
  keeper.place(1, 10, 900_000)
  keeper.book(1, 1100)
  expect keeper.withdraw(1) is none
  keeper.book(1, 1100)
  keeper.expect_departure(1, as_of: 1000, booked: 1100, expected: 900_120)

  keeper.place(1, 10, 1000)
  keeper.expect_departure(1, as_of: 1000, booked: 1100, expected: 1120)
}

test "the longest trip and layover can follow the latest time" {
  (day, latest) = (86_400, 1_000_000_000_000)
  stops = List.filled(1000, Stop { run: day, riders_per_hour: 100_000 })
  var keeper = Keeper.new(stops, day, Rules { min_layover: day })
  keeper.start_trip(Start { bus: 1, stop: 0, time: latest })
  keeper.book(1, latest)
  keeper.expect_departure(1, as_of: latest, booked: latest, expected: latest + 1000 * day)
}

test "the gap behind is to the earliest departure that's expected of another bus" {
  var keeper = Keeper.new(stops_without_holds(), 300, Rules {})
  keeper.place(1, 8, 1000)
  keeper.place(2, 0, 1000)
  expect keeper.spacing(2, 1000).1 == 300
  for (bus, booked, behind) in [(2, 1100, 300), (1, 1300, 320), (1, 1500, 500), (7, 1400, 400)] {
    keeper.book(bus, booked)
    expect keeper.spacing(2, 1000).1 == behind
  }

  expect keeper.withdraw(7) is none
  expect keeper.spacing(2, 1000).1 == 500
  keeper.make_last(2)
  expect keeper.spacing(2, 1000).1 is none
  keeper.expect_departure(1, as_of: 1000, booked: 1500, expected: 1500)
}

test "the next departure is guessed again once no booked bus is expected" {
  (booked, behind) = each((900, 100), (899, 300))
  var keeper = plain_keeper(Rules { lost_after: 100 })
  keeper.book(7, booked)
  keeper.start_trip(Start { bus: 2, stop: 0, time: 1000 })
  expect keeper.spacing(2, 1000).1 == behind
}

test "a booking gives a next departure before any bus has started at stop 0" {
  var keeper = plain_keeper()
  keeper.place(1, 2, 1000)
  expect keeper.spacing(1, 1000).1 is none
  keeper.book(7, 1100)
  expect keeper.spacing(1, 1000).1 == 300
}
