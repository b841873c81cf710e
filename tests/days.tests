// A day whose buses keep to the running times, and a way to garble a time on it. punctual.tests and
// mishaps.tests are built on these.

import /core/instructions { Instruction }
import /core/reports { Arrival, Count, Start }
import /core/route { Stop, TurnPoint }
import /core/rules { Rules }
import /spacing { Keeper }

// A route whose stops are all alike, apart from its one turning point.
pub data Line { final_stop: Int, stop: Stop, headway: Int, turning_stop: Int, turn: TurnPoint }

pub fn Line.new_keeper(self, rules: Rules) -> Keeper {
  var stops = List.filled(@final_stop + 1, @stop)
  stops[@turning_stop].turn = @turn
  Keeper.new(stops, @headway, rules)
}

// A bus, with the stop that it will reach next and when, and the count that it sends at each stop.
pub data Bus { id: Int, stop: Int = 0, due: Int, counts: List<Count>, is_last: Bool = false }

// Returns a bus that sends the same count at every stop.
pub fn Line.bus(self, id: Int, leaves_at: Int, count: Count, is_last: Bool = false) -> Bus {
  Bus { id, due: leaves_at, counts: List.filled(@final_stop + 1, count), is_last }
}

// A bus that pulls in at a stop.
pub data Visit { arrival: Arrival, is_last: Bool }

// The buses are those that have yet to finish.
pub data Day { line: Line, buses: List<Bus> }

// Of two visits in the same second, that of the bus that's listed first comes first.
pub fn Day.next_visit(self) -> Visit? {
  bus = try @buses.min_by(bus => bus.due)
  arrival = Arrival { bus: bus.id, stop: bus.stop, time: bus.due, count: bus.counts[bus.stop] }
  Visit { arrival, is_last: bus.is_last }
}

// Sends the bus of that visit on to the next stop, or across from the turning point.
pub fn Day.move_on(edit self, turns_back: Bool = false) {
  edit bus = @buses.min_by(bus => bus.due) else panic("the day is over")
  bus.stop = if turns_back { @line.turn.rejoin_at } else { bus.stop + 1 }
  bus.due += if turns_back { @line.turn.seconds } else { @line.stop.run }
  @buses.retain(other => other.stop <= @line.final_stop)
}

// Returns the day's visits in order, if no driver obeys an instruction.
pub fn Day.visits(take self) -> List<Visit> {
  var visits = List<Visit>()
  while @next_visit() is some(visit) {
    visits.push(visit)
    @move_on()
  }

  visits
}

// Reports an arrival, and first starts the trip if it's at the first stop.
pub fn Visit.report(self, edit keeper: Keeper) -> Instruction? {
  if @arrival.stop == 0 {
    keeper.start_trip(Start { bus: @arrival.bus, stop: 0, time: @arrival.time, is_last: @is_last })
  }

  keeper.arrive(@arrival)
}

pub fn Visit.without_count(self) -> Visit {
  Visit { ..self, arrival: Arrival { ..@arrival, count: none } }
}

// An extra bus, one of whose reports is dated `error` seconds after it really started. That's its
// first arrival if `arrives_at` gives a stop, and otherwise the start itself.
pub data Garbled { start: Start, arrives_at: Int?, error: Int }

pub fn Garbled.report(self, edit keeper: Keeper) {
  time = @start.time + @error
  if @arrives_at is some(stop) {
    keeper.start_trip(@start)
    _ = keeper.arrive(Arrival { bus: @start.bus, stop, time })
  } else {
    keeper.start_trip(Start { ..@start, time })
  }
}
