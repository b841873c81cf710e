// What the daemon tells the library. These numbers come over the radio, so they're plain integers,
// and a bad one is answered with a Problem. A ranged type would stop the C program.

import ./units { People, Seconds, StopIndex, Time }

// A bus that sets out on a trip.
pub data Start {
  bus: Int,
  // The stop that it's about to reach, which is usually 0.
  stop: Int,
  // When the bus really set out, or was started again. It has to be the same in each repeat.
  time: Int,
  // Whether this is the day's last bus.
  is_last: Bool = false,
  // The seconds that it has been held on this trip, if the daemon was restarted partway through.
  already_held: Int = 0,
  // Leave this out unless it was made a follower on this trip, before such a restart.
  promise: Promise? = none,
  // When its driver's rest ends. This never shortens a rest that the keeper already knows.
  rest_ends_at: Int? = none,
}

// The stop at which a bus is to take, or has taken, another bus's passengers, and how many.
pub data Promise { stop: Int, passengers: Int }

// A bus that has just pulled in at a stop.
pub data Arrival {
  bus: Int,
  stop: Int,
  // When the bus arrived, and not when the report came. It has to be the same in each repeat.
  time: Int,
  // Leave this out if the bus didn't send one.
  count: Count? = none,
}

// The passengers on a bus as it pulls in, and how many more it has room for.
pub data Count { aboard: Int, room: Int }

// A bus and driver that are standing by.
pub data Spare {
  bus: Int,
  // The stop at which it would go into service.
  stop: Int,
  // How long it would take to get there.
  seconds: Int,
}

// A driver's refusal of an instruction. The follower of a turn may decline it too.
pub data Decline {
  // The bus whose driver declined.
  bus: Int,
  // The instruction's stop.
  stop: Int,
  // When the driver declined, and not when the report came. It has to be the same in each repeat.
  time: Int,
}

// Why a call was refused. A refused call changes nothing.
pub type Problem =
  | bad_time
  | bad_count
  | bad_duration
  | bad_demand
  | unknown_stop
  // The bus isn't on a trip, or for a call about its booking, has none.
  | unknown_bus
  // The bus is still on a trip. If its final arrival was lost, withdraw it first.
  | already_running
  // The report repeats one from this trip or an earlier trip, or a newer one has overtaken it. Or
  // the booking repeats one that was used up.
  | stale_report
  // The bus had no instruction for that stop at that time, it's too late to undo it, or the decline
  // is a repeat.
  | nothing_to_decline
  // The bus has been told to turn back, so it can't be the day's last. Its follower is behind it.
  | turning_back

// What makes a start, an arrival or a decline the same as an earlier one, whatever else it says.
pub data ReportKey { bus: Int, stop: Int, time: Int }

// The same for a booking.
pub data BookingKey { bus: Int, time: Int }

// A Count that has been checked, and the stop that the bus was pulling in at.
pub data Load { aboard: People, room: People, counted_at: StopIndex }

pub fn checked_time(time: Int) -> Time fails Problem { Time.of(time) else fail :bad_time }

pub fn checked_duration(seconds: Int) -> Seconds fails Problem {
  Seconds.of(seconds) else fail :bad_duration
}

pub fn checked_people(people: Int) -> People fails Problem {
  People.of(people) else fail :bad_count
}

pub fn checked_load(count: Count?, stop: StopIndex) -> Load? fails Problem {
  given = try count
  Load { aboard: checked_people(given.aboard), room: checked_people(given.room), counted_at: stop }
}
