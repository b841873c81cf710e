// What the library asks the drivers to do.

import ./units { People, Seconds, StopIndex }

// An order for one driver at one stop, with what it's expected to gain and to cost.
pub data Instruction {
  bus: Int,
  stop: StopIndex,
  order: Order,
  // The waiting at stops that it's expected to save, in seconds, added up over all riders.
  saves: Int,
  // The delay to the passengers already aboard, in seconds, added up over all of them.
  delays: Int,
}

pub type Order =
  // Stay at the stop for this many seconds after boarding has finished.
  | hold(Seconds)
  | turn_back(TurnBack)
  // Drive to the stop, and run the rest of the route from there. The spare's trip has been started,
  // so just report its arrivals.
  | enter_service
  // The turn at this stop is off, so carry on along the route. Radio the follower's driver too.
  | cancel_turn(CancelTurn)

// Put the passengers off at the stop, and go empty to `rejoin_at`. Radio the follower's driver too,
// who has to keep room for them.
pub data TurnBack { rejoin_at: StopIndex, passengers: People, follower: Int }

pub data CancelTurn { follower: Int }
