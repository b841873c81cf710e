// What the library asks the drivers to do.

import ./units { People, Seconds, StopIndex }

// An order for one driver, with what it's expected to gain and to cost.
pub data Instruction {
  bus: Int,
  order: Order,
  // The waiting at stops that it's expected to save, in seconds, added up over all riders.
  saves: Int,
  // The delay to the passengers already aboard, in seconds, added up over all of them.
  delays: Int,
}

pub type Order = hold(Hold) | turn_back(TurnBack) | enter_service(EnterService)

// Stay at the stop for this long after boarding has finished.
pub data Hold { stop: StopIndex, seconds: Seconds }

// Put the passengers off at this stop, and go empty to `rejoin_at`. Radio the follower's driver
// too, who has to keep room for them.
pub data TurnBack { stop: StopIndex, rejoin_at: StopIndex, passengers: People, follower: Int }

// Drive to this stop, and run the rest of the route from there. The spare's trip has been started,
// so just report its arrivals.
pub data EnterService { stop: StopIndex }
