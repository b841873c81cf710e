// What the library asks the drivers to do.

import ./units { Seconds, StopIndex }

// An order for one driver, with what it's expected to gain and to cost.
pub data Instruction {
  bus: Int,
  order: Order,
  // The waiting at stops that it's expected to save, in seconds, added up over all riders.
  saves: Int,
  // The delay to the passengers already aboard, in seconds, added up over all of them.
  delays: Int,
}

pub type Order = hold(Hold)

// Stay at the stop for this long after boarding has finished.
pub data Hold { stop: StopIndex, seconds: Seconds }
