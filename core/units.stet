// The ranges of the library's numbers. They're far wider than any real line needs, and are what
// keeps the estimates from overflowing.

pub const hour = 3600
pub const day = 86_400
pub const end_of_time = 1_000_000_000_000
pub const max_demand = 100_000
pub const max_stops = 1_000

// A length of time.
pub type Seconds = Int where 0 <= it <= day

// The length of time that holds are a multiple of.
pub type HoldStep = Int where 1 <= it <= day

// A reading of the daemon's clock, in seconds. Unix time will do.
pub type Time = Int where 0 <= it <= end_of_time

// A stop's position in the route, from 0.
pub type StopIndex = Int where 0 <= it < max_stops

pub type People = Int where 0 <= it <= 1_000

// A bus's count, with another's passengers on top.
pub type Crowd = Int where 0 <= it <= 2_000

pub type RidersPerHour = Int where 0 <= it <= max_demand
pub type Percent = Int where 0 <= it <= 1_000
