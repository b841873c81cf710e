// The operator's policy.

import ./units { Seconds }

// The limits and thresholds of one route. Times are in seconds.
pub data Rules {
  // A bus that's this overdue at its next stop is left out of the gaps until it reports again.
  lost_after: Seconds = 600,
}

// Returns rules that suit a busy city line, for the caller to adjust.
export fn Rules.usual() -> Rules { Rules {} }
