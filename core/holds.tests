import ./forecast { Gap }

type Short = Int where 0 <= it <= 400
data Split { ahead: Short, behind: Short, riders_per_hour: Short }
type Splits = List<Split> where it.size <= 6

// Returns all the waiting in these gaps if the bus is delayed, in 7,200ths of a rider-second.
fn waiting(splits: [Split], delay: Int) -> Int {
  splits.sum(
    split => split.riders_per_hour * ((split.ahead + delay).pow(2) + (split.behind - delay).pow(2))
  )
}

test "no other hold within the limits gains more, apart from rounding" (
  splits: Splits,
  aboard: Short,
  in_hand: Short?,
) {
  rules = Rules { max_hold_per_stop: 120, min_hold: 1, aboard_weight_percent: 5 }
  outlook = Outlook(splits.map(split => Gap {
    ahead: split.ahead,
    behind: split.behind,
    riders_per_hour: split.riders_per_hour,
  }))

  chosen = best_hold(outlook, aboard, 0, in_hand, rules) else 0
  expect outlook.saved_by_delay(chosen) == (waiting(splits, 0) - waiting(splits, chosen)) / 7200
  expect splits.all(split => chosen <= split.behind)
  if in_hand is some(most) { expect chosen <= most }

  // The hold is in whole seconds, and the saving in whole rider-seconds.
  cost_per_second = aboard * 7200 * 5 / 100
  rounding = 2 * splits.sum(split => split.riders_per_hour) + 7200
  for other in 0..=120 {
    if splits.any(split => other > split.behind) { break }
    if in_hand is some(most) and other > most { break }
    expect waiting(splits, chosen) + chosen * cost_per_second
      <= waiting(splits, other) + other * cost_per_second + rounding
  }
}

test "a hold that's shortened to fit a booking still has to be worth its delay" {
  // Each second saves just under one rider-second, and costs a half.
  outlook = Outlook([Gap { ahead: 0, behind: 3600, riders_per_hour: 1 }])
  rules = Rules { min_hold: 1 }
  expect best_hold(outlook, 1, 0, 3, rules) == 3
  expect best_hold(outlook, 1, 0, each(1, 2), rules) is none
}
