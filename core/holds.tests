import ./forecast { Gap }

type Short = Int where 0 <= it <= 400
data Split { ahead: Short, behind: Short, riders_per_hour: Short }
type Splits = List<Split> where it.size <= 6

// Returns all the waiting in these gaps if the bus is delayed, in 7,200ths of a rider-second.
fn waiting(splits: [Split], delay: Int) -> Int {
  splits.sum(
    split => split.riders_per_hour * ((split.ahead + delay).pow(2) + (split.behind - delay).pow(2))
  )
}

fn outlook_of(splits: [Split]) -> Outlook {
  Outlook(splits.map(split => Gap {
    ahead: split.ahead,
    behind: split.behind,
    riders_per_hour: split.riders_per_hour,
  }))
}

test "no other hold within the limits gains more, apart from rounding" (
  splits: Splits,
  aboard: Short,
  in_hand: Short?,
) {
  rules = Rules { max_hold_per_stop: 120, min_hold: 1, aboard_weight_percent: 5 }
  outlook = outlook_of(splits)
  chosen = best_hold(outlook, aboard, 0, in_hand, rules) else 0
  expect outlook.saved_by_delay(chosen) == (waiting(splits, 0) - waiting(splits, chosen)) / 7200
  expect splits.all(split => chosen <= split.behind)
  if in_hand is some(most) { expect chosen <= most }

  // The hold is in whole seconds, and the saving in whole rider-seconds.
  cost_per_second = aboard * 7200 * 5 / 100
  rounding = 2 * splits.sum(split => split.riders_per_hour) + 7200
  for other in 0..=120 {
    if splits.any(split => other > split.behind) { break }
    if in_hand is some(most) and other > most { break }
    expect waiting(splits, chosen) + chosen * cost_per_second
      <= waiting(splits, other) + other * cost_per_second + rounding
  }
}

test "a hold that's shortened to fit a booking still has to be worth its delay" {
  // Each second saves just under one rider-second, and costs a half.
  outlook = Outlook([Gap { ahead: 0, behind: 3600, riders_per_hour: 1 }])
  rules = Rules { min_hold: 1 }
  expect best_hold(outlook, 1, 0, 3, rules) == 3
  expect best_hold(outlook, 1, 0, each(1, 2), rules) is none
}

test "each hold is rounded as a search through the multiples would round it" {
  hold_step = each(1, 2, 7, 12, 30, 45, 60, 91)
  (already_held, in_hand) = each((0, none), (245, none), (0, some(50)))
  rules = Rules { hold_step, min_hold: each(0, 15) }
  multiples = List.filled_by(200 / hold_step + 1, steps => steps * hold_step)

  for behind in 100..=320 {
    splits = List.filled(5, Split { ahead: 100, behind, riders_per_hour: 360 })
    outlook = outlook_of(splits)
    given = rounded_hold(outlook, 10, already_held, in_hand, rules)
    best = best_hold(outlook, 10, already_held, in_hand, rules) else {
      expect given is none
      continue
    }

    nearest = multiples.min_by(seconds => ((seconds - best).abs(), -seconds)) else 0
    allowed = multiples.filter(
      seconds => seconds > 0
        and rules.min_hold <= seconds <= 90
        and already_held + seconds <= 300
        and seconds <= (in_hand else seconds)
        and (waiting(splits, 0) - waiting(splits, seconds)) / 7200 > 10 * seconds / 2
    )

    expect given == allowed.last_where(seconds => nearest >= seconds > best - hold_step)
  }
}

test "a hold is rounded down if the step above isn't worth its delay" {
  // The best hold is 5 seconds. One of 6 saves and costs 3, and one of 3 saves 2 and costs 1.5.
  outlook = Outlook([Gap { ahead: 0, behind: 25, riders_per_hour: 120 }])
  expect rounded_hold(outlook, 1, 0, none, Rules { min_hold: 1, hold_step: 3 }) == 3
}

test "a hold of half a day is rounded like any other" {
  // A whole day would only swap the two gaps, and save nothing.
  (hold_step, seconds) = each((1, 43_200), (50_000, 50_000), (day - 1, day - 1), (day, 0))
  outlook = Outlook([Gap { ahead: 0, behind: day, riders_per_hour: 100_000 }])
  rules = Rules { max_hold_per_stop: day, max_hold_per_trip: day, hold_step }
  expect (rounded_hold(outlook, 0, 0, none, rules) else 0) == seconds
}
