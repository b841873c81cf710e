test "a departure that's overdue is expected later and later, up to a headway away" {
  departures = Departures { headway: 300, latest: 0 }
  expect [300, 350, 1000].map(now => Int(departures.next(now, Rules {})?.time else 0))
    == [300, 400, 1300]
}

test "after a start with a garbled time, the next departure is expected in a headway" {
  (latest, due) = each((700, 1000), (701, 400))
  expect Departures { headway: 300, latest }.next(100, Rules {})?.time == due
}
