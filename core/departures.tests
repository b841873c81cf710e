test "a departure that's overdue is expected later and later, up to a headway away" {
  (now, expected) = each((300, 300), (350, 400), (1000, 1300))
  expect departure_by_headway(latest: 0, headway: 300, now, Rules {}) == expected
}

test "after a start with a garbled time, the next departure is expected in a headway" {
  (latest, expected) = each((700, 1000), (701, 400))
  expect departure_by_headway(latest, headway: 300, now: 100, Rules {}) == expected
}
