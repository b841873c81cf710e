test "a bus that turns back is expected after the time that it takes to cross" {
  turn = Turn { stop: 3, point: TurnPoint { rejoin_at: 7, seconds: 40 }, follower: 3 }
  trip = Trip { is_last: false, next_stop: 4, seen_at: 2000, run: 100, aboard: 0, held: 0, turn }
  expect trip.course(2000) == Course { stop: 7, time: 2040 }
}
