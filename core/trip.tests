test "a bus that turns back is expected after the time that it takes to cross" {
  turn = Turn { stop: 3, point: TurnPoint { rejoin_at: 7, seconds: 40 }, follower: 3 }
  trip = Trip { ..Trip(3, 2000, :started).arrived(3, 2000, load: none, run: 100), turn }
  expect trip.course(2000) == Course { stop: 7, time: 2040 }
}
