test "a hinge waits, turns a step at a time, and stops exactly at its open angle" {
  track = Track { stowed: 10, open: -12.5, step: 10, start: 2 }
  angles: List<Degrees> = [10, 10, 10, 0, -10, -12.5, -12.5]
  expect List.filled_by(7, tick => track.angle_at(tick)) == angles
  expect track.end() == 5
  expect not track.is_moving(1) and track.is_moving(2) and track.is_moving(4)
  expect not track.is_moving(5)
}

test "a hinge that isn't started, or has nowhere to go, never moves" (tick: Size) {
  waiting = Track { stowed: 0, open: 90, step: 1 }
  expect waiting.angle_at(tick) == 0 and not waiting.is_moving(tick)
  fixed = Track { ..Track.held(45), start: 0 }
  expect fixed.angle_at(tick) == 45 and not fixed.is_moving(tick)
}
