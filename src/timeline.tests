import ./specimens { time_of }

test "a move needs a free motor for all of its time, and may take one as it's freed" {
  flaps = [specimens.flap(90), specimens.flap(30), specimens.flap(10)]
  one = Timeline(flaps, 1, 2).with_start(0, 0) else panic("both motors are free")
  two = one.with_start(1, time_of(20)) else panic("one motor is free")
  expect two.last_sample() == 90
  expect two.with_start(2, time_of(10)) is not none and two.with_start(2, time_of(50)) is not none
  expect two.with_start(2, time_of(11)) is none and two.with_start(2, time_of(49)) is none
}
