import ./specimens

test "a move needs a free motor for all of its time, and may take one as it's freed" {
  flaps = [specimens.flap(90), specimens.flap(30), specimens.flap(10)]
  one = Timeline(flaps, 1, 2).with_start(0, 0) else panic("both motors are free")
  two = one.with_start(1, 20) else panic("one motor is free")
  expect two.end() == 90
  expect two.with_start(2, 10) is not none and two.with_start(2, 50) is not none
  expect two.with_start(2, 11) is none and two.with_start(2, 49) is none
}
