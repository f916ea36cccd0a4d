import ./block { vec }

fn cube(center: Vec, size: F64) -> Block { Block.upright(center, [size, size, size]) }

test "the contact is in both parts, however they overlap" {
  large = cube(vec(0, 0, 0), 10)
  other = each(
    large,
    cube(vec(1, 2, 3), 1),
    cube(vec(9.999, 3, 0), 10),
    Block.upright(vec(4, 4, 30), [0.1, 0.1, 100.0]),
  )
  speck = cube(contact_point(large, other), 0)
  expect block.gap(speck, large) <= 0 and block.gap(speck, other) <= 0
}

test "the view moves below a roof that hides the clash, and otherwise stays" {
  parts = [cube(vec(0, 0, 0), 10), cube(vec(9, 0, 0), 10)]
  roof = Block.upright(vec(0, 0, 10), [500.0, 500.0, 1.0])
  clash = Clash { tick: 0, a: 0, b: 1 }
  expect best_view(parts, clash) == View {}
  expect best_view(parts + [roof], clash).elevation < 0
}

test "the view moves when a small part hides the contact, though both parts show around it" {
  rods = [
    Block.upright(vec(0, 0, 0), [400.0, 4.0, 4.0]),
    Block.upright(vec(0, 0, 3), [4.0, 400.0, 4.0]),
  ]
  shield = cube(View {}.toward() * 60, 30)
  clash = Clash { tick: 0, a: 0, b: 1 }
  expect best_view(rods, clash) == View {}
  expect best_view(rods + [shield], clash) != View {}
}
