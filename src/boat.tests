import ./samples { at, level, yacht }

fn let_out(scope: F64, depth: F64, tide: F64, carried: F64 = 2000.0) -> F64 {
  night = Night(level(depth), [at("22:00:00", tide: tide), at("22:00:02", tide: tide)])
  boat = Boat { ..yacht(), chain_m: carried, scope: Scope(scope) }
  boat.anchored_at(night, Position { east: 0, north: 0 }).chain_m
}

type Tenths = Int where -99 <= it <= 99

test "a round scope in a round depth gives the length that exact arithmetic does" (tide: Tenths) {
  excess = each(-1, 0, 1)
  for scope in 10..=200 {
    for tenths in 1..=150 {
      depth = 100 * tenths + excess
      expect let_out(F64(scope) / 10.0, F64(depth - 100 * tide) / 1000.0, F64(tide) / 10.0)
        == F64((scope * depth).ceil_div(10_000))
    }
  }
}

test "the depth is taken to the nearest millimeter, and a tie goes up" (tide: Tenths) {
  // These are tenths of a millimeter.
  excess = each(-5, 4, 5)
  for whole in 1..=900 {
    depth = F64(10_000 * whole + excess - 1000 * tide) / 10_000.0
    expect let_out(2.0, depth, F64(tide) / 10.0) == F64(2 * whole + if excess == 5 { 1 } else { 0 })
  }
}

test "she lets out at least a meter, and never more than she carries" {
  expect let_out(20.0, each(-1000.0, -0.001, 0.0, 0.05), 0.0) == 1.0
  expect let_out(4.0, 8.1, 0.0, carried: 32.5) == 32.5
  expect let_out(4.0, 8.0, 0.0, carried: 32.5) == 32.0
  expect let_out(20.0, 1000.0, 20.0) == 2000.0
  expect let_out(20.0, 1000.0, 20.0, carried: 1.0) == 1.0
}
