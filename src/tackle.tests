import random
import ./model_motion { expect_no_overshoot, expect_rules_for_four_boats }
import ./motion { simulate }
import ./samples { any_boat, ledge, pitted, rough_weather, steady, yacht }
import ./seabed { Seabed, Sounding }

test "an anchor that drags off a ledge goes to the boat, and doesn't haul her back" {
  night = Night(ledge(100, 5.0, edge: 10, beyond: 50.0), steady(10m, wind: (30.0, 270.0)))
  poses = simulate(night, Boat { ..yacht(), hold_kg: 50.0 }, Position { east: 0, north: 0 }).poses
  expect poses[0].grip is :dragging and poses[300].grip is :lifted
  for frame in 1..=300 { expect poses[frame].bow.east >= poses[frame - 1].bow.east }
}

fn expect_anchor_rules_in_rough_night(seed: u64) {
  var rng = random.new(seed)
  seabed = pitted(20.0, 0.0, 50.0, edit rng)
  expect_rules_for_four_boats(seabed, edit rng)
}

test "among rocks and holes, an anchor drags just at its hold, and a boat sticks at 10 cm" (
  seed: u64,
) {
  expect_anchor_rules_in_rough_night(seed)
}

test "an anchor slides straight down a slope or across it, in one step or in very many" {
  expect_anchor_rules_in_rough_night(each(60, 1_416_569_029_071_206_111, 5_853_063_372_849_820_936))
}

test "across gullies of any width and depth, an anchor stops where her chain first reaches it" (
  seed: u64,
) {
  var rng = random.new(seed)
  var depths: List<List<Sounding>> = List.filled(41, List.filled(41, 5.0))
  for _ in 0..8 {
    (line, depth) = (rng.below(41), 6.0 * F64(20).pow(rng.float()))
    runs_east = rng.below(2) == 0
    for i in 0..41 {
      if runs_east { depths[line][i] = depth } else { depths[i][line] = depth }
    }
  }

  spacing = each(1, 2, 5)
  night = Night(Seabed { spacing_m: F64(spacing), depths_m: depths }, rough_weather(edit rng))
  for _ in 0..4 {
    boat = Boat { ..any_boat("Tern", edit rng), hold_kg: 20.0 }
    anchor = Position { east: spacing * rng.below(40_000), north: spacing * rng.below(40_000) }
    poses = simulate(night, boat, anchor).poses
    for frame in 1..poses.size {
      if poses[frame].grip is :dragging {
        expect_no_overshoot(night, boat, poses[frame - 1], poses[frame], frame)
      }
    }
  }
}
