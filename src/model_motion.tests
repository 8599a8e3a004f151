// Judges each frame of a boat's night by the model's measurements.
import random
import ./boat { Boat }
import ./model
import ./motion { simulate }
import ./night { Night }
import ./position { Position, Vector }
import ./samples { any_boat, rough_weather }
import ./seabed { Seabed }
import ./track { Pose }

// It adds what a slope of 4 in 1 could hide between two soundings, or 2 mm to one side of them.
fn deepest_between(night: Night, from: Position, to: Position, frame: Int) -> F64 {
  (start, end) = (model.point(from), model.point(to))
  var deepest = -F64.infinity()
  for step in 0..=100 {
    deepest = max(deepest, model.water(night, start.mix(end, F64(step) / 100.0), frame))
  }

  deepest + 4.0 * ((end - start).length() / 200.0 + 0.002)
}

// Once it has dragged far enough to ease the pull, it passes no place where her chain reaches it.
// This looks at every centimeter, and allows for its way being 3 mm to one side.
pub fn expect_no_overshoot(night: Night, boat: Boat, before: Pose, pose: Pose, frame: Int) {
  (lay, bow) = (model.point(before.anchor), model.point(pose.bow))
  stop = (bow - model.point(pose.anchor)).length()
  var span = model.span(boat, model.water(night, lay, frame) + 0.001, boat.hold_kg) - 0.003
  while span > stop + 0.003 {
    passed = bow + (lay - bow).normalize_or_zero() * span
    expect [(-1.0, -1.0), (-1.0, 1.0), (1.0, -1.0), (1.0, 1.0)].any(((x, y)) => {
      water = model.water(night, passed + Vector { x, y } * 0.003, frame)
      span.hypot(max(water, 0.0)) > boat.chain_m - 0.003
    })

    span -= 0.01
  }
}

// Only the ebb can leave her more than 10 cm short, in a frame or on her way there. Being kept to a
// millimeter, and within her chain's reach, may add a centimeter on these slopes.
pub fn expect_no_leap(night: Night, boat: Boat, before: Pose, pose: Pose, frame: Int) {
  deepest = min(model.clearance(night, boat, before, frame), -0.1)
  expect model.clearance(night, boat, pose, frame) >= deepest - 0.01
  expect model.swept(night, boat, before, pose, frame, step: 0.02) >= deepest - 0.01
}

// Judges one frame by where the bow and the anchor are, and not by what the solver says of them.
// Places and depths are kept to a millimeter, so each limit allows for that.
fn expect_anchor_rules(night: Night, boat: Boat, before: Pose, pose: Pose, frame: Int) {
  bow = model.point(pose.bow)
  span = (bow - model.point(pose.anchor)).length()
  water = max(model.water(night, model.point(pose.anchor), frame), 0.0)
  expect span == 0.0 or span.hypot(water) <= boat.chain_m + 0.001

  // These are measured from where the anchor lay as the frame began.
  stretch = (bow - model.point(before.anchor)).length()
  depth = model.water(night, model.point(before.anchor), frame)
  kg = pose.pull / 9.81
  match pose.grip {
    :lifted => {
      expect depth >= boat.chain_m - 0.001 and span == 0.0 and kg == 0.0
    }
    :holding => {
      expect depth < boat.chain_m and pose.anchor == before.anchor
      expect 0.0 <= kg <= boat.hold_kg + 1e-9
      expect stretch <= model.span(boat, depth - 0.001, kg) + 0.003
      expect kg == 0.0 or stretch >= model.span(boat, depth + 0.001, kg) - 0.003
    }
    :dragging => {
      expect depth < boat.chain_m and kg.is_near(boat.hold_kg, 1e-9)
      expect stretch >= model.span(boat, depth + 0.001, boat.hold_kg) - 0.003

      // It slides straight toward her, and no farther than the deepest water on its way calls for.
      slid = (model.point(pose.anchor) - model.point(before.anchor)).length()
      eased = model.span(boat, depth - 0.001, boat.hold_kg)
      expect (slid + span).is_near(stretch, 0.005) and span <= eased + 0.003
      deepest = deepest_between(night, before.anchor, pose.anchor, frame)
      expect span >= model.span(boat, deepest + 0.001, boat.hold_kg) - 0.003
      expect_no_overshoot(night, boat, before, pose, frame)
    }
  }

  if model.clearance(night, boat, before, frame) < -0.0991 {
    expect pose.bow == before.bow and (pose.heading - before.heading).length() < 1e-12
  }
}

// The chart is 160 m square.
pub fn expect_rules_for_four_boats(seabed: Seabed, edit rng: random.Rng) {
  night = Night(seabed, rough_weather(edit rng))
  for _ in 0..4 {
    boat = any_boat("Tern", edit rng)
    anchor = Position { east: rng.below(160_000), north: rng.below(160_000) }
    poses = simulate(night, boat, anchor).poses
    expect_no_leap(night, boat, Pose { ..poses[0], bow: anchor }, poses[0], 0)
    for frame in 1..poses.size {
      expect_anchor_rules(night, boat, poses[frame - 1], poses[frame], frame)
      expect_no_leap(night, boat, poses[frame - 1], poses[frame], frame)
    }
  }
}
