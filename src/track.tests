import ./model { sounded }
import ./position { toward }
import ./samples { Berth, among_rocks, pinnacle, ridge, sounding_error, steady, yacht }

test "a rock between her bow and her middle is found" {
  night = Night(ridge(12, 5.0, east: 3, top: 1.0), steady(10m))
  corner = Position { east: 0, north: 0 }
  pose = Pose { anchor: corner, bow: corner, heading: toward(270.0), pull: 0.0, grip: :holding }
  expect clearance(night, yacht(), pose, 0).is_near(-0.5, 1e-9)
}

test "with exactly her draft over a rock, she floats" {
  draft = F64(each(1..=30)) / 10.0
  night = Night(pinnacle(20.0, 2, 8.0, rock: (1, 1), top: draft), steady(10m))
  heading = toward(each(0.0, 90.0, 180.0, 270.0))
  bow = Position.nearest(Vector { x: 20.0, y: 20.0 } + heading * 2.9)
  pose = Pose { anchor: bow, bow, heading, pull: 0.0, grip: :holding }
  expect 0.0 <= clearance(night, Boat { ..yacht(), draft_m: draft }, pose, 0) < 1e-9
}

test "her clearance is the least along her centerline, for any length, heading and spacing" (
  seed: u64,
) {
  Berth { night, boat, pose } = among_rocks(seed)
  least = sounded(night, boat, pose, 0, steps: 10_000)
  error = sounding_error(night, boat, steps: 10_000)
  expect least - error <= clearance(night, boat, pose, 0) <= least + 1e-9
}
