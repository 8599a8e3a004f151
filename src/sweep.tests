import random
import ./model
import ./position { Position, toward }
import ./samples { Berth, among_rocks, pinnacle }
import ./track { Pose }

fn expect_least_depth(seed: u64) {
  Berth { night, boat, pose } = among_rocks(seed)
  var rng = random.new(seed +% 1)

  // She may only turn, or only drift, and often drifts along a row, a column or her own length.
  angle = [0.0, 3.0, 30.0, 179.0][rng.below(4)] * mix(-1.0, 1.0, rng.float())
  course =
    [toward(360.0 * rng.float()), toward(90.0 * F64(rng.below(4))), -pose.heading][rng.below(3)]
  distance = [0.0, 0.1, 1.0, 3.0][rng.below(4)] * boat.length_m * rng.float()
  end = Pose {
    ..pose,
    bow: Position.nearest(pose.bow.point() + course * distance),
    heading: turned(pose.heading, angle),
  }

  sweep = Sweep {
    from: Centerline { bow: pose.bow.point(), heading: pose.heading, length: boat.length_m },
    to: Centerline { bow: end.bow.point(), heading: end.heading, length: boat.length_m },
  }

  // A rocky chart's slopes are under 15 m in a cell's width.
  (slope, step) = (15.0 / night.seabed.spacing_m, boat.length_m / 2000.0)
  stepped = model.swept(night, boat, pose, end, 0, step) + boat.draft_m - night.frames[0].tide
  least = sweep.least_depth(night.seabed)
  expect stepped - slope * (step / 2.0 + 1e-4) <= least <= stepped + slope * 1e-4
  expect sweep.least_depth_nearby(night.seabed) <= stepped + 1e-9
}

test "the least depth of a sweep is what very many short steps find" (seed: u64) {
  expect_least_depth(seed)
}

test "so it is for these sweeps, which are always tried" { expect_least_depth(u64(each(0..200))) }

test "a rock is found under the arc of her stern, though it's far from where she starts and ends" {
  bow = Vector { x: 20.0, y: 20.0 }
  (length, depth) = each((10.5, 1.0), (9.5, 3.5), (8.5, 6.0))
  sweep = Sweep {
    from: Centerline { bow, heading: toward(-80.0), length },
    to: Centerline { bow, heading: toward(80.0), length },
  }

  seabed = pinnacle(1.0, 40, 6.0, rock: (20, 10), top: 1.0)
  expect sweep.least_depth(seabed).is_near(depth, 0.001)
    and sweep.least_depth_nearby(seabed) <= depth
}
