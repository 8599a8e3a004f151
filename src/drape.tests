import random
import ./model { line_length }
import ./motion
import ./position { Position }
import ./profile { floor_line }
import ./samples { any_boat, level, pitted, rough_weather, steady, yacht }
import ./seabed { Seabed }

type Knots = Int where 1 <= it <= 50
type Depth = Int where 2 <= it <= 40

test "the drawn chain is as long as the real one, and joins the anchor to the bow" (
  knots: Knots,
  depth: Depth,
) {
  wind = (F64(knots), 45.0)
  night = Night(level(F64(depth - 1)), steady(1m, wind, tide: 1.0))
  pose = motion.simulate(night, yacht(), Position { east: 200_000, north: 200_000 }).poses[0]
  links = chain_at(night, yacht(), pose, 0)
  expect links.size == chain_steps + 1
  expect links[0] == xy(0.0, F64(1 - min(depth, 30)))
  expect links.last() == xy(pose.span(), 1.0)
  expect line_length(links).is_near(30.0, 0.02)
}

// How far a point is above the straight line through two others, times their distance apart.
fn above(from: Vector, to: Vector, point: Vector) -> F64 { (to - from).cross(point - from) }

// The length of a string that's pulled tight over the bottom.
fn way_over(floor: [Vector], from: Vector, to: Vector) -> F64 {
  humps = floor.filter(point => from.x < point.x < to.x and above(from, to, point) > 0.0)
  top = humps.max_by(point => above(from, to, point)) else return (to - from).length()
  way_over(floor, from, top) + way_over(floor, top, to)
}

// The points of a line that are right above or below `x`.
fn crossings(line: [Vector], x: F64) -> List<Vector> {
  var found = List<Vector>()
  for i in 1..line.size {
    (from, to) = (line[i - 1], line[i])
    if from.x <= x <= to.x and from.x < to.x {
      found.push(from.mix(to, (x - from.x) / (to.x - from.x)))
    }
  }

  found
}

fn expect_chain_that_she_has(night: Night, boat: Boat, pose: Pose, frame: Int) {
  links = chain_at(night, boat, pose, frame)
  (anchor, bow) = (anchor_at(night, boat, pose, frame), bow_at(night, boat, pose, frame))
  expect links.size == chain_steps + 1
  expect (links[0] - anchor).length() < 0.001 and (links[links.size - 1] - bow).length() < 0.001
  expect line_length(links) <= max(1.02 * boat.chain_m, (bow - anchor).length() + 0.001)

  // If it's under the bottom anywhere, then it is at a corner of one line or the other.
  floor = floor_line(night, boat, pose, edge: bow.x + boat.length_m)
  for corner in links + floor {
    for ground in crossings(floor, corner.x) {
      if crossings(links, corner.x).any(link => link.y < ground.y - 0.001) {
        expect way_over(floor, anchor, bow) > boat.chain_m and above(anchor, bow, ground) > 0.0
      }
    }
  }
}

test "among rocks and holes, the chain is never too long, and goes over the bottom if it can" (
  seed: u64,
) {
  var rng = random.new(seed)
  seabed = pitted(each(5.0, 20.0), -5.0, 40.0, edit rng)
  var weather = rough_weather(edit rng)
  weather[rng.below(3)].wind_knots = 0.0
  weather[rng.below(3)].current_knots = 0.0
  night = Night(seabed, weather)
  for _ in 0..8 {
    boat = any_boat("Tern", edit rng)
    anchor = Position.nearest(seabed.extent() * xy(rng.float(), rng.float()))
    poses = motion.simulate(night, boat, anchor).poses
    for frame in 0..poses.size by 5 { expect_chain_that_she_has(night, boat, poses[frame], frame) }
  }
}

test "down any slope and in any wind, all of the chain is drawn, and it sags all the way" (
  knots: Knots,
  depth: Depth,
) {
  wind = (F64(knots) * each(0.001, 1.0), 270.0)
  seabed = Seabed { spacing_m: 30.0, depths_m: List.filled(2, [2.0, F64(depth)]) }
  night = Night(seabed, steady(1m, wind))
  pose = motion.simulate(night, yacht(), Position { east: 0, north: 0 }).poses[0]
  links = chain_at(night, yacht(), pose, 0)
  expect line_length(links).is_near(30.0, 0.3)
  for i in 2..links.size { expect above(links[i - 2], links[i], links[i - 1]) < 1e-3 }
}

test "afloat over a level bottom, the chain has the sag that she moves by" (seed: u64) {
  var rng = random.new(seed)
  night = Night(level(4.0), rough_weather(edit rng))
  boat = any_boat("Tern", edit rng)
  for frame, pose in motion.simulate(night, boat, Position { east: 0, north: 0 }).poses {
    chain = boat.chain(night.depth_over(pose.anchor, frame)) else panic("her anchor is lifted")
    for link in chain_at(night, boat, pose, frame)[..chain_steps] {
      expect link.y.is_near(
        chain.height_at(pose.pull, min(link.x, chain.span(pose.pull))) - 4.0,
        0.001,
      )
    }
  }
}
