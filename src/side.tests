import random
import ./model { line_length }
import ./model_picture { side_hull }
import ./motion
import ./position { Position, toward }
import ./samples {
  Berth, among_rocks, any_boat, at, bank_and_channel, level, pitted, ridge, rough_weather, steady,
  yacht,
}
import ./seabed { Seabed }
import ./spells { Spell }
import ./track { Track }
import ./viewer { Picture }

type Knots = Int where 1 <= it <= 50
type Depth = Int where 2 <= it <= 40

test "the drawn chain is as long as the real one, and joins the anchor to the bow" (
  knots: Knots,
  depth: Depth,
) {
  wind = (F64(knots), 45.0)
  night = Night(level(F64(depth - 1)), steady(1m, wind, tide: 1.0))
  pose = motion.simulate(night, yacht(), Position { east: 200_000, north: 200_000 }).poses[0]
  links = chain_at(night, yacht(), pose, 0)
  expect links.size == floor_steps + sag_steps + 1
  expect links[0] == xy(0.0, F64(1 - min(depth, 30)))
  expect links.last() == xy(pose.span(), 1.0)
  expect line_length(links).is_near(30.0, 0.02)
}

// How far a point is above the straight line through two others, times their distance apart.
fn above(from: Vector, to: Vector, point: Vector) -> F64 { (to - from).cross(point - from) }

// The length of a string that's pulled tight over the bottom.
fn way_over(floor: [Vector], from: Vector, to: Vector) -> F64 {
  humps = floor.filter(point => from.x < point.x < to.x and above(from, to, point) > 0.0)
  top = humps.max_by(point => above(from, to, point)) else return (to - from).length()
  way_over(floor, from, top) + way_over(floor, top, to)
}

// The points of a line that are right above or below `x`.
fn crossings(line: [Vector], x: F64) -> List<Vector> {
  var found = List<Vector>()
  for i in 1..line.size {
    (from, to) = (line[i - 1], line[i])
    if from.x <= x <= to.x and from.x < to.x {
      found.push(from.mix(to, (x - from.x) / (to.x - from.x)))
    }
  }

  found
}

fn expect_chain_that_she_has(night: Night, boat: Boat, pose: Pose, frame: Int) {
  links = chain_at(night, boat, pose, frame)
  (anchor, bow) = (anchor_at(night, boat, pose, frame), bow_at(night, boat, pose, frame))
  expect links.size == floor_steps + sag_steps + 1
  expect (links[0] - anchor).length() < 0.001 and (links[links.size - 1] - bow).length() < 0.001
  expect line_length(links) <= max(1.02 * boat.chain_m, (bow - anchor).length() + 0.001)

  // If it's under the bottom anywhere, then it is at a corner of one line or the other.
  floor = floor_line(night, boat, pose, edge: bow.x + boat.length_m)
  for corner in links + floor {
    for ground in crossings(floor, corner.x) {
      if crossings(links, corner.x).any(link => link.y < ground.y - 0.001) {
        expect way_over(floor, anchor, bow) > boat.chain_m and above(anchor, bow, ground) > 0.0
      }
    }
  }
}

test "among rocks and holes, the chain is never too long, and goes over the bottom if it can" (
  seed: u64,
) {
  var rng = random.new(seed)
  seabed = pitted(each(5.0, 20.0), -5.0, 40.0, edit rng)
  var weather = rough_weather(edit rng)
  weather[rng.below(3)].wind_knots = 0.0
  weather[rng.below(3)].current_knots = 0.0
  night = Night(seabed, weather)
  for _ in 0..8 {
    boat = any_boat("Tern", edit rng)
    anchor = Position.nearest(seabed.extent() * xy(rng.float(), rng.float()))
    poses = motion.simulate(night, boat, anchor).poses
    for frame in 0..poses.size by 5 { expect_chain_that_she_has(night, boat, poses[frame], frame) }
  }
}

test "down any slope and in any wind, all of the chain is drawn, and it sags all the way" (
  knots: Knots,
  depth: Depth,
) {
  wind = (F64(knots) * each(0.001, 1.0), 270.0)
  seabed = Seabed { spacing_m: 30.0, depths_m: List.filled(2, [2.0, F64(depth)]) }
  night = Night(seabed, steady(1m, wind))
  pose = motion.simulate(night, yacht(), Position { east: 0, north: 0 }).poses[0]
  links = chain_at(night, yacht(), pose, 0)
  expect line_length(links).is_near(30.0, 0.3)
  for i in 2..links.size { expect above(links[i - 2], links[i], links[i - 1]) < 1e-3 }
}

test "afloat over a level bottom, the chain has the sag that she moves by" (seed: u64) {
  var rng = random.new(seed)
  night = Night(level(4.0), rough_weather(edit rng))
  boat = any_boat("Tern", edit rng)
  for frame, pose in motion.simulate(night, boat, Position { east: 0, north: 0 }).poses {
    chain = boat.chain(night.depth_over(pose.anchor, frame)) else panic("her anchor is lifted")
    for link in chain_at(night, boat, pose, frame)[..floor_steps + sag_steps] {
      expect link.y.is_near(
        chain.height_at(pose.pull, min(link.x, chain.span(pose.pull))) - 4.0,
        0.001,
      )
    }
  }
}

// Draws the bottom in a still, and reads back its least depth between her bow and her stern.
fn least_drawn_depth(night: Night, boat: Boat, pose: Pose) -> F64 {
  scale = 1e6
  bow = pose.span() * scale
  stern = bow + boat.length_m * scale
  track = Track { boat, poses: [pose] }
  view = View {
    night,
    actor: Actor { track, color: ink },
    reel: Reel { frames: Spell { first: 0, last: 0 }, length: 1s },
    area: Area { x: 0.0, y: 0.0, width: 1.5 * stern, height: 10.0 * scale },
    origin: Vector.zero(),
    scale,
  }

  svg = view.floor().xml()
  numbers = svg.split_in(ascii_set(`'" `)).filter_map(word => word.to_float())
  pixels = numbers.chunks(2).map(pair => xy(pair[0], pair[1]))
  var least = F64.infinity()
  for i in 1..pixels.size {
    (from, to) = (pixels[i - 1], pixels[i])
    if bow - 0.1 <= to.x <= stern { least = min(least, to.y) }
    if from.x <= stern < to.x {
      least = min(least, mix(from.y, to.y, (stern - from.x) / (to.x - from.x)))
    }
  }

  least / scale
}

test "a narrow rock that she's aground on is drawn under her" {
  night = Night(ridge(20, 8.0, east: 8, top: 1.0), steady(1m))
  pose = Pose {
    anchor: Position { east: 0, north: 0 },
    bow: Position { east: 5000, north: 0 },
    heading: toward(270.0),
    pull: 0.0,
    grip: :holding,
  }

  expect least_drawn_depth(night, yacht(), pose).is_near(1.0, 1e-5)
}

test "the water drawn under her keel is the water that's reported" (seed: u64, span_mm: u16) {
  Berth { night, boat, pose } = among_rocks(seed)
  anchored = Pose { ..pose, anchor: Position { ..pose.bow, east: pose.bow.east + Int(span_mm) } }
  drawn = least_drawn_depth(night, boat, anchored) + night.frames[0].tide - boat.draft_m
  expect drawn.is_near(clearance(night, boat, anchored, 0), 1e-5)
}

test "a boat that lies off a drying bank still has her keel in sight at low water" {
  wind = (15.0, 0.0)
  night =
    Night(bank_and_channel(-1.5, 4.0, rows: 6), [at("22:00", wind, tide: 6.0), at("22:10", wind)])
  track = motion.simulate(night, yacht(), Position { east: 40_000, north: 62_000 })
  low_water = Reel { frames: Spell { first: 300, last: 300 }, length: 1s }
  area = Area { x: 0.0, y: 0.0, width: 568.0, height: 250.0 }
  still = Picture(draw(night, Actor { track, color: ink }, low_water, area).xml())
  hull = side_hull(still.at(none))
  expect hull.transform.place(xy(0.5, 1.0)).y < area.height
}
