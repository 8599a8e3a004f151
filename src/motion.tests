import ./boat { kilograms }
import ./position { toward }
import ./samples { at, bank_and_channel, ledge, level, middle, steady, yacht }

fn Track.end(self) -> Pose { @poses[@poses.size - 1] }

test "in a steady wind she lies still, downwind and facing her anchor" {
  track = simulate(Night(level(6.0), steady(10m, wind: (30.0, 270.0))), yacht(), middle)
  expect track.poses.all(pose => (pose.bow.east - track.end().bow.east).abs() <= 5)
  expect track.end().bow.north == middle.north and 229_000 < track.end().bow.east < 229_394
  expect track.end().heading.x.is_near(-1.0, 1e-9)

  // Half of 1.225 kg/m³, times 10 m², times (15.43 m/s)².
  expect track.end().pull.is_near(1459.0, 2.0)
}

test "with the wind against the tide, two boats lie opposite ways" {
  night = Night(level(6.0), steady(10m, wind: (12.0, 270.0), current: (1.0, 270.0)))
  expect simulate(night, Boat { ..yacht(), follows_wind: 0.9 }, middle).end().bow.east > 224_000
  expect simulate(night, Boat { ..yacht(), follows_wind: 0.1 }, middle).end().bow.east < 176_000
}

test "in a flat calm nothing moves" {
  track = simulate(Night(level(6.0), steady(10m)), yacht(), middle)
  expect track.poses.all(pose => pose.bow == track.end().bow and pose.pull < 0.1)
}

// A push goes as the square of a speed, so its excess is twice the wind's.
test "wind and current that cancel to a billionth neither place her nor turn her" {
  (excess, is_push) = each((0.0, false), (4e-10, false), (-4e-10, false), (6e-10, true))
  night = Night(level(6.0), steady(10m, wind: (12.0 * (1.0 + excess), 90.0), current: (1.0, 90.0)))
  facing = toward(if is_push { 90.0 } else { 0.0 })
  expect simulate(night, yacht(), middle).poses.all(pose => (pose.heading - facing).length() < 1e-6)
}

test "pushed from dead astern on any bearing, she turns clockwise, and otherwise the shorter way" {
  set_time_limit(120s)
  (beyond, is_clockwise) =
    each((-1.1e-6, true), (-0.9e-6, true), (0.0, true), (0.9e-6, true), (1.1e-6, false))
  (wind, current) = each((8.0, 0.0), (0.0, 0.5), (8.0, -0.5))
  var night = Night(level(6.0), [at("20:00:00"), at("20:00:10")])
  for tenths in 0..3600 {
    bearing = F64(tenths) / 10.0
    for frame, edit conditions in night.frames {
      flow = toward(if frame == 0 { bearing } else { bearing + 180.0 + beyond })
      conditions = Conditions { wind: flow * wind, current: flow * current, tide: 0.0 }
    }

    poses = simulate(night, yacht(), middle).poses
    expect poses[1..].all(pose => (pose.heading.cross(poses[0].heading) > 0.0) == is_clockwise)
  }
}

test "a load of 149 kg drags an anchor that holds 147, and not one that holds 151" {
  night = Night(level(6.0), steady(10m, wind: (30.0, 270.0)))
  held = simulate(night, Boat { ..yacht(), hold_kg: 151.0 }, middle)
  expect held.poses.all(pose => pose.anchor == middle and pose.grip is :holding)

  dragged = simulate(night, Boat { ..yacht(), hold_kg: 147.0 }, middle)
  expect dragged.poses.all(pose => pose.grip is :dragging)
  expect kilograms(dragged.end().pull).is_near(147.0, 1e-9)
  expect dragged.end().anchor.east > 210_000 and dragged.end().anchor.north == middle.north
}

test "a rising tide lifts the anchor of a short chain" {
  wind = (5.0, 0.0)
  night = Night(level(6.0), [at("20:00", wind), at("21:00", wind, tide: 2.0)])
  track = simulate(night, Boat { ..yacht(), chain_m: 7.0 }, middle)
  expect track.poses.find_where(pose => pose.grip is :lifted) == 900
  expect track.end().anchor == track.end().bow and track.end().bow.north < 0
}

test "adrift, she gathers way until the water holds her back as hard as the wind pushes" {
  night = Night(level(40.0), steady(10m, wind: (13.0, 270.0)))
  light = simulate(night, Boat { ..yacht(), weight_kg: 1.0 }, middle)
  heavy = simulate(night, yacht(), middle)
  expect heavy.poses[5].bow.east < light.poses[5].bow.east

  // A knot through the water matches the other 12 of wind, and is 1,029 mm in a frame.
  for track in [light, heavy] {
    expect track.poses[300].bow.east - track.poses[299].bow.east == 1029
  }
}

type Knots = Int where 0 <= it <= 60
type Bearing = Int where 0 <= it <= 360
type Weight = Int where 1 <= it <= 100_000
type Hold = Int where 1 <= it <= 2000
type ChainLength = Int where 1 <= it <= 100
type Tide = Int where -8 <= it <= 8

test "on a level bottom the solver needs no tether, and an anchor only moves at its hold" (
  winds: [(Knots, Bearing); 2],
  current: (Knots, Bearing),
  tide: Tide,
  weight: Weight,
  hold: Hold,
  chain: ChainLength,
) {
  night = Night(level(6.0), [
    at("20:00", (F64(winds[0].0), F64(winds[0].1)), (F64(current.0) / 20.0, F64(current.1))),
    at("20:05", (F64(winds[1].0), F64(winds[1].1)), tide: F64(tide)),
  ])
  boat = Boat { ..yacht(), weight_kg: F64(weight), hold_kg: F64(hold), chain_m: F64(chain) }
  var pose = settle(night, boat, middle), velocity = Vector.zero()
  for frame in 1..=150 {
    anchor = pose.anchor
    advance(edit pose, edit velocity, night, frame, boat, boat.resistance())
    depth = (6.0 + F64(tide * frame) / 150.0).clamp(0.0, boat.chain_m)
    expect pose.span().hypot(depth) <= boat.chain_m + 0.002
    expect pose.pull <= boat.hold() and pose.heading.length().is_near(1.0, 1e-9)
    expect pose.anchor == anchor or pose.pull == boat.hold() or depth > boat.chain_m - 0.001
  }
}

// The anchor is on a bank at chart datum, and she lies off it in `depth`. In a breeze that pulls
// 37 kg, the tide falls to `low` and stands there.
fn stranded(anchor_north: Int, depth: F64, low: F64, wind_from: F64) -> (Night, Track) {
  wind = (15.0, wind_from)
  night = Night(bank_and_channel(0.0, depth, rows: 5), [
    at("22:00", wind, tide: 2.0),
    at("22:10", wind, tide: low),
    at("22:11", wind, tide: low),
  ])
  (night, simulate(night, yacht(), Position { east: 40_000, north: anchor_north }))
}

test "a boat that the ebb has stranded doesn't drag, however little water is over her anchor" {
  (depth, low) = each((2.0, -1.0), (1.39, 0.005), (1.37, 0.025))
  for tenths in 500..520 {
    (night, track) = stranded(100 * tenths, depth, low, wind_from: F64(tenths % 4))
    expect clearance(night, yacht(), track.end(), 330) < -0.1
    expect track.poses.all(pose => pose.grip is :holding and kilograms(pose.pull) < 100.0)
  }
}

test "the flood drags the anchor of a stuck boat, and only until it stops rising" {
  // She's put with her stern on a cliff, so the tide never frees her.
  high = 2.5 + F64(each(0..10)) / 100.0
  wind = (15.0, 270.0)
  night = Night(ledge(40, 6.0, edge: 17, beyond: -10.0), [
    at("20:00", wind),
    at("20:10", wind, tide: high),
    at("20:11", wind, tide: high),
  ])
  boat = Boat { ..yacht(), chain_m: 10.0 }
  (anchor, bow) = (Position { east: 0, north: 0 }, Position { east: 7900, north: 0 })
  var pose = Pose { anchor, bow, heading: toward(270.0), pull: 0.0, grip: :holding }
  var velocity = Vector.zero()
  for frame in 1..night.frames.size {
    advance(edit pose, edit velocity, night, frame, boat, boat.resistance())
    expect pose.bow == bow and (frame <= 300 or pose.grip is :holding)
  }

  expect pose.anchor.east > 1000
}
