import random
import ./model
import ./model_motion { expect_rules_for_four_boats }
import ./motion { simulate }
import ./night { Reading }
import ./samples {
  any_boat, at, ledge, level, middle, pinnacle, ridge, rough_weather, steady, wind_shift, yacht,
}
import ./seabed { Seabed, Sounding }
import ./spells { Spell }

test "she stops on a lee shore, and comes off when the wind turns and the tide eases her" {
  beach = Seabed { spacing_m: 400.0, depths_m: [[-17.0, -17.0], [23.0, 23.0]] }
  night = Night(beach, [
    at("20:00", wind: (15.0, 90.0)),
    at("20:10", wind: (15.0, 170.0)),
    at("20:30", wind: (15.0, 0.0)),
    at("21:00", wind: (15.0, 0.0), tide: 0.02),
  ])
  track = simulate(night, yacht(), middle)
  expect not track.is_aground(night, 0) and track.is_aground(night, 300)
  expect clearance(night, yacht(), track.poses[300], 300) > -0.11
  expect not track.is_aground(night, 1800)
}

test "driven 10 cm into a beach, she stays there when the wind turns" {
  knots = F64(each(10..=20))
  beach = Seabed { spacing_m: 400.0, depths_m: [[-17.0, -17.0], [23.0, 23.0]] }
  night = Night(beach, [
    at("20:00", wind: (knots, 90.0)),
    at("20:10", wind: (knots, 170.0)),
    at("20:30", wind: (knots, 0.0)),
    at("21:00", wind: (knots, 0.0)),
  ])
  track = simulate(night, yacht(), middle)
  expect track.least_clearance(night).is_near(-0.1, 0.001) and track.is_aground(night, 1800)
}

test "a boat that's blown onto a quay stops at its foot, and the flood doesn't drag her anchor" {
  quay = ledge(60, 6.0, edge: 39, beyond: -3.0, rows: 90)
  wind = (15.0, 270.0)
  night = Night(quay, [
    at("22:00", wind: (15.0, each(0.0, 270.0))),
    at("22:02", wind),
    at("22:30", wind, tide: 3.0),
  ])
  boat = Boat { ..yacht(), chain_m: each(12.0, 20.0, 30.0) }
  track = simulate(night, boat, Position { east: 28_500, north: 60_000 })
  expect -0.105 < track.least_clearance(night) < 0.0
  expect track.poses.all(pose => pose.grip is :holding)
}

test "swinging or dragging through a reef, no boat passes over ground that she'd stick on" (
  seed: u64,
) {
  var rng = random.new(seed)
  var depths: List<List<Sounding>> = List.filled(81, List.filled(81, 0.0))
  for edit row in depths {
    for edit depth in row { depth = 4.5 + 0.5 * rng.float() }
  }

  for _ in 0..150 {
    depths[rng.below(81)][rng.below(81)] = 2.0 * rng.float() - 1.0
  }

  expect_rules_for_four_boats(Seabed { spacing_m: 2.0, depths_m: depths }, edit rng)
}

// Follows a boat through a rough night in open water, puts a rock in her way, and follows her again
// until she meets it. Returns true if it caught her between two frames that would both be afloat.
fn expect_rock_stops_her_just_at_10_cm(seed: u64) -> Bool {
  var rng = random.new(seed)
  (weather, boat) = (rough_weather(edit rng), any_boat("Tern", edit rng))
  anchor = Position { east: 50_000, north: 50_000 }
  open = Night(level(6.0), weather)
  free = simulate(open, boat, anchor).poses

  back = boat.length_m * rng.float()
  meeting = List
      .filled_by(8, _ => 1 + rng.below(150))
      .max_by(frame => (free[frame].aft(back) - free[frame - 1].aft(back)).length())
    else panic("no frames")
  rock = free[meeting].aft(back).mix(free[meeting - 1].aft(back), 0.5).map(n => n.round())
  top = boat.draft_m - open.frames[meeting].tide - 0.6 * rng.float()
  cell = (rock.x.to_int_clamped(0, 100), rock.y.to_int_clamped(0, 100))
  night = Night(pinnacle(1.0, 100, 6.0, cell, top.clamp(-2.0, 4.0)), weather)
  poses = simulate(night, boat, anchor).poses
  for frame in 1..poses.size {
    (before, wanted) = (free[frame - 1], free[frame])
    is_anchor_near = [before, wanted].any(pose => {
      night.depth_over(pose.anchor, frame) != open.depth_over(pose.anchor, frame)
    })

    if is_anchor_near or poses[frame - 1] != before or clearance(night, boat, before, frame) < 0.0 {
      break
    }

    // Steps of 5 mm can miss 3 cm of this rock's height. If it's struck between frames, she has to
    // be stuck fast at once, or she could slip off again.
    least = model.swept(night, boat, before, wanted, frame, step: 0.005)
    if least > -0.07 { expect poses[frame] == wanted }
    if least < -0.102 {
      under_keel = clearance(night, boat, poses[frame], frame)
      is_between_frames = clearance(night, boat, wanted, frame) >= 0.0
      expect -0.11 <= under_keel <= if is_between_frames { -0.099 } else { -0.075 }
      return is_between_frames
    }
  }

  false
}

test "a rock in her way stops her just when she'd be more than 10 cm short" (seed: u64) {
  _ = expect_rock_stops_her_just_at_10_cm(seed)
}

test "some of those rocks catch her between frames" {
  expect List
      .filled_by(40, seed => u64(seed))
      .count(seed => expect_rock_stops_her_just_at_10_cm(seed))
    >= 5
}

test "between frames, she sticks on the tip of a needle, but not if she's just 10 cm short" {
  (top, does_stick) = each((1.39, true), (1.399, true), (1.4, false), (1.45, false))
  night = Night(pinnacle(2.0, 40, 6.0, rock: (8, 10), top), wind_shift())
  boat = Boat { ..yacht(), chain_m: 24.0 }
  track = simulate(night, boat, Position { east: 40_000, north: 40_000 })
  expect track.groundings(night) == if does_stick { [Spell { first: 91, last: 600 }] } else { [] }
}

test "striking a rock doesn't drag the anchor of a chain that's dead straight" {
  boat = Boat { ..yacht(), chain_m: 24.0, chain_kg_per_m: 0.01, hold_kg: 100_000.0 }
  veer: List<Reading> = [at("22:00", wind: (24.0, 30.0)), at("22:10", wind: (24.0, 70.0))]
  night = Night(pinnacle(2.0, 40, 6.0, rock: (8, 10), top: 1.399), veer)
  track = simulate(night, boat, Position { east: 40_000 + 7 * each(0..100), north: 40_000 })
  expect track.is_aground(night, 300) and track.poses.all(pose => pose.grip is :holding)
}

test "adrift at any speed, she's aground in the frame when she meets a wall, however steep" {
  (knots, depth) = (each(2.0, 20.0), each(40.0, 1000.0))
  (wall, top) = (each(150, 171, 190), each(1.0, -1000.0))
  flood = (knots, 90.0)
  start = Position { east: 0, north: 0 }
  night = Night(ridge(200, depth, east: wall, top: top), steady(10m, current: flood))
  free = simulate(Night(level(depth), steady(10m, current: flood)), yacht(), start).poses

  // Her stern leads, and is 10 cm short at this place on the wall's near side.
  foot = F64(wall) - (1.4 - top) / (depth - top)
  meeting = free.find_where(pose => pose.aft(10.0).x > foot) else panic("she never gets there")
  track = simulate(night, yacht(), start)
  expect track.groundings(night) == [Spell { first: meeting, last: 300 }]
  expect track.poses[meeting..].all(pose => pose.aft(10.0).x.is_near(foot, 0.0015))
}
