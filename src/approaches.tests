import random
import ./boat { Boat }
import ./model
import ./motion { simulate }
import ./night { Night }
import ./position { Position, Vector, mix, toward }
import ./samples { at, level, yacht }
import ./track { Pose }

// A boat of 3 m beam that faces north, and is this many meters east in each frame.
fn sidling(easts: [Int]) -> Track {
  poses = easts.map(east => {
    bow = Position { east: east * 1000, north: 0 }
    Pose { anchor: bow, bow, heading: toward(0.0), pull: 0.0, grip: :holding }
  })

  Track { boat: yacht(), poses }
}

test "approaches are logged in order, from the night's first frame to its last" {
  fleet = [sidling([0, 0, 0, 0, 0]), sidling([7, 4, 20, 8, 1]), sidling([27, 27, 27, 27, 27])]
  expect log(fleet, 5.0) == [
    Approach { one: 0, other: 1, frames: Spell { first: 0, last: 1 } },
    Approach { one: 1, other: 2, frames: Spell { first: 2, last: 2 } },
    // In frame 3 the gap is exactly 5 m, which isn't close.
    Approach { one: 0, other: 1, frames: Spell { first: 4, last: 4 } },
  ]
  expect least_gap(fleet[0], fleet[1], Spell { first: 0, last: 1 }) == 1.0
}

test "three boats in one place make three pairs" {
  expect log(List.filled(3, sidling([0, 0])), 5.0).map(entry => (entry.one, entry.other))
    == [(0, 1), (0, 2), (1, 2)]
}

expect log([], 5.0).is_empty()

test "two boats that close very slowly are logged once" {
  night = Night(level(6.0), [at("22:00", wind: (15.0, 0.0)), at("02:00", wind: (15.0, 20.0))])
  fleet = [
    simulate(night, yacht(), Position { east: 200_000, north: 200_000 }),
    simulate(night, Boat { ..yacht(), chain_m: 25.0 }, Position { east: 208_000, north: 200_000 }),
  ]
  expect log(fleet, 5.0) == [Approach { one: 0, other: 1, frames: Spell { first: 1, last: 7200 } }]
}

// A boat from 1 to 500 m long, who may be round or like a needle. Her bow is within `spread` of the
// origin each way, and she's often in line with another such boat, or square to her.
fn drawn_boat(spread: F64, edit rng: random.Rng) -> Track {
  length = F64(500).pow(rng.float())
  beam = ([0.0, rng.float(), 1.0][rng.below(3)] * length).clamp(0.1, 100.0)
  is_square = rng.below(3) == 0
  east = if is_square { 0.0 } else { mix(-spread, spread, rng.float()) }
  bow = Position.nearest(Vector { x: east, y: mix(-spread, spread, rng.float()) })
  heading = toward(if is_square { 90.0 * F64(rng.below(4)) } else { 360.0 * rng.float() })
  Track {
    boat: Boat { ..yacht(), length_m: length, beam_m: beam },
    poses: [Pose { anchor: bow, bow, heading, pull: 0.0, grip: :holding }],
  }
}

test "the gap is right for boats of any two lengths and beams" (seed: u64) {
  var rng = random.new(seed)
  for spread in [1.0, 5.0, 25.0, 125.0, 625.0] {
    one = drawn_boat(spread, edit rng)
    other = drawn_boat(spread, edit rng)
    expect gap(one, other, 0).is_near(model.gap(one, other, 0), 1e-6)
    expect gap(other, one, 0) == gap(one, other, 0)
  }
}

test "a dinghy's gap is to the side or the end of a ship, whichever is nearer" {
  ship = Track { ..sidling([0]), boat: Boat { ..yacht(), length_m: 100.0, beam_m: 20.0 } }
  (east, north, expected) = each((15, -50, 4.0), (0, -107, 7.0), (0, 9, 6.0), (0, -50, 0.0))
  bow = Position { east: east * 1000, north: north * 1000 }
  dinghy = Track {
    boat: Boat { ..yacht(), length_m: 3.0, beam_m: 2.0 },
    poses: [Pose { ..ship.poses[0], bow }],
  }

  expect gap(ship, dinghy, 0).is_near(expected, 1e-9)
}
