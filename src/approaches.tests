import ./motion { Pose }
import ./position { Position, toward }
import ./samples { yacht }

// A boat of 3 m beam that faces north, and is this many meters east in each frame.
fn sidling(easts: [Int]) -> Track {
  poses = easts.map(east => {
    bow = Position { east: east * 1000, north: 0 }
    Pose { anchor: bow, bow, heading: toward(0.0), pull: 0.0, grip: :holding }
  })

  Track { boat: yacht(), poses }
}

test "approaches are logged in order, from the night's first frame to its last" {
  fleet = [sidling([0, 0, 0, 0, 0]), sidling([7, 4, 20, 8, 1]), sidling([27, 27, 27, 27, 27])]
  expect log(fleet, 5.0) == [
    Approach { one: 0, other: 1, frames: Spell { first: 0, last: 1 } },
    Approach { one: 1, other: 2, frames: Spell { first: 2, last: 2 } },
    // In frame 3 the gap is exactly 5 m, which isn't close.
    Approach { one: 0, other: 1, frames: Spell { first: 4, last: 4 } },
  ]
  expect least_gap(fleet[0], fleet[1], Spell { first: 0, last: 1 }) == 1.0
}

test "three boats in one place make three pairs" {
  expect log(List.filled(3, sidling([0, 0])), 5.0).map(entry => (entry.one, entry.other))
    == [(0, 1), (0, 2), (1, 2)]
}

expect log([], 5.0).is_empty()
