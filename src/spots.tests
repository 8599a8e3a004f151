import random
import ./model { sounded }
import ./outcome { Outcome }
import ./samples { anchorage, anchored, at, place, rocky, sounding_error, trying, yacht }
import ./scenario { AnchoredBoat, Newcomer, Place, Scenario }
import ./search { Search, ranked }

// The north shore is a beach, and the wind veers from west to north as the tide falls.
fn bay(boats: List<AnchoredBoat>, newcomer: Newcomer?) -> Scenario {
  anchorage(
    Seabed { spacing_m: 400.0, depths_m: [[-2.0, -2.0], [10.0, 10.0]] },
    [at("20:00", wind: (15.0, 270.0), tide: 2.0), at("20:10", wind: (15.0, 0.0))],
    boats,
    newcomer,
  )
}

fn searched(given: Scenario) -> Search { Outcome(given).search else panic("there's no newcomer") }

test "each trouble refuses a spot, and the roomiest of the rest is suggested" {
  boats: List<AnchoredBoat> = [anchored(yacht(), place(200.0, 200.0))]
  (roomy, roomiest) = (place(150.0, 150.0), place(100.0, 100.0))
  tried: List<Place> = [
    place(200.0, 330.0),
    place(210.0, 200.0),
    place(200.0, 20.0),
    roomy,
    roomiest,
  ]
  found = searched(bay(boats, trying(yacht("Newcomer"), tried)))
  expect found.trials[0].verdict is :refused(frame, :aground) and frame > 0
  expect found.trials[1].verdict == :refused(0, :close_to(0))
  expect found.trials[2].verdict is :refused(_, :off_chart)
  expect ranked(found.trials).map(trial => trial.anchor) == [roomiest.position(), roomy.position()]
  expect found.suggestion is some(track)
    and track.poses.all(pose => pose.anchor == roomiest.position())

  weak = searched(bay(boats, trying(Boat { ..yacht("Newcomer"), hold_kg: 10.0 }, [roomiest])))
  expect weak.trials[0].verdict == :refused(0, :drags) and weak.suggestion is none
}

test "in an empty anchorage, the first clear spot is suggested" {
  tried: List<Place> = [place(200.0, 390.0), place(150.0, 150.0), place(100.0, 100.0)]
  found = searched(bay([], trying(yacht(), tried)))
  expect found.suggestion is some(track) and track.poses[0].anchor == tried[1].position()
}

type Nearby = Int where 170 <= it <= 230

test "a spot in deep water is clear just when a boat who joins there stays out of the log" (
  east: Nearby,
  north: Nearby,
) {
  neighbor = anchored(yacht(), place(200.0, 200.0))
  boat = Boat { ..yacht("Newcomer"), chain_m: 45.0 }
  spot = place(F64(east), F64(north))
  asking = Scenario { ..bay([neighbor], trying(boat, [spot])), close_m: 15.0 }
  joined = Scenario { ..asking, boats: [neighbor, anchored(boat, spot)], newcomer: none }
  expect (searched(asking).suggestion is not none) == Logbook(joined, 0).approaches.is_empty()
}

test "swinging among rocks, she floats until a spot is refused, and is aground if it says so" (
  seed: u64,
) {
  var rng = random.new(seed)
  var given = anchorage(rocky(20.0, edit rng), [
    at("20:00", wind: (25.0, 360.0 * rng.float()), tide: 1.0),
    at("20:03", wind: (25.0, 360.0 * rng.float()), tide: -1.0),
  ])
  boat = yacht()
  tried = List.filled_by(4, _ => place(F64(40 + rng.below(80)), F64(40 + rng.below(80))))
  given.newcomer = trying(boat, tried)
  night = given.night(0)
  for trial in searched(given).trials {
    poses = simulate(night, boat, trial.anchor).poses
    afloat = if trial.verdict is :refused(frame, _) { poses[..frame] } else { poses[..] }
    for frame, pose in afloat { expect sounded(night, boat, pose, frame, steps: 100) >= 0.0 }

    if trial.verdict is :refused(frame, :aground) {
      expect sounded(night, boat, poses[frame], frame, steps: 10_000)
        < sounding_error(night, boat, steps: 10_000)
    }
  }
}

test "the grid stays on the chart, whatever its shape" {
  expect grid(bay([], none).seabed).size == 400

  seabed = Seabed {
    spacing_m: each(1.0, 1.5, 10_000.0),
    depths_m: List.filled(2, List.filled(each(2, 3000), 5.0)),
  }

  spots = grid(seabed)
  expect not spots.is_empty() and spots.all(anchor => seabed.covers(anchor.point()))
}
