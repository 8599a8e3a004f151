import random
import ./model { sounded }
import ./samples { at, rocky, sounding_error, yacht }

fn spot(east: Int, north: Int) -> Position { Position { east: east * 1000, north: north * 1000 } }

// Tries the spots in just one night.
fn search(night: Night, fleet: [Track], limit: F64, boat: Boat, spots: [Position]) -> Search {
  trials = try_all(night, fleet, limit, boat, spots)
  best = best_spot(trials)
  Search {
    boat,
    trials,
    suggestion: best.map(anchor => simulate(night, boat, anchor)),
    forecast_spot: best,
  }
}

// The north shore is a beach, and the wind veers from west to north as the tide falls.
fn bay() -> Night {
  seabed = Seabed { spacing_m: 400.0, depths_m: [[-2.0, -2.0], [10.0, 10.0]] }
  Night(seabed, [at("20:00", wind: (15.0, 270.0), tide: 2.0), at("20:10", wind: (15.0, 0.0))])
}

test "each trouble refuses a spot, and the roomiest of the rest is suggested" {
  night = bay()
  fleet = [simulate(night, yacht(), spot(200, 200))]
  tried = [spot(200, 330), spot(210, 200), spot(200, 20), spot(150, 150), spot(100, 100)]
  found = search(night, fleet, 5.0, yacht("Newcomer"), tried)
  expect found.trials[0].verdict is :refused(frame, :aground) and frame > 0
  expect found.trials[1].verdict == :refused(0, :close_to(0))
  expect found.trials[2].verdict is :refused(_, :off_chart)
  expect ranked(found.trials).map(trial => trial.anchor) == [tried[4], tried[3]]
  expect found.suggestion is some(track) and track.poses.all(pose => pose.anchor == tried[4])

  weak = search(night, fleet, 5.0, Boat { ..yacht(), hold_kg: 10.0 }, [tried[4]])
  expect weak.trials[0].verdict == :refused(0, :drags) and weak.suggestion is none
}

test "in an empty anchorage, the first clear spot is suggested" {
  found = search(bay(), [], 5.0, yacht(), [spot(200, 390), spot(150, 150), spot(100, 100)])
  expect found.suggestion is some(track) and track.poses[0].anchor == spot(150, 150)
}

type Nearby = Int where 170 <= it <= 230

test "a spot in deep water is clear just when a boat who joins there stays out of the log" (
  east: Nearby,
  north: Nearby,
) {
  night = bay()
  neighbor = simulate(night, yacht(), spot(200, 200))
  newcomer = Boat { ..yacht("Newcomer"), chain_m: 45.0 }
  found = search(night, [neighbor], 15.0, newcomer, [spot(east, north)])
  joined = [neighbor, simulate(night, newcomer, spot(east, north))]
  expect (found.suggestion is not none) == approaches.log(joined, 15.0).is_empty()
}

test "swinging among rocks, she floats until a spot is refused, and is aground if it says so" (
  seed: u64,
) {
  var rng = random.new(seed)
  night = Night(rocky(20.0, edit rng), [
    at("20:00", wind: (25.0, 360.0 * rng.float()), tide: 1.0),
    at("20:03", wind: (25.0, 360.0 * rng.float()), tide: -1.0),
  ])
  boat = yacht()
  tried = List.filled_by(4, _ => spot(40 + rng.below(80), 40 + rng.below(80)))
  for trial in search(night, [], 5.0, boat, tried).trials {
    poses = simulate(night, boat, trial.anchor).poses
    afloat = if trial.verdict is :refused(frame, _) { poses[..frame] } else { poses[..] }
    for frame, pose in afloat { expect sounded(night, boat, pose, frame, steps: 100) >= 0.0 }

    if trial.verdict is :refused(frame, :aground) {
      expect sounded(night, boat, poses[frame], frame, steps: 10_000)
        < sounding_error(night, boat, steps: 10_000)
    }
  }
}

test "the grid stays on the chart, whatever its shape" {
  expect grid(bay().seabed).size == 400

  seabed = Seabed {
    spacing_m: each(1.0, 1.5, 10_000.0),
    depths_m: List.filled(2, List.filled(each(2, 3000), 5.0)),
  }

  spots = grid(seabed)
  expect not spots.is_empty() and spots.all(anchor => seabed.covers(anchor.point()))
}
