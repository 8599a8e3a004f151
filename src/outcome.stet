// All that happened in a night. The report and the picture are both made from this.
import parallel
import ./approaches { Approach }
import ./motion { Track }
import ./night { Night }
import ./scenario { Scenario }
import ./spots { Search }

pub data Outcome {
  title: Text,
  close_m: F64,
  night: Night,
  fleet: List<Track>,
  approaches: List<Approach>,
  search: Search?,
  has_listed_spots: Bool,  // The instructor chose the spots, and they aren't a grid.
}

pub fn Outcome.new(scenario: Scenario) -> Outcome {
  // It's the instructor's night, with the instructor's limit.
  claim result.title == scenario.title and result.close_m == scenario.close_m
  claim identical(result.night, Night(scenario.seabed, scenario.weather))

  // Every boat is simulated all night from her own anchor. She stays within her chain's reach, and
  // her anchor stays where it is until it's pulled at its hold.
  claim result.fleet.size == scenario.boats.size
  claim every i, track in result.fleet {
    identical(track.boat, scenario.boats[i].boat.value)
      and motion.is_anchored(result.night, track, scenario.boats[i].anchor.position())
  }

  claim every i, track in result.fleet {
    identical(track, motion.simulate(result.night, track.boat, scenario.boats[i].anchor.position()))
  }

  // The log and the suggestion are about that same fleet, and use the instructor's limit.
  claim approaches.is_exact_log(result.approaches, result.fleet, scenario.close_m)
  claim if result.search is some(found) and found.suggestion is some(track) {
    spots.is_quiet_night(result.night, result.fleet, scenario.close_m, track)
  }

  // A newcomer is always tried, at each of her listed spots or else at each of the grid's.
  claim (result.search is not none) == (scenario.newcomer is not none)
  claim if scenario.newcomer is some(newcomer) and result.search is some(found) {
    identical(found.boat, newcomer.boat.value)
      and result.has_listed_spots == (newcomer.spots.size > 0)
      and found.trials.map(trial => trial.anchor)
        == if result.has_listed_spots {
          newcomer.spots.map(spot => spot.position())
        } else {
          spots.grid(scenario.seabed)
        }
  }

  // Every verdict is true of her night at that spot, and the roomiest clear one is suggested.
  claim if result.search is some(found) {
    every trial in found.trials {
      spots.is_true_verdict(
        result.night,
        result.fleet,
        scenario.close_m,
        motion.simulate(result.night, found.boat, trial.anchor),
        trial.verdict,
      )
    }
  }

  claim if result.search is some(found) {
    (found.suggestion is not none) == found.trials.any(trial => trial.verdict is :clear(_))
  }

  claim if result.search is some(found) and found.suggestion is some(track) {
    any best, trial in found.trials {
      spots.is_roomiest(found.trials, best)
        and identical(track, motion.simulate(result.night, found.boat, trial.anchor))
    }
  }

  night = Night(scenario.seabed, scenario.weather)
  fleet = parallel.map(scenario.boats, anchored => {
    motion.simulate(night, anchored.boat.value, anchored.anchor.position())
  })

  log = approaches.log(fleet, scenario.close_m)
  search = scenario.newcomer.map(newcomer => {
    listed = newcomer.spots.map(spot => spot.position())
    candidates = if listed.is_empty() { spots.grid(night.seabed) } else { listed }
    spots.search(night, fleet, scenario.close_m, newcomer.boat.value, candidates)
  })

  Outcome {
    title: scenario.title,
    close_m: scenario.close_m,
    night,
    fleet,
    approaches: log,
    search,
    has_listed_spots: scenario.newcomer is some(newcomer) and not newcomer.spots.is_empty(),
  }
}
