// All that happened in a night. The report and the picture are both made from this.
import parallel
import ./approaches { Approach }
import ./motion { Track }
import ./night { Night }
import ./scenario { Scenario }
import ./spots { Search }

pub data Outcome {
  title: Text,
  close_m: F64,
  night: Night,
  fleet: List<Track>,
  approaches: List<Approach>,
  search: Search?,
  has_listed_spots: Bool,  // The instructor chose the spots, and they aren't a grid.
}

pub fn Outcome.new(scenario: Scenario) -> Outcome {
  // Every boat is simulated all night, and stays within her chain's reach.
  claim result.fleet.size == scenario.boats.size
  claim every i, track in result.fleet {
    identical(track.boat, scenario.boats[i].boat.value)
      and track.poses.size == result.night.frames.size
      and every frame, pose in track.poses {
        motion.is_tethered(result.night, track.boat, pose, frame)
      }
  }

  // The log and the suggestion are about that same fleet, and use the instructor's limit.
  claim approaches.is_exact_log(result.approaches, result.fleet, scenario.close_m)
  claim if result.search is some(found) and found.suggestion is some(track) {
    spots.is_quiet_night(result.night, result.fleet, scenario.close_m, track)
  }

  night = Night(scenario.seabed, scenario.weather)
  fleet = parallel.map(scenario.boats, anchored => {
    motion.simulate(night, anchored.boat.value, anchored.anchor.position())
  })

  log = approaches.log(fleet, scenario.close_m)
  search = scenario.newcomer.map(newcomer => {
    listed = newcomer.spots.map(spot => spot.position())
    candidates = if listed.is_empty() { spots.grid(night.seabed) } else { listed }
    spots.search(night, fleet, scenario.close_m, newcomer.boat.value, candidates)
  })

  Outcome {
    title: scenario.title,
    close_m: scenario.close_m,
    night,
    fleet,
    approaches: log,
    search,
    has_listed_spots: scenario.newcomer is some(newcomer) and not newcomer.spots.is_empty(),
  }
}
