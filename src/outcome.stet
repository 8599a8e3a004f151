// All that happened in the night that's shown, and what the others add. The report and the picture
// are both made from this.
import ./approaches { Approach }
import ./logbook { Logbook }
import ./motion { Track }
import ./night { Night }
import ./scenario { Scenario }
import ./spots { Search, Trial, Trouble }

// A night's name, and each boat's troubles in it.
pub data Summary { name: Text, troubles: List<List<Trouble>> }

pub data Outcome {
  title: Text,
  close_m: F64,
  forecast: Night,
  night: Night,
  fleet: List<Track>,
  approaches: List<Approach>,
  summaries: List<Summary>,  // One for each night, or none if there are no what-ifs.
  search: Search?,
  has_listed_spots: Bool,  // The instructor chose the spots, and they aren't a grid.
}

// `shown` is the index of the night to show.
pub fn Outcome.new(scenario: Scenario, shown: Int = 0) -> Outcome {
  require 0 <= shown <= scenario.what_ifs.size

  // It's the instructor's night, with the instructor's limit.
  claim result.title == scenario.title and result.close_m == scenario.close_m
  claim identical(result.night, Night(scenario.seabed, scenario.weather))

  // Every boat is simulated all night from her own anchor. She stays within her chain's reach, and
  // her anchor stays where it is until it's pulled at its hold.
  claim result.fleet.size == scenario.boats.size
  claim every i, track in result.fleet {
    identical(track.boat, scenario.boats[i].boat.value)
      and motion.is_anchored(result.night, track, scenario.boats[i].anchor.position())
  }

  claim every i, track in result.fleet {
    identical(track, motion.simulate(result.night, track.boat, scenario.boats[i].anchor.position()))
  }

  // The log and the suggestion are about that same fleet, and use the instructor's limit.
  claim approaches.is_exact_log(result.approaches, result.fleet, scenario.close_m)
  claim if result.search is some(found) and found.suggestion is some(track) {
    spots.is_quiet_night(result.night, result.fleet, scenario.close_m, track)
  }

  // A newcomer is always tried, at each of her listed spots or else at each of the grid's.
  claim (result.search is not none) == (scenario.newcomer is not none)
  claim if scenario.newcomer is some(newcomer) and result.search is some(found) {
    identical(found.boat, newcomer.boat.value)
      and result.has_listed_spots == (newcomer.spots.size > 0)
      and found.trials.map(trial => trial.anchor)
        == if result.has_listed_spots {
          newcomer.spots.map(spot => spot.position())
        } else {
          spots.grid(scenario.seabed)
        }
  }

  // Every verdict is true of her night at that spot, and the roomiest clear one is suggested.
  claim if result.search is some(found) {
    every trial in found.trials {
      spots.is_true_verdict(
        result.night,
        result.fleet,
        scenario.close_m,
        motion.simulate(result.night, found.boat, trial.anchor),
        trial.verdict,
      )
    }
  }

  claim if result.search is some(found) {
    (found.suggestion is not none) == found.trials.any(trial => trial.verdict is :clear(_))
  }

  claim if result.search is some(found) and found.suggestion is some(track) {
    any best, trial in found.trials {
      spots.is_roomiest(found.trials, best)
        and identical(track, motion.simulate(result.night, found.boat, trial.anchor))
    }
  }

  forecast = Logbook(scenario, 0)
  names = scenario.night_names()
  var summaries = List<Summary>()
  if names.size > 1 {
    summaries.push(Summary { name: names[0], troubles: forecast.troubles() })
  }

  var trials = List<Trial>()
  if scenario.newcomer is some(newcomer) {
    listed = newcomer.spots.map(spot => spot.position())
    candidates = if listed.is_empty() { spots.grid(scenario.seabed) } else { listed }
    trials = spots.try_all(
      forecast.night, forecast.fleet, scenario.close_m, newcomer.boat.value, candidates,
    )
  }

  forecast_spot = spots.best_spot(trials)

  // A night's tracks take a lot of memory, so only those that are shown are kept.
  var kept = forecast
  for index in 1..names.size {
    logbook = Logbook(scenario, index)
    summaries.push(Summary { name: names[index], troubles: logbook.troubles() })
    if scenario.newcomer is some(newcomer) {
      trials = spots.retry(
        trials, index, logbook.night, logbook.fleet, scenario.close_m, newcomer.boat.value,
      )
    }

    if index == shown { kept = logbook }
  }

  Logbook { night, fleet, approaches: log } = take kept
  search = scenario.newcomer.map(newcomer => {
    // Keeping every spot's track would take a lot of memory too, so the best is simulated again.
    boat = newcomer.boat.value
    suggestion = spots.best_spot(trials).map(spot => motion.simulate(night, boat, spot))
    Search { boat, trials, suggestion, forecast_spot }
  })

  Outcome {
    title: if shown == 0 { scenario.title } else { "{scenario.title} ({names[shown]})" },
    close_m: scenario.close_m,
    forecast: scenario.night(0),
    night,
    fleet,
    approaches: log,
    summaries,
    search,
    has_listed_spots: scenario.newcomer is some(newcomer) and not newcomer.spots.is_empty(),
  }
}

pub fn Outcome.has_what_ifs(self) -> Bool { not @summaries.is_empty() }
