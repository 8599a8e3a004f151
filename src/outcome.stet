// All that happened in the night that's shown, and what the others add. The report and the picture
// are both made from this.
import ./logbook { Logbook, ignores_other_nights, is_same_night }
import ./motion
import ./night { Night }
import ./scenario { Scenario, WhatIfs }
import ./spots { Search, Trial }
import ./troubles { Trouble, fleet_troubles }

// A night's name, and each boat's troubles in it.
pub data Summary { name: Text, troubles: List<List<Trouble>> }

pub data Outcome {
  title: Text,
  forecast: Night,
  logbook: Logbook,          // Of the night that's shown.
  summaries: List<Summary>,  // One for each night, or none if there are no what-ifs.
  search: Search?,
  has_listed_spots: Bool,  // The instructor chose the spots, and they aren't a grid.
}

// `shown` is the index of the night to show.
pub fn Outcome.new(scenario: Scenario, shown: Int = 0) -> Outcome {
  require 0 <= shown <= scenario.what_ifs.size

  spec count = 1 + scenario.what_ifs.size

  claim if shown == 0 { result.title == scenario.title }
  claim identical(result.forecast, Night(scenario.seabed, scenario.weather))
  claim identical(result.logbook, Logbook(scenario, shown))

  // A suggested spot has no close approach, grounding or dragging in any of the nights.
  claim if result.search is some(found) and found.suggestion is some(track) {
    every index in 0..count {
      logbook = Logbook(scenario, index)
      spot = track.poses[0].anchor
      spots.verdict_at(logbook, found.boat, spot) is :clear(_)
    }
  }

  // With any what-if, every night's troubles are listed under its name.
  claim result.summaries.size == if count > 1 { count } else { 0 }
  claim every index, summary in result.summaries {
    summary.name == scenario.night_names()[index]
      and summary.troubles == fleet_troubles(Logbook(scenario, index))
  }

  // A newcomer is always tried, at each of her listed spots or else at each of the grid's.
  claim (result.search is not none) == (scenario.newcomer is not none)
  claim if scenario.newcomer is some(newcomer) and result.search is some(found) {
    identical(found.boat, newcomer.boat.value)
      and result.has_listed_spots == (newcomer.spots.size > 0)
      and found.trials.map(trial => trial.anchor)
        == if result.has_listed_spots {
          newcomer.spots.map(spot => spot.position())
        } else {
          spots.grid(scenario.seabed)
        }
  }

  // Every verdict is true of her nights at that spot, and the roomiest clear one is suggested.
  claim if result.search is some(found) {
    every trial in found.trials {
      0 <= trial.night < count and every index in 0..count {
        if trial.reaches(index) {
          logbook = Logbook(scenario, index)
          verdict = spots.verdict_at(logbook, found.boat, trial.anchor)
          trial.agrees_with(index, verdict)
        }
      }
    }
  }

  claim if result.search is some(found) {
    (found.suggestion is not none) == found.trials.any(trial => trial.verdict is :clear(_))
  }

  claim if result.search is some(found) and found.suggestion is some(track) {
    any best, trial in found.trials {
      spots.is_roomiest(found.trials, best)
        and identical(track, motion.simulate(result.logbook.night, found.boat, trial.anchor))
    }
  }

  // The forecast's spot is chosen in the same way, from the forecast's verdicts alone.
  claim if result.search is some(found) {
    spots.is_best_spot(
      spots.try_all(Logbook(scenario, 0), found.boat, found.trials.map(trial => trial.anchor)),
      found.forecast_spot,
    )
  }

  forecast = Logbook(scenario, 0)
  names = scenario.night_names()
  var summaries = List<Summary>()
  if names.size > 1 {
    summaries.push(Summary { name: names[0], troubles: fleet_troubles(forecast) })
  }

  var trials = List<Trial>()
  if scenario.newcomer is some(newcomer) {
    listed = newcomer.spots.map(spot => spot.position())
    candidates = if listed.is_empty() { spots.grid(scenario.seabed) } else { listed }
    trials = spots.try_all(forecast, newcomer.boat.value, candidates)
  }

  spec first_trials = trials
  forecast_spot = spots.best_spot(trials)

  // A night's tracks take a lot of memory, so only those that are shown are kept.
  var kept = forecast
  for index in 1..names.size {
    invariant identical(kept, Logbook(scenario, if shown < index { shown } else { 0 }))
    invariant summaries.size == if count > 1 { index } else { 0 }
    invariant every i, summary in summaries {
      summary.name == names[i] and summary.troubles == fleet_troubles(Logbook(scenario, i))
    }

    invariant trials.size == first_trials.size
    invariant every i, trial in trials { trial.anchor == first_trials[i].anchor }
    invariant every trial in trials { 0 <= trial.night < index }
    invariant if scenario.newcomer is some(newcomer) {
      every trial in trials {
        every i in 0..index {
          if trial.reaches(i) {
            done = Logbook(scenario, i)
            verdict = spots.verdict_at(done, newcomer.boat.value, trial.anchor)
            trial.agrees_with(i, verdict)
          }
        }
      }
    }

    invariant if scenario.newcomer is some(newcomer) {
      every trial in trials {
        if trial.verdict is :clear(_) {
          every i in 0..index {
            done = Logbook(scenario, i)
            spots.verdict_at(done, newcomer.boat.value, trial.anchor) returns _
          }
        }
      }
    }

    logbook = Logbook(scenario, index)
    summaries.push(Summary { name: names[index], troubles: fleet_troubles(logbook) })
    if scenario.newcomer is some(newcomer) {
      trials = spots.retry(trials, index, logbook, newcomer.boat.value)
    }

    if index == shown { kept = logbook }
  }

  search = scenario.newcomer.map(newcomer => {
    // Keeping every spot's track would take a lot of memory too, so the best is simulated again.
    boat = newcomer.boat.value
    suggestion = spots.best_spot(trials).map(spot => motion.simulate(kept.night, boat, spot))

    Search { boat, trials, suggestion, forecast_spot }
  })

  Outcome {
    title: if shown == 0 { scenario.title } else { "{scenario.title} ({names[shown]})" },
    forecast: scenario.night(0),
    logbook: kept,
    summaries,
    search,
    has_listed_spots: scenario.newcomer is some(newcomer) and not newcomer.spots.is_empty(),
  }
}

pub fn Outcome.has_what_ifs(self) -> Bool { not @summaries.is_empty() }

// Adding what-ifs never clears a spot, or gives it more room. `places` says where each of the
// scenario's nights is among the new ones.
pub proof fn more_nights_never_help(
  scenario: Scenario,
  more: WhatIfs,
  places: [Int],
  before: Search,
  after: Search,
  spot: Int,
) {
  require places.size == 1 + scenario.what_ifs.size
  require every index, moved in places { is_same_night(scenario.what_ifs, index, more, moved) }

  spec doubted = Scenario { ..scenario, what_ifs: more }

  require Outcome(scenario) returns _, Outcome(doubted) returns _
  require Outcome(scenario).search is some(found) and identical(found, before)
  require Outcome(doubted).search is some(found) and identical(found, after)
  require every index, moved in places {
    Logbook(scenario, index) returns _ and Logbook(doubted, moved) returns _
  }

  require 0 <= spot < after.trials.size

  claim before.trials.size == after.trials.size
    and before.trials[spot].anchor == after.trials[spot].anchor
  claim if after.trials[spot].verdict is :clear(left) {
    before.trials[spot].verdict is :clear(room) and not (left > room)
  }

  prove before.trials.map(trial => trial.anchor) == after.trials.map(trial => trial.anchor)
  index = before.trials[spot].night
  ignores_other_nights(scenario, index, more, places[index])
}
