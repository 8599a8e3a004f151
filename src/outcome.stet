// All that happened in the night that's shown, and what the others add. The report and the picture
// are both made from this.
import ./logbook { Logbook, ignores_other_nights, is_same_night }
import ./night { Night }
import ./scenario { Scenario, WhatIfs }
import ./search { Search }
import ./spots
import ./troubles { Trouble, fleet_troubles }

// A night's name, and each boat's troubles in it.
pub data Summary { name: Text, troubles: List<List<Trouble>> }

spec fn Summary.is_of(self, scenario: Scenario, index: Int) -> Bool {
  @name == scenario.night_names()[index] and @troubles == fleet_troubles(Logbook(scenario, index))
}

pub data Outcome {
  title: Text,
  forecast: Night,
  logbook: Logbook,          // Of the night that's shown.
  summaries: List<Summary>,  // One for each night, or none if there are no what-ifs.
  search: Search?,
}

// `shown` is the index of the night to show.
pub fn Outcome.new(scenario: Scenario, shown: Int = 0) -> Outcome {
  require 0 <= shown <= scenario.what_ifs.size

  spec count = 1 + scenario.what_ifs.size

  claim if shown == 0 { result.title == scenario.title }
  claim identical(result.forecast, Night(scenario.seabed, scenario.weather))
  claim identical(result.logbook, Logbook(scenario, shown))

  // With any what-if, every night's troubles are listed under its name.
  claim result.summaries.size == if count > 1 { count } else { 0 }
  claim every index, summary in result.summaries { summary.is_of(scenario, index) }

  // A newcomer is always tried in every night, and the roomiest clear spot is suggested.
  claim (result.search is not none) == (scenario.newcomer is not none)
  claim if result.search is some(found) { found.has_tried(scenario, count) }
  claim if result.search is some(found) { found.suggests_roomiest(result.logbook.night) }

  // A suggested spot has no close approach, grounding or dragging in any of the nights.
  claim if result.search is some(found) and found.suggestion is some(track) {
    every index in 0..count {
      spots.verdict_at(Logbook(scenario, index), found.boat, track.poses[0].anchor) is :clear(_)
    }
  }

  names = scenario.night_names()
  var summaries = List<Summary>(), kept: Logbook? = none
  var search = scenario.newcomer.map(newcomer => Search(newcomer, scenario.seabed))
  for index, name in names {
    invariant if shown < index {
      kept is some(logbook) and identical(logbook, Logbook(scenario, shown))
    }

    invariant summaries.size == if count > 1 { index } else { 0 }
    invariant every i, summary in summaries { summary.is_of(scenario, i) }
    invariant (search is not none) == (scenario.newcomer is not none)
    invariant if search is some(found) { found.has_tried(scenario, index) }

    // A night's tracks take a lot of memory, so only those that are shown outlast their turn.
    logbook = Logbook(scenario, index)
    if names.size > 1 {
      summaries.push(Summary { name, troubles: fleet_troubles(logbook) })
    }

    if edit search is some(found) { found.try_night(index, logbook) }
    if index == shown { kept = logbook }
  }

  logbook = kept else panic("one of the nights is shown")
  if edit search is some(found) { found.suggest(logbook.night) }
  Outcome {
    title: if shown == 0 { scenario.title } else { "{scenario.title} ({names[shown]})" },
    forecast: scenario.night(0),
    logbook,
    summaries,
    search,
  }
}

pub fn Outcome.has_what_ifs(self) -> Bool { not @summaries.is_empty() }

// Adding what-ifs never clears a spot, or gives it more room. `places` says where each of the
// scenario's nights is among the new ones.
pub proof fn more_nights_never_help(
  scenario: Scenario,
  more: WhatIfs,
  places: [Int],
  before: Search,
  after: Search,
  spot: Int,
) {
  require places.size == 1 + scenario.what_ifs.size
  require every index, moved in places { is_same_night(scenario.what_ifs, index, more, moved) }

  spec doubted = Scenario { ..scenario, what_ifs: more }

  require Outcome(scenario) returns _, Outcome(doubted) returns _
  require Outcome(scenario).search is some(found) and identical(found, before)
  require Outcome(doubted).search is some(found) and identical(found, after)
  require every index, moved in places {
    Logbook(scenario, index) returns _ and Logbook(doubted, moved) returns _
  }

  require 0 <= spot < after.trials.size

  claim before.trials.size == after.trials.size
    and before.trials[spot].anchor == after.trials[spot].anchor
  claim if after.trials[spot].verdict is :clear(left) {
    before.trials[spot].verdict is :clear(room) and not (left > room)
  }

  prove before.trials.map(trial => trial.anchor) == after.trials.map(trial => trial.anchor)
  index = before.trials[spot].night
  ignores_other_nights(scenario, index, more, places[index])
}
