// Tries each of the newcomer's spots in one night after another, and picks the best.
import parallel
import ./boat { Boat }
import ./logbook { Logbook }
import ./motion { simulate }
import ./night { Night }
import ./position { Position }
import ./scenario { Newcomer, Scenario }
import ./seabed { Seabed }
import ./spots { Verdict, verdict_at }
import ./track { Track }

// The verdict is that of the first night to refuse the spot, or else of the one with the least
// room. `night` is that night's index.
pub data Trial { anchor: Position, verdict: Verdict, night: Int }

pub data Search {
  boat: Boat,
  has_listed_spots: Bool,  // The instructor chose the spots, and they aren't a grid.
  trials: List<Trial>,
  forecast_spot: Position? = none,  // The best spot, if there were no what-ifs.
  suggestion: Track? = none,        // Her track at the best spot, in the night that's shown.
}

// Before any night is tried, every spot is still clear.
pub fn Search.new(newcomer: Newcomer, seabed: Seabed) -> Search {
  claim result.is_for(newcomer, seabed)
  claim every trial in result.trials { trial.is_untried() }

  has_listed_spots = not newcomer.spots.is_empty()
  candidates = if has_listed_spots {
    newcomer.spots.map(spot => spot.position())
  } else {
    spots.grid(seabed)
  }

  Search {
    boat: newcomer.boat.value,
    has_listed_spots,
    trials: candidates.map(anchor => Trial { anchor, verdict: :clear(F64.infinity()), night: 0 }),
  }
}

// The nights have to come in order, from the forecast's.
pub fn Search.try_night(edit self, index: Int, logbook: Logbook) {
  @trials = tried_in(@trials, index, logbook, @boat)
  if index == 0 { @forecast_spot = best_spot(@trials) }
}

// Keeping every spot's track would take a lot of memory, so the best is simulated again.
pub fn Search.suggest(edit self, shown: Night) {
  @suggestion = best_spot(@trials).map(spot => simulate(shown, @boat, spot))
}

// Only the spots that are still clear are simulated. The forecast refuses most, so a later night is
// far quicker.
fn tried_in(trials: [Trial], index: Int, logbook: Logbook, boat: Boat) -> List<Trial> {
  claim result.size == trials.size
  claim every i, trial in result {
    trial.anchor == trials[i].anchor
      and if index == 0 and trials[i].is_untried() {
        trial.night == 0 and identical(trial.verdict, verdict_at(logbook, boat, trial.anchor))
      }
  }

  parallel.map(trials, trial => {
    :clear(room) = trial.verdict else return trial
    verdict = verdict_at(logbook, boat, trial.anchor)

    // An earlier night's verdict stands, unless this night refuses the spot or has less room there.
    if trial.night < index and verdict is :clear(here) and not (here < room) { return trial }

    Trial { ..trial, verdict, night: index }
  })
}

// The scenario's newcomer has been tried at all of her spots in its first `count` nights. Every
// verdict is true of her nights there, and the forecast's spot goes by that night's verdicts alone.
pub spec fn Search.has_tried(self, scenario: Scenario, count: Int) -> Bool {
  newcomer = scenario.newcomer else return false
  untried = Search(newcomer, scenario.seabed).trials
  @is_for(newcomer, scenario.seabed)
    and if count == 0 {
      identical(@trials, untried)
    } else {
      every trial in @trials { trial.is_true_of(scenario, @boat, count) }
        and is_best_spot(tried_in(untried, 0, Logbook(scenario, 0), @boat), @forecast_spot)
    }
}

// It has her boat, and each of her listed spots or else each of the grid's.
spec fn Search.is_for(self, newcomer: Newcomer, seabed: Seabed) -> Bool {
  identical(@boat, newcomer.boat.value)
    and @has_listed_spots == (newcomer.spots.size > 0)
    and @trials.map(trial => trial.anchor)
      == if @has_listed_spots {
        newcomer.spots.map(spot => spot.position())
      } else {
        spots.grid(seabed)
      }
}

// There's a suggestion just when a spot is clear, and it's her night at the roomiest.
pub spec fn Search.suggests_roomiest(self, shown: Night) -> Bool {
  (@suggestion is not none) == @trials.any(trial => trial.verdict is :clear(_))
    and if @suggestion is some(track) {
      any best, trial in @trials {
        is_roomiest(@trials, best) and identical(track, simulate(shown, @boat, trial.anchor))
      }
    }
}

spec fn Trial.is_untried(self) -> Bool { @night == 0 and @verdict is :clear(_) }

// Its verdict is true of the boat's first `count` nights at that spot.
spec fn Trial.is_true_of(self, scenario: Scenario, boat: Boat, count: Int) -> Bool {
  0 <= @night < count and every index in 0..count {
    if @reaches(index) {
      @agrees_with(index, verdict_at(Logbook(scenario, index), boat, @anchor))
    }
  }
}

// The night at `index` has a say, since none before it refuses the spot.
spec fn Trial.reaches(self, index: Int) -> Bool { @verdict is :clear(_) or index <= @night }

// The night that it names has its verdict. Any other that it reaches is clear, with no less room.
spec fn Trial.agrees_with(self, index: Int, verdict: Verdict) -> Bool {
  if index == @night { return identical(verdict, @verdict) }

  verdict is :clear(here) and if @verdict is :clear(room) { not (here < room) }
}

// The clear spots, with the roomiest first. Of two with the same room, the one tried first wins.
pub fn ranked(trials: [Trial]) -> List<Trial> {
  claim result.size == trials.count(trial => trial.verdict is :clear(_))
  claim every trial in result { trial.verdict is :clear(_) }
  claim every i in 1..result.size { not (result[i].room() > result[i - 1].room()) }

  trials.filter(trial => trial.verdict is :clear(_)).sorted_by(trial => -trial.room())
}

fn Trial.room(self) -> F64 {
  if @verdict is :clear(room) { room } else { 0.0 }
}

// This trial is clear. No other clear one has more room, and no earlier one has as much.
spec fn is_roomiest(trials: [Trial], best: Int) -> Bool {
  trials[best].verdict is :clear(most) and every i, trial in trials {
    if trial.verdict is :clear(room) { not (room > most) and (i >= best or room != most) }
  }
}

fn find_roomiest(trials: [Trial]) -> Int? {
  claim (result is not none) == trials.any(trial => trial.verdict is :clear(_))
  claim if result is some(best) { 0 <= best < trials.size and is_roomiest(trials, best) }

  var found: Int? = none
  for i, trial in trials {
    invariant (found is not none) == trials[..i].any(tried => tried.verdict is :clear(_))
    invariant if found is some(best) { 0 <= best < i and is_roomiest(trials[..i], best) }

    if trial.verdict is not :clear(_) { continue }
    if found is some(best) and not (trial.room() > trials[best].room()) { continue }
    found = i
  }

  found
}

// The roomiest clear spot, if any is clear.
spec fn is_best_spot(trials: [Trial], spot: Position?) -> Bool {
  (spot is not none) == trials.any(trial => trial.verdict is :clear(_))
    and if spot is some(anchor) {
      any best, trial in trials { is_roomiest(trials, best) and trial.anchor == anchor }
    }
}

fn best_spot(trials: [Trial]) -> Position? {
  claim is_best_spot(trials, result)

  trials[try find_roomiest(trials)].anchor
}
