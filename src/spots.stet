// Tries spots for one more boat, by simulating her whole night at each.
import parallel
import ./approaches { is_close, least_gap }
import ./boat { Boat }
import ./motion { Track, simulate }
import ./night { Night }
import ./position { Position, Vector }
import ./seabed { Seabed }
import ./spells { Spell }

// About this many spots are tried when the instructor lists none.
const grid_size = 400.0

// A neighbor is a place in the fleet.
pub type Trouble = aground | close_to(neighbor: Int) | drags | off_chart

pub type Verdict =
  | clear(room: F64)  // The least gap to any neighbor all night, which is infinite if there's none.
  | refused(frame: Int, trouble: Trouble)  // The first thing to go wrong.

pub data Trial { anchor: Position, verdict: Verdict }

// `suggestion` is her night at the clear spot that has the most room.
pub data Search { boat: Boat, trials: List<Trial>, suggestion: Track? }

// Spots a whole number of meters apart that cover the chart, from its southwest corner.
pub fn grid(seabed: Seabed) -> List<Position> {
  extent = seabed.extent()
  step = min((extent.x * extent.y / grid_size).sqrt(), min(extent.x, extent.y)).ceil()
  var found = List<Position>(), north = (step / 2.0).floor()
  while north < extent.y {
    var east = (step / 2.0).floor()
    while east < extent.x {
      found.push(Position.nearest(Vector { x: east, y: north }))
      east += step
    }

    north += step
  }

  found
}

fn trouble_at(night: Night, fleet: [Track], limit: F64, track: Track, frame: Int) -> Trouble? {
  if track.is_aground(night, frame) { return :aground }
  if fleet.find_where(neighbor => is_close(neighbor, track, frame, limit)) is some(neighbor) {
    return :close_to(neighbor)
  }

  if track.poses[frame].grip is not :holding { return :drags }

  // Nobody knows the depth there, so nobody can say that she'd float.
  if track.is_off_chart(night, frame) { return :off_chart }

  none
}

pub spec fn is_quiet_night(night: Night, fleet: [Track], limit: F64, track: Track) -> Bool {
  every frame in 0..night.frames.size {
    not track.is_aground(night, frame)
      and every neighbor in fleet { not is_close(neighbor, track, frame, limit) }
      and track.poses[frame].grip is :holding
      and not track.is_off_chart(night, frame)
  }
}

fn judge(night: Night, fleet: [Track], limit: F64, track: Track) -> Verdict {
  require track.poses.size == night.frames.size

  claim (result is :clear(_)) == is_quiet_night(night, fleet, limit, track)

  for frame in 0..night.frames.size {
    if trouble_at(night, fleet, limit, track, frame) is some(trouble) {
      return :refused(frame, trouble)
    }
  }

  all_night = Spell { first: 0, last: night.frames.size - 1 }
  var room = F64.infinity()
  for neighbor in fleet { room = min(room, least_gap(neighbor, track, all_night)) }
  :clear(room)
}

// The clear spots, with the roomiest first. Of two with the same room, the one tried first wins.
pub fn ranked(trials: [Trial]) -> List<Trial> {
  trials.filter(trial => trial.verdict is :clear(_)).sorted_by(trial => -trial.room())
}

fn Trial.room(self) -> F64 {
  if @verdict is :clear(room) { room } else { 0.0 }
}

pub fn search(night: Night, fleet: [Track], limit: F64, boat: Boat, spots: [Position]) -> Search {
  // A suggested spot has no close approach or grounding in the simulated night.
  claim if result.suggestion is some(track) {
    is_quiet_night(night, fleet, limit, track)
      and identical(track, simulate(night, boat, track.poses[0].anchor))
  }

  // Every spot is tried, and is called clear just when her night there is quiet.
  claim result.trials.size == spots.size
  claim every i, trial in result.trials {
    trial.anchor == spots[i]
      and (trial.verdict is :clear(_))
        == is_quiet_night(night, fleet, limit, simulate(night, boat, spots[i]))
  }

  claim (result.suggestion is not none) == result.trials.any(trial => trial.verdict is :clear(_))

  trials = parallel.map(spots, anchor => {
    Trial { anchor, verdict: judge(night, fleet, limit, simulate(night, boat, anchor)) }
  })

  clear = ranked(trials)
  best = clear.first() else return Search { boat, trials, suggestion: none }

  // Keeping every spot's track would take a lot of memory, so the best one is simulated again.
  prove any i in 0..trials.size {
    trials[i].anchor == best.anchor and trials[i].verdict is :clear(_)
  }

  prove is_quiet_night(night, fleet, limit, simulate(night, boat, best.anchor))
  Search { boat, trials, suggestion: simulate(night, boat, best.anchor) }
}
