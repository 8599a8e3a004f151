// Tries spots for one more boat, by simulating her whole night at each.
import parallel
import ./approaches { gap, is_close, least_gap }
import ./boat { Boat }
import ./logbook { Logbook }
import ./motion { simulate }
import ./night { Night }
import ./position { Position, Vector }
import ./seabed { Seabed }
import ./spells { Spell }
import ./track { Track }
import ./troubles { Trouble, newcomer_trouble }

// About this many spots are tried when the instructor lists none.
const grid_size = 400.0

pub type Verdict =
  | clear(room: F64)  // The least gap to any neighbor all night, which is infinite if there's none.
  | refused(frame: Int, trouble: Trouble)  // The first thing to go wrong.

// The verdict is that of the first night to refuse the spot, or else of the one with the least
// room. `night` is that night's index.
pub data Trial { anchor: Position, verdict: Verdict, night: Int }

// `suggestion` is her track, in the night that's shown, at the clear spot that has the most room.
// `forecast_spot` is where that would be with no what-ifs.
pub data Search { boat: Boat, trials: List<Trial>, suggestion: Track?, forecast_spot: Position? }

// Spots a whole number of meters apart that cover the chart, from its southwest corner.
pub fn grid(seabed: Seabed) -> List<Position> {
  extent = seabed.extent()
  step = min((extent.x * extent.y / grid_size).sqrt(), min(extent.x, extent.y)).ceil()
  var found = List<Position>(), north = (step / 2.0).floor()
  while north < extent.y {
    var east = (step / 2.0).floor()
    while east < extent.x {
      found.push(Position.nearest(Vector { x: east, y: north }))
      east += step
    }

    north += step
  }

  found
}

spec fn is_quiet(logbook: Logbook, track: Track, frame: Int) -> Bool {
  not track.is_aground(logbook.night, frame)
    and every neighbor in logbook.fleet { not is_close(neighbor, track, frame, logbook.close_m) }
    and track.poses[frame].grip is :holding
    and not track.is_off_chart(logbook.night, frame)
}

pub spec fn is_quiet_night(logbook: Logbook, track: Track) -> Bool {
  every frame in 0..logbook.night.frames.size { is_quiet(logbook, track, frame) }
}

spec fn is_in(trouble: Trouble, logbook: Logbook, track: Track, frame: Int) -> Bool {
  match trouble {
    :aground => track.is_aground(logbook.night, frame)
    :close_to(neighbor) => 0 <= neighbor < logbook.fleet.size
      and is_close(logbook.fleet[neighbor], track, frame, logbook.close_m)
    :drags => track.poses[frame].grip is not :holding
    :off_chart => track.is_off_chart(logbook.night, frame)
  }
}

// No neighbor is ever nearer than `room`, and one of them is that near in some frame.
spec fn is_room(night: Night, fleet: [Track], track: Track, room: F64) -> Bool {
  every neighbor in fleet {
    every frame in 0..night.frames.size { not (gap(neighbor, track, frame) < room) }
  }
    and if room < F64.infinity() {
      any neighbor in fleet {
        any frame in 0..night.frames.size { gap(neighbor, track, frame) == room }
      }
    }
}

// A clear spot is quiet all night. A refused one is quiet until the frame that's named, and then
// has the trouble that's named.
pub spec fn is_true_verdict(logbook: Logbook, track: Track, verdict: Verdict) -> Bool {
  match verdict {
    :clear(room) =>
      is_quiet_night(logbook, track) and is_room(logbook.night, logbook.fleet, track, room)
    :refused(frame, trouble) => 0 <= frame < logbook.night.frames.size
      and every earlier in 0..frame { is_quiet(logbook, track, earlier) }
      and is_in(trouble, logbook, track, frame)
  }
}

fn judge(logbook: Logbook, track: Track) -> Verdict {
  require track.poses.size == logbook.night.frames.size

  claim (result is :clear(_)) == is_quiet_night(logbook, track)
  claim is_true_verdict(logbook, track, result)

  for frame in 0..logbook.night.frames.size {
    if newcomer_trouble(logbook, track, frame) is some(trouble) { return :refused(frame, trouble) }
  }

  all_night = Spell { first: 0, last: logbook.night.frames.size - 1 }
  var room = F64.infinity()
  for i, neighbor in logbook.fleet {
    invariant is_room(logbook.night, logbook.fleet[..i], track, room)

    room = min(room, least_gap(neighbor, track, all_night))
  }

  :clear(room)
}

// The clear spots, with the roomiest first. Of two with the same room, the one tried first wins.
pub fn ranked(trials: [Trial]) -> List<Trial> {
  claim result.size == trials.count(trial => trial.verdict is :clear(_))
  claim every trial in result { trial.verdict is :clear(_) }
  claim every i in 1..result.size { not (result[i].room() > result[i - 1].room()) }

  trials.filter(trial => trial.verdict is :clear(_)).sorted_by(trial => -trial.room())
}

fn Trial.room(self) -> F64 {
  if @verdict is :clear(room) { room } else { 0.0 }
}

// This trial is clear. No other clear one has more room, and no earlier one has as much.
pub spec fn is_roomiest(trials: [Trial], best: Int) -> Bool {
  trials[best].verdict is :clear(most) and every i, trial in trials {
    if trial.verdict is :clear(room) { not (room > most) and (i >= best or room != most) }
  }
}

fn find_roomiest(trials: [Trial]) -> Int? {
  claim (result is not none) == trials.any(trial => trial.verdict is :clear(_))
  claim if result is some(best) { 0 <= best < trials.size and is_roomiest(trials, best) }

  var found: Int? = none
  for i, trial in trials {
    invariant (found is not none) == trials[..i].any(tried => tried.verdict is :clear(_))
    invariant if found is some(best) { 0 <= best < i and is_roomiest(trials[..i], best) }

    if trial.verdict is not :clear(_) { continue }
    if found is some(best) and not (trial.room() > trials[best].room()) { continue }
    found = i
  }

  found
}

// The roomiest clear spot, if any is clear.
pub spec fn is_best_spot(trials: [Trial], spot: Position?) -> Bool {
  (spot is not none) == trials.any(trial => trial.verdict is :clear(_))
    and if spot is some(anchor) {
      any best, trial in trials { is_roomiest(trials, best) and trial.anchor == anchor }
    }
}

pub fn best_spot(trials: [Trial]) -> Position? {
  claim is_best_spot(trials, result)

  trials[try find_roomiest(trials)].anchor
}

// What becomes of her at one spot in one night.
pub fn verdict_at(logbook: Logbook, boat: Boat, spot: Position) -> Verdict {
  claim (result is :clear(_)) == is_quiet_night(logbook, simulate(logbook.night, boat, spot))
  claim is_true_verdict(logbook, simulate(logbook.night, boat, spot), result)

  judge(logbook, simulate(logbook.night, boat, spot))
}

// The night at `index` has a say, since none before it refuses the spot.
pub spec fn Trial.reaches(self, index: Int) -> Bool { @verdict is :clear(_) or index <= @night }

// The night that it names has its verdict. Any other that it reaches is clear, with no less room.
pub spec fn Trial.agrees_with(self, index: Int, verdict: Verdict) -> Bool {
  if index == @night { return identical(verdict, @verdict) }

  verdict is :clear(here) and if @verdict is :clear(room) { not (here < room) }
}

// Tries every spot in the forecast's night.
pub fn try_all(logbook: Logbook, boat: Boat, spots: [Position]) -> List<Trial> {
  claim result.size == spots.size
  claim every i, trial in result {
    trial.anchor == spots[i]
      and trial.night == 0
      and identical(trial.verdict, verdict_at(logbook, boat, spots[i]))
  }

  parallel.map(spots, anchor => {
    Trial { anchor, verdict: verdict_at(logbook, boat, anchor), night: 0 }
  })
}

// Tries the spots that are still clear in a later night. Most are refused by then, so this is far
// quicker than the first.
pub fn retry(trials: [Trial], index: Int, logbook: Logbook, boat: Boat) -> List<Trial> {
  parallel.map(trials, trial => {
    :clear(room) = trial.verdict else return trial
    verdict = verdict_at(logbook, boat, trial.anchor)
    if verdict is :clear(here) and not (here < room) { return trial }

    Trial { ..trial, verdict, night: index }
  })
}
