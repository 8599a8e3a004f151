// Judges a spot for one more boat in one night, by simulating her whole night there.
import ./approaches { gap, is_close, least_gap }
import ./boat { Boat }
import ./logbook { Logbook }
import ./motion { simulate }
import ./night { Night }
import ./position { Position, Vector }
import ./seabed { Seabed }
import ./spells { Spell }
import ./track { Track }
import ./troubles { Trouble, newcomer_trouble }

// About this many spots are tried when the instructor lists none.
const grid_size = 400.0

pub type Verdict =
  | clear(room: F64)  // The least gap to any neighbor all night, which is infinite if there's none.
  | refused(frame: Int, trouble: Trouble)  // The first thing to go wrong.

// Spots a whole number of meters apart that cover the chart, from its southwest corner.
pub fn grid(seabed: Seabed) -> List<Position> {
  extent = seabed.extent()
  step = min((extent.x * extent.y / grid_size).sqrt(), min(extent.x, extent.y)).ceil()
  var found = List<Position>(), north = (step / 2.0).floor()
  while north < extent.y {
    var east = (step / 2.0).floor()
    while east < extent.x {
      found.push(Position.nearest(Vector { x: east, y: north }))
      east += step
    }

    north += step
  }

  found
}

spec fn is_quiet(logbook: Logbook, track: Track, frame: Int) -> Bool {
  not track.is_aground(logbook.night, frame)
    and every neighbor in logbook.fleet { not is_close(neighbor, track, frame, logbook.close_m) }
    and track.poses[frame].grip is :holding
    and not track.is_off_chart(logbook.night, frame)
}

pub spec fn is_quiet_night(logbook: Logbook, track: Track) -> Bool {
  every frame in 0..logbook.night.frames.size { is_quiet(logbook, track, frame) }
}

spec fn is_in(trouble: Trouble, logbook: Logbook, track: Track, frame: Int) -> Bool {
  match trouble {
    :aground => track.is_aground(logbook.night, frame)
    :close_to(neighbor) => 0 <= neighbor < logbook.fleet.size
      and is_close(logbook.fleet[neighbor], track, frame, logbook.close_m)
    :drags => track.poses[frame].grip is not :holding
    :off_chart => track.is_off_chart(logbook.night, frame)
  }
}

// No neighbor is ever nearer than `room`, and one of them is that near in some frame.
spec fn is_room(night: Night, fleet: [Track], track: Track, room: F64) -> Bool {
  every neighbor in fleet {
    every frame in 0..night.frames.size { not (gap(neighbor, track, frame) < room) }
  }
    and if room < F64.infinity() {
      any neighbor in fleet {
        any frame in 0..night.frames.size { gap(neighbor, track, frame) == room }
      }
    }
}

// A clear spot is quiet all night. A refused one is quiet until the frame that's named, and then
// has the trouble that's named.
pub spec fn is_true_verdict(logbook: Logbook, track: Track, verdict: Verdict) -> Bool {
  match verdict {
    :clear(room) =>
      is_quiet_night(logbook, track) and is_room(logbook.night, logbook.fleet, track, room)
    :refused(frame, trouble) => 0 <= frame < logbook.night.frames.size
      and every earlier in 0..frame { is_quiet(logbook, track, earlier) }
      and is_in(trouble, logbook, track, frame)
  }
}

fn judge(logbook: Logbook, track: Track) -> Verdict {
  require track.poses.size == logbook.night.frames.size

  claim (result is :clear(_)) == is_quiet_night(logbook, track)
  claim is_true_verdict(logbook, track, result)

  for frame in 0..logbook.night.frames.size {
    if newcomer_trouble(logbook, track, frame) is some(trouble) { return :refused(frame, trouble) }
  }

  all_night = Spell { first: 0, last: logbook.night.frames.size - 1 }
  var room = F64.infinity()
  for i, neighbor in logbook.fleet {
    invariant is_room(logbook.night, logbook.fleet[..i], track, room)

    room = min(room, least_gap(neighbor, track, all_night))
  }

  :clear(room)
}

// What becomes of her at one spot in one night.
pub fn verdict_at(logbook: Logbook, boat: Boat, spot: Position) -> Verdict {
  claim (result is :clear(_)) == is_quiet_night(logbook, simulate(logbook.night, boat, spot))
  claim is_true_verdict(logbook, simulate(logbook.night, boat, spot), result)

  judge(logbook, simulate(logbook.night, boat, spot))
}
