// The kinds of trouble that a boat can be in, and when she's in each. A `boat` or a `neighbor` is a
// place in the fleet.
import parallel
import ./approaches { is_close }
import ./logbook { Logbook }
import ./spells { Spell }
import ./track { Track }

pub type Trouble = aground | close_to(neighbor: Int) | drags | off_chart

// The runs of frames in which one of the fleet has this trouble. A close approach is listed under
// the earlier of its two boats.
pub fn Trouble.spells(self, logbook: Logbook, boat: Int) -> List<Spell> {
  (night, track) = (logbook.night, logbook.fleet[boat])
  match self {
    :aground => track.groundings(night)
    :close_to(neighbor) => logbook.approaches
      .filter(entry => entry.one == boat and entry.other == neighbor)
      .map(entry => entry.frames)
    :drags => night.when(frame => track.is_dragging(frame))
    :off_chart => night.when(frame => track.is_off_chart(night, frame))
  }
}

// The runs of frames in which she's close to any neighbor at all.
pub fn close_spells(logbook: Logbook, boat: Int) -> List<Spell> {
  logged = logbook.approaches_of(boat)
  logbook.night.when(frame => logged.any(entry => entry.frames.has(frame)))
}

// The troubles that this boat could have, in the report's order.
pub fn possible_troubles(boat: Int, fleet_size: Int) -> List<Trouble> {
  var troubles = List<Trouble>()
  for neighbor in boat + 1..fleet_size { troubles.push(:close_to(neighbor)) }
  troubles + [:drags, :aground, :off_chart]
}

// The troubles that each boat has at some time in the night, in the fleet's order.
pub fn fleet_troubles(logbook: Logbook) -> List<List<Trouble>> {
  size = logbook.fleet.size
  parallel.filled_by(size, boat => {
    possible_troubles(boat, size).filter(trouble => not trouble.spells(logbook, boat).is_empty())
  })
}

// The trouble that a newcomer has in one frame. If she has several, it's the first of these.
pub fn newcomer_trouble(logbook: Logbook, track: Track, frame: Int) -> Trouble? {
  if track.is_aground(logbook.night, frame) { return :aground }

  nearby = logbook.fleet.find_where(neighbor => is_close(neighbor, track, frame, logbook.close_m))
  if nearby is some(neighbor) { return :close_to(neighbor) }
  if track.is_dragging(frame) { return :drags }

  // Nobody knows the depth there, so nobody can say that she'd float.
  if track.is_off_chart(logbook.night, frame) { return :off_chart }

  none
}
