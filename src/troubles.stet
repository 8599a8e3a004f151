// The kinds of trouble that a boat can be in, and when she's in each. A `boat` or a `neighbor` is a
// place in the fleet.
import parallel
import ./approaches { is_close }
import ./logbook { Logbook }
import ./spells { Spell }
import ./track { Track }

pub type Trouble = aground | close_to(neighbor: Int) | drags | off_chart

// Each of the next four gives the runs of frames in which one of the fleet has that trouble.

pub fn aground_spells(logbook: Logbook, boat: Int) -> List<Spell> {
  logbook.fleet[boat].groundings(logbook.night)
}

pub fn dragging_spells(logbook: Logbook, boat: Int) -> List<Spell> {
  track = logbook.fleet[boat]
  logbook.night.when(frame => track.is_dragging(frame))
}

pub fn off_chart_spells(logbook: Logbook, boat: Int) -> List<Spell> {
  track = logbook.fleet[boat]
  logbook.night.when(frame => track.is_off_chart(logbook.night, frame))
}

// Approaches that overlap, to different neighbors, make one run.
pub fn close_spells(logbook: Logbook, boat: Int) -> List<Spell> {
  logged = logbook.approaches_of(boat)
  logbook.night.when(frame => logged.any(entry => entry.frames.has(frame)))
}

// The troubles that this boat could have, in the report's order. A close approach is listed under
// the earlier of its two boats.
pub fn possible_troubles(boat: Int, fleet_size: Int) -> List<Trouble> {
  var troubles = List<Trouble>()
  for neighbor in boat + 1..fleet_size { troubles.push(:close_to(neighbor)) }
  troubles + [:drags, :aground, :off_chart]
}

// The troubles that each boat has at some time in the night, in the fleet's order.
pub fn fleet_troubles(logbook: Logbook) -> List<List<Trouble>> {
  size = logbook.fleet.size
  parallel.filled_by(size, boat => {
    logged = logbook.approaches_of(boat)
    possible_troubles(boat, size).filter(trouble => match trouble {
      :close_to(neighbor) => logged.any(entry => entry.other == neighbor)
      :drags => not dragging_spells(logbook, boat).is_empty()
      :aground => not aground_spells(logbook, boat).is_empty()
      :off_chart => not off_chart_spells(logbook, boat).is_empty()
    })
  })
}

// The trouble that a newcomer has in one frame. If she has several, it's the first of these.
pub fn newcomer_trouble(logbook: Logbook, track: Track, frame: Int) -> Trouble? {
  if track.is_aground(logbook.night, frame) { return :aground }

  nearby = logbook.fleet.find_where(neighbor => is_close(neighbor, track, frame, logbook.close_m))
  if nearby is some(neighbor) { return :close_to(neighbor) }
  if track.is_dragging(frame) { return :drags }

  // Nobody knows the depth there, so nobody can say that she'd float.
  if track.is_off_chart(logbook.night, frame) { return :off_chart }

  none
}
