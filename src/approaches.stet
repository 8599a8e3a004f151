// The log of close approaches.
import ./hull { Hull }
import ./spells { Spell }
import ./track { Track }

// An approach isn't over until the gap is this many meters more than the limit. Places are kept to
// a millimeter, so a gap that's slowly crossing the limit wavers across it, by up to a centimeter.
const parting_margin = 0.05

// `one` and `other` are the boats' places in the fleet, the earlier first.
pub data Approach { one: Int, other: Int, frames: Spell }

fn hull_at(track: Track, frame: Int) -> Hull {
  pose = track.poses[frame]
  Hull(pose.bow.point(), pose.heading, track.boat.length_m, track.boat.beam_m)
}

pub fn gap(one: Track, other: Track, frame: Int) -> F64 {
  hull_at(one, frame).gap(hull_at(other, frame))
}

pub fn is_close(one: Track, other: Track, frame: Int, limit: F64) -> Bool {
  gap(one, other, frame) < limit
}

pub fn least_gap(one: Track, other: Track, frames: Spell) -> F64 {
  claim every frame in frames.first..=frames.last { not (gap(one, other, frame) < result) }
  claim if result < F64.infinity() {
    any frame in frames.first..=frames.last { gap(one, other, frame) == result }
  }

  var least = F64.infinity()
  for frame in frames.first..=frames.last { least = min(least, gap(one, other, frame)) }
  least
}

// The two are close in the first and the last of these frames, and don't part between them. They do
// part before they're next close.
spec fn is_whole_approach(one: Track, other: Track, limit: F64, frames: Spell) -> Bool {
  0 <= frames.first <= frames.last < one.poses.size
    and is_close(one, other, frames.first, limit)
    and is_close(one, other, frames.last, limit)
    and every frame in frames.first..=frames.last {
      is_close(one, other, frame, limit) or gap(one, other, frame) < limit + parting_margin
    }
    and every later in frames.last + 1..one.poses.size {
      if is_close(one, other, later, limit) {
        any frame in frames.last + 1..later {
          not (gap(one, other, frame) < limit + parting_margin)
        }
      }
    }
}

spec fn is_true_entry(fleet: [Track], limit: F64, entry: Approach) -> Bool {
  0 <= entry.one < entry.other < fleet.size
    and is_whole_approach(fleet[entry.one], fleet[entry.other], limit, entry.frames)
}

spec fn times_logged(entries: [Approach], one: Int, other: Int, frame: Int) -> Int {
  entries.count(entry => entry.one == one and entry.other == other and entry.frames.has(frame))
}

// Whenever these two boats are close, just one entry says so.
spec fn logs_once(entries: [Approach], fleet: [Track], limit: F64, one: Int, other: Int) -> Bool {
  every frame in 0..fleet[one].poses.size {
    if is_close(fleet[one], fleet[other], frame, limit) {
      times_logged(entries, one, other, frame) == 1
    }
  }
}

// Each close approach is logged once, with both boats and its first and last frame.
pub spec fn is_exact_log(entries: [Approach], fleet: [Track], limit: F64) -> Bool {
  every entry in entries { is_true_entry(fleet, limit, entry) } and every b in 0..fleet.size {
    every a in 0..b { logs_once(entries, fleet, limit, a, b) }
  }
}

// Every close approach, in the order that they began.
pub fn log(fleet: [Track], limit: F64) -> List<Approach> {
  claim is_exact_log(result, fleet, limit)

  var entries = List<Approach>()
  for other in 0..fleet.size {
    for one in 0..other {
      // The pairs so far are logged exactly, and no entry is about a later pair.
      invariant every entry in entries { is_true_entry(fleet, limit, entry) }
      invariant every entry in entries { (entry.other, entry.one) < (other, one) }
      invariant every b in 0..other {
        every a in 0..b { logs_once(entries, fleet, limit, a, b) }
      }

      invariant every a in 0..one { logs_once(entries, fleet, limit, a, other) }

      entries.append(log_pair(fleet, limit, one, other))
    }
  }

  entries.sort_by(entry => entry.frames.first)
  entries
}

fn log_pair(fleet: [Track], limit: F64, one: Int, other: Int) -> List<Approach> {
  require 0 <= one < other < fleet.size

  claim every entry in result {
    entry.one == one and entry.other == other and is_true_entry(fleet, limit, entry)
  }

  claim logs_once(result, fleet, limit, one, other)

  gaps = List.filled_by(fleet[one].poses.size, frame => gap(fleet[one], fleet[other], frame))
  spells.find_below(gaps, limit, limit + parting_margin)
    .map(frames => Approach { one, other, frames })
}
