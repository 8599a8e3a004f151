// How the bottom holds a boat, and where she sticks on it.
import ./boat { Boat }
import ./night { Night }
import ./position { Position, mix, turn, turned }
import ./sweep { Centerline, Sweep }
import ./tackle { tethered_bow }
import ./track { Pose, clearance, water_under_keel }

// The keel sinks this many meters into the bottom before she's stuck fast.
pub const mud_depth = 0.1

// This finds where she sticks to within a millimeter, in a move of up to 10 m.
pub const share_tolerance = 1e-4

// And this does so in the fastest move that any weather gives.
const strike_tolerance = 1e-7

// From 1 if she's afloat to 0 if she's stuck fast. She sinks ever more slowly, so the last
// millimeter counts as stuck, or she'd never get there.
pub fn freedom_at(under_keel: F64) -> F64 {
  if under_keel <= 0.001 - mud_depth { 0.0 } else { min(1.0 + under_keel / mud_depth, 1.0) }
}

fn is_stuck(night: Night, boat: Boat, pose: Pose, frame: Int) -> Bool {
  freedom_at(clearance(night, boat, pose, frame)) == 0.0
}

// How much of a move she makes before she's stuck fast, up to the share that she's free to make. On
// a steep bank, all of that could carry her meters up.
pub fn share_before_stuck(most: F64, tolerance: F64, clearance_after: fn(F64) -> F64) -> F64 {
  if clearance_after(most) >= -mud_depth { return most }

  var low = 0.0, high = most
  while high - low > tolerance {
    middle = (low + high) / 2.0
    if clearance_after(middle) >= -mud_depth { low = middle } else { high = middle }
  }

  low
}

// Most moves are nowhere near ground that she could stick on, and need no closer look.
pub fn is_near_shoal(night: Night, boat: Boat, from: Pose, to: Pose, frame: Int) -> Bool {
  end = Pose { ..to, bow: tethered_bow(night, boat, to, frame) }
  depth = sweep_between(boat, from, end).least_depth_nearby(night.seabed)
  water_under_keel(boat, depth, night.frames[frame].tide) < -mud_depth
}

// Where she sticks on the way from one pose to the next, if she does, even with both of them
// afloat.
pub fn find_strike(night: Night, boat: Boat, from: Pose, to: Pose, frame: Int) -> Pose? {
  end = Pose { ..to, bow: tethered_bow(night, boat, to, frame) }
  share = share_before_strike(night, boat, from, frame, part => partway(from, end, part))
  if share == 1.0 { return none }

  // Her bow moves by whole millimeters, which on a steep rock can leave her short of being stuck.
  // A slight turn into it takes up the rest.
  short = partway(from, end, share)
  if is_stuck(night, boat, short, frame) { return short }
  for degrees in [1.0, -1.0] {
    turning = share_before_strike(night, boat, from, frame, part => pivoted(short, degrees * part))
    wedged = pivoted(short, degrees * turning)
    if is_stuck(night, boat, wedged, frame) { return wedged }
  }

  // That's no help if she meets it head on, so she goes the next millimeter.
  over = partway(from, end, share + strike_tolerance)
  if is_stuck(night, boat, over, frame) { over } else { short }
}

// How far along a range of poses, from 0 to 1, she can get without sticking on the way there.
fn share_before_strike(
  night: Night,
  boat: Boat,
  from: Pose,
  frame: Int,
  pose_at: fn(F64) -> Pose,
) -> F64 {
  share_before_stuck(1.0, strike_tolerance, part => {
    depth = sweep_between(boat, from, pose_at(part)).least_depth(night.seabed)
    water_under_keel(boat, depth, night.frames[frame].tide)
  })
}

fn sweep_between(boat: Boat, from: Pose, to: Pose) -> Sweep {
  Sweep {
    from: Centerline { bow: from.bow.point(), heading: from.heading, length: boat.length_m },
    to: Centerline { bow: to.bow.point(), heading: to.heading, length: boat.length_m },
  }
}

// Her bow is rounded toward her anchor, so that the rounding can't strain her chain.
fn partway(from: Pose, to: Pose, share: F64) -> Pose {
  east = mix(F64(from.bow.east - from.anchor.east), F64(to.bow.east - from.anchor.east), share)
  north = mix(F64(from.bow.north - from.anchor.north), F64(to.bow.north - from.anchor.north), share)
  Pose {
    ..pivoted(from, turn(from.heading, to.heading) * share),
    bow: Position {
      east: from.anchor.east + east.to_int_clamped(),
      north: from.anchor.north + north.to_int_clamped(),
    },
  }
}

fn pivoted(pose: Pose, degrees: F64) -> Pose {
  Pose { ..pose, heading: turned(pose.heading, degrees) }
}
