// What keeps a boat and her anchor together: the rules for both ends of her chain, and how each is
// brought back in reach of the other.
import ./boat { Boat }
import ./night { Night }
import ./position { Position, is_within_reach, millimeters, taut_span, tether }
import ./track { Pose, Track }

pub spec fn is_tethered(night: Night, boat: Boat, pose: Pose, frame: Int) -> Bool {
  depth = night.depth_over(pose.anchor, frame)
  is_within_reach(pose.bow, pose.anchor, millimeters(boat.chain_m), depth)
}

// What her anchor does in a frame that it began at `lay`. On the bottom, it moves only if it's
// logged as dragging, with the chain pulling at its full hold. No pull is ever more than that.
pub spec fn obeys_hold(night: Night, boat: Boat, lay: Position, pose: Pose, frame: Int) -> Bool {
  is_on_bottom = night.depth_over(lay, frame) < millimeters(boat.chain_m)
  hold = boat.hold_kg * 9.81
  match pose.grip {
    :holding => is_on_bottom and pose.anchor == lay and not (pose.pull > hold)
    :dragging => is_on_bottom and pose.pull == hold
    :lifted => not is_on_bottom and pose.anchor == pose.bow and pose.pull == 0.0
  }
}

// She anchored at `anchor`, and her chain and her anchor keep their rules in every frame.
pub spec fn is_anchored(night: Night, track: Track, anchor: Position) -> Bool {
  poses = track.poses
  poses.size == night.frames.size
    and poses[0].anchor == anchor
    and every frame, pose in poses { is_tethered(night, track.boat, pose, frame) }
    and every frame, pose in poses {
      obeys_hold(night, track.boat, poses[max(frame - 1, 0)].anchor, pose, frame)
    }
}

// Her bow, drawn in toward her anchor if her chain wouldn't reach.
pub fn tethered_bow(night: Night, boat: Boat, pose: Pose, frame: Int) -> Position {
  tether(pose.bow, pose.anchor, millimeters(boat.chain_m), night.depth_over(pose.anchor, frame))
}

// An anchor that has dragged into deeper water may be beyond her chain's reach there. It can't hold
// any more than it already has, so it slides on toward her, to the first place that's in reach.
pub fn slide_into_reach(
  night: Night,
  boat: Boat,
  from: Position,
  bow: Position,
  frame: Int,
) -> Position {
  chain = millimeters(boat.chain_m)
  if tether(bow, from, chain, night.depth_over(from, frame)) == bow { return from }

  // The anchor comes along the straight line to her bow, and `span` is how far it still is from
  // her.
  var span = millimeters((from.point() - bow.point()).length())
  while span > 0 {
    anchor = bow.step_toward(from, span)
    var stride = span - taut_span(chain, night.depth_over(anchor, frame))
    if stride <= 0 { return anchor }

    // That stride suits a level bottom. It's cut short if any ground on the way could be in reach
    // sooner.
    while stride > 1 {
      least = night.least_depth_between(anchor, bow.step_toward(from, span - stride), frame)
      if taut_span(chain, least) <= span - stride { break }
      stride /= 2
    }

    span -= stride
  }

  bow
}
