// Moves one boat through the night. Her mass is at her bow, where the chain pulls, and her hull
// swings behind it like a weathervane. Boats don't push each other, so each is simulated alone.
import ./boat { Boat, Resistance }
import ./ground {
  find_strike, freedom_at, is_near_shoal, mud_depth, share_before_stuck, share_tolerance,
}
import ./night { Conditions, Night, frame_length }
import ./position { Position, Vector, turn, turned }
import ./start { settle }
import ./tackle { is_anchored, is_tethered, obeys_hold, slide_into_reach, tethered_bow }
import ./track { Pose, Track, clearance }

const frame_seconds = frame_length.float_seconds()

// She drops her anchor, lets out her chain, and keeps that length all night.
pub fn simulate(night: Night, boat: Boat, anchor: Position) -> Track {
  claim identical(result.boat, boat.anchored_at(night, anchor))
  claim result.boat.chain_m <= boat.chain_m
  claim is_anchored(night, result, anchor)

  ride_out(night, boat.anchored_at(night, anchor), anchor)
}

// A boat swings just as she would with no scope, and with the length that she let out as her
// `chain_m`.
pub proof fn swings_as_on_fixed_chain(night: Night, boat: Boat, anchor: Position) {
  require simulate(night, boat, anchor) returns _

  spec track = simulate(night, boat, anchor)
  spec fixed = Boat { ..boat, scope: none, chain_m: track.boat.chain_m }
  claim identical(simulate(night, fixed, anchor), track)
}

fn ride_out(night: Night, boat: Boat, anchor: Position) -> Track {
  claim identical(result.boat, boat) and result.poses.size == night.frames.size
  claim result.poses[0].anchor == anchor

  // No boat gets farther from her anchor than her chain allows at that depth.
  claim every frame, pose in result.poses { is_tethered(night, boat, pose, frame) }

  // Her anchor stays where it is, unless it's pulled at its full hold or is off the bottom.
  claim every frame, pose in result.poses {
    obeys_hold(night, boat, result.poses[max(frame - 1, 0)].anchor, pose, frame)
  }

  resistance = boat.resistance()
  var pose = settle(night, boat, anchor), velocity = Vector.zero(), poses = List<Pose>()
  for frame in 0..night.frames.size {
    invariant poses.size == frame
      and anchor == if frame == 0 { pose.anchor } else { poses[0].anchor }
    invariant if frame == 0 {
      obeys_hold(night, boat, anchor, pose, 0)
    } else {
      pose.anchor == poses[frame - 1].anchor
    }

    if frame > 0 {
      advance(edit pose, edit velocity, night, frame, boat, resistance)
    }

    // The solver already keeps her in reach, apart from its rounding.
    pose.bow = tethered_bow(night, boat, pose, frame)
    poses.push(pose)
  }

  Track { boat, poses }
}

// How the air and the water alone would move her in a frame. `response` is the speed that one
// newton adds in that frame.
data Surge { heading: Vector, velocity: Vector, response: F64 }

fn Surge.new(
  night: Night,
  frame: Int,
  boat: Boat,
  resistance: Resistance,
  pose: Pose,
  velocity: Vector,
  freedom: F64,
) -> Surge {
  conditions = night.frames[frame]
  heading = swing(pose.heading, boat.length_m, resistance, conditions, frame_seconds * freedom)

  // Counting the damping as more mass keeps a light boat from overshooting.
  load = resistance.load(conditions, velocity)
  response = freedom * frame_seconds / (boat.weight_kg + load.damping * frame_seconds)
  Surge { heading, velocity: velocity * freedom + load.force * response, response }
}

// Her anchor is on the bottom, and it would take more than its stated hold to stop this surge.
spec fn exceeds_hold(night: Night, frame: Int, boat: Boat, pose: Pose, surge: Surge) -> Bool {
  chain = boat.chain(night.depth_over(pose.anchor, frame)) else return false
  offset = pose.bow.point() + surge.velocity * frame_seconds - pose.anchor.point()
  give = surge.response * frame_seconds
  distance = offset.length() - rounding_allowance(night, boat, pose, frame, give)
  chain.needs_more_than(boat.hold_kg * 9.81, distance, give)
}

// Moves her through one frame. The bottom holds her back as her keel sinks in, and by more than
// that if she'd otherwise be carried past the place where she sticks. A rock on the way stops her
// dead.
fn advance(
  edit pose: Pose,
  edit velocity: Vector,
  night: Night,
  frame: Int,
  boat: Boat,
  resistance: Resistance,
) {
  claim obeys_hold(night, boat, (old pose).anchor, pose, frame)

  (before, way) = (pose, velocity)
  freedom = freedom_at(clearance(night, boat, pose, frame))
  move(edit pose, edit velocity, night, frame, boat, resistance, freedom)
  if freedom == 0.0 or not is_near_shoal(night, boat, before, pose, frame) { return }

  if clearance(night, boat, pose, frame) < -mud_depth {
    share = share_before_stuck(freedom, share_tolerance, part => {
      var tried = copy before, tried_way = copy way
      move(edit tried, edit tried_way, night, frame, boat, resistance, part)
      clearance(night, boat, tried, frame)
    })

    // If that leaves her afloat, the bank is too steep to slow her, and she strikes it.
    var slowed = copy before, slowed_way = copy way
    move(edit slowed, edit slowed_way, night, frame, boat, resistance, share)
    if clearance(night, boat, slowed, frame) < 0.0 {
      pose = slowed
      velocity = slowed_way
    }
  }

  if find_strike(night, boat, before, pose, frame) is some(stuck) {
    // The pull and the grip were solved for a place that she never reached. With no freedom, a move
    // leaves her where she's stuck, takes all her way off, and solves them again there.
    pose = stuck
    move(edit pose, edit velocity, night, frame, boat, resistance, freedom: 0.0)
  }
}

// One frame of wind, current and chain. `freedom` is the share of that move which the bottom
// allows.
fn move(
  edit pose: Pose,
  edit velocity: Vector,
  night: Night,
  frame: Int,
  boat: Boat,
  resistance: Resistance,
  freedom: F64,
) {
  // An anchor on the bottom drags when its stated hold is exceeded, and only then.
  claim (pose.grip is :dragging) == exceeds_hold(
    night,
    frame,
    boat,
    old pose,
    Surge(night, frame, boat, resistance, old pose, old velocity, freedom),
  )
  claim obeys_hold(night, boat, (old pose).anchor, pose, frame)

  surge = Surge(night, frame, boat, resistance, pose, velocity, freedom)
  pose.heading = surge.heading
  velocity = surge.velocity
  unchecked = pose.bow.point() + velocity * frame_seconds

  chain = boat.chain(night.depth_over(pose.anchor, frame)) else {
    bow = Position.nearest(unchecked)
    pose = Pose { ..pose, anchor: bow, bow, pull: 0.0, grip: :lifted }
    return
  }

  offset = unchecked - pose.anchor.point()
  outward = offset.normalize_or_zero()
  give = surge.response * frame_seconds
  distance = offset.length() - rounding_allowance(night, boat, pose, frame, give)
  pose = match chain.strain(distance, give, boat.hold(), pose.pull) {
    :holds(pull) => Pose { ..pose, pull, grip: :holding }
    :drags => Pose { ..pose, pull: boat.hold(), grip: :dragging }
  }

  velocity -= outward * (pose.pull * surge.response)
  pose.bow = Position.nearest(pose.bow.point() + velocity * frame_seconds)
  if pose.grip is :dragging {
    eased = Position.nearest(pose.bow.point() - outward * chain.span(pose.pull))
    pose.anchor = slide_into_reach(night, boat, eased, pose.bow, frame)
  }
}

// Her bow is kept to the nearest millimeter. When she's too firmly stuck to give that much, the
// rounding alone could pass for a pull above the hold. So it's allowed for, unless the tide has
// really left the chain too short.
fn rounding_allowance(night: Night, boat: Boat, pose: Pose, frame: Int, give: F64) -> F64 {
  claim if 0.0 <= give <= 1e6 { 0.0 <= result <= 0.001 }

  allowance = 0.001 - give * boat.hold()
  if allowance <= 0.0 { return 0.0 }

  if tethered_bow(night, boat, pose, frame) == pose.bow { allowance } else { 0.0 }
}

// Turns her bow toward the load. It takes about as long as drifting her own length would.
fn swing(
  heading: Vector,
  length: F64,
  resistance: Resistance,
  conditions: Conditions,
  seconds: F64,
) -> Vector {
  force = resistance.push(conditions) else return heading
  drift = (force.length() / resistance.water).sqrt() * seconds

  // Pushed from dead astern, she could go either way. She goes clockwise, or rounding would choose.
  shorter = turn(heading, -force)
  degrees = if shorter <= 1e-6 - 180.0 { shorter + 360.0 } else { shorter }
  turned(heading, degrees * drift / (drift + length))
}
