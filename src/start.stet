// Where a boat lies in the night's first frame.
import ./boat { Boat, Resistance }
import ./ground { share_before_stuck, share_tolerance }
import ./night { Night }
import ./position { Position, Vector, toward }
import ./tackle { obeys_hold }
import ./track { Grip, Pose, clearance }

// She falls back in strides, and finishes the one in which she touches unless she sticks sooner.
// With this many, she stops within a thousandth of her chain's length of where she first touched.
const fewest_strides = 1000

// She begins the night having fallen back on her chain, or as far as the first shoal on the way.
pub fn settle(night: Night, boat: Boat, anchor: Position) -> Pose {
  claim result.anchor == anchor and obeys_hold(night, boat, anchor, result, 0)

  resistance = boat.resistance()
  force = resistance.push(night.frames[0]) else Vector.zero()
  heading = first_heading(night, resistance)
  start = Pose { anchor, bow: anchor, heading, pull: 0.0, grip: :holding }
  chain = boat.chain(night.depth_over(anchor, 0)) else return Pose { ..start, grip: :lifted }
  if clearance(night, boat, start, 0) < 0.0 { return start }

  pull = min(force.length(), boat.hold())
  span = chain.span(pull)

  // No stride is longer than she is, so no rock is stepped over.
  strides = (span / boat.length_m).ceil().to_int_clamped(fewest_strides)
  stride = span / F64(strides)
  for i in 0..strides {
    afloat = stride * F64(i)
    if clearance(night, boat, fallen_back(start, afloat + stride), 0) >= 0.0 { continue }

    share = share_before_stuck(1.0, share_tolerance, part => {
      clearance(night, boat, fallen_back(start, afloat + stride * part), 0)
    })

    return fallen_back(start, afloat + stride * share)
  }

  grip: Grip = if force.length() > boat.hold() { :dragging } else { :holding }
  Pose { ..fallen_back(start, span), pull, grip }
}

// Nothing says how she lay before the night, so she faces its first push, or north if it has none.
fn first_heading(night: Night, resistance: Resistance) -> Vector {
  for conditions in night.frames {
    if resistance.push(conditions) is some(force) { return (-force).normalize_or_zero() }
  }

  toward(0.0)
}

fn fallen_back(start: Pose, span: F64) -> Pose {
  Pose { ..start, bow: Position.nearest(start.anchor.point() - start.heading * span) }
}
