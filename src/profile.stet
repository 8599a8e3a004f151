// Where the bottom, the anchor and the bow are from the side. A point is meters along from the
// anchor, first to her bow and then down her hull, and meters above chart datum.
import ./boat { Boat }
import ./drawing { xy }
import ./night { Night }
import ./position { Vector, mix }
import ./track { Pose, clearance, shoal_under }

// Each stretch of the bottom is drawn in this many even steps.
pub const floor_steps = 8

pub fn floor_at(night: Night, pose: Pose, along: F64) -> Vector {
  span = pose.span()
  point = if along < span {
    pose.anchor.point().mix(pose.bow.point(), along / span)
  } else {
    pose.aft(along - span)
  }

  xy(along, -night.seabed.depth(point))
}

pub fn floor_between(night: Night, pose: Pose, from: F64, to: F64) -> List<Vector> {
  List.filled_by(
    floor_steps + 1,
    i => floor_at(night, pose, mix(from, to, F64(i) / F64(floor_steps))),
  )
}

// The bottom from the anchor to `edge`. It also passes through her shoal, so that no rock she's on
// is missed, and under her stern, so that no bank astern is drawn rising through her keel.
pub fn floor_line(night: Night, boat: Boat, pose: Pose, edge: F64) -> List<Vector> {
  bow = pose.span()
  shoal = shoal_under(night, boat, pose)
  var floor = floor_between(night, pose, 0.0, bow) + floor_between(night, pose, bow, edge)
  floor.push(xy(bow + shoal.along, -shoal.depth))
  floor.push(floor_at(night, pose, bow + boat.length_m))
  floor.sort_by(point => point.x)
  floor
}

pub fn anchor_at(night: Night, boat: Boat, pose: Pose, frame: Int) -> Vector {
  xy(0.0, max(-night.seabed.depth(pose.anchor.point()), night.frames[frame].tide - boat.chain_m))
}

// Her bow at the waterline. She's left standing on her keel as the tide falls away.
pub fn bow_at(night: Night, boat: Boat, pose: Pose, frame: Int) -> Vector {
  xy(pose.span(), night.frames[frame].tide - min(clearance(night, boat, pose, frame), 0.0))
}

// The view takes in her anchor, her keel, and the bottom under her as far down as her chain
// reaches.
pub fn lowest_in_sight(night: Night, boat: Boat, pose: Pose, frame: Int) -> F64 {
  tide = night.frames[frame].tide
  under_her = max(-shoal_under(night, boat, pose).depth, tide - max(boat.chain_m, boat.draft_m))
  min(anchor_at(night, boat, pose, frame).y, under_her)
}
