// Where a boat is in each frame, and what can be measured from that.
import ./boat { Boat }
import ./night { Night }
import ./position { Position, Vector, tidy }
import ./seabed { Shoal }
import ./spells { Spell }

// An anchor is lifted when the water is deeper than its chain is long.
pub type Grip = holding | dragging | lifted

// `heading` is a unit vector from stern to bow, and `pull` is in newtons.
pub data Pose { anchor: Position, bow: Position, heading: Vector, pull: F64, grip: Grip }

// A boat, and her pose in each frame. Her `chain_m` is the length that she let out.
pub data Track { boat: Boat, poses: List<Pose> }

// The point on her centerline that's this far behind the bow.
pub fn Pose.aft(self, distance: F64) -> Vector { @bow.point() - @heading * distance }

pub fn Pose.span(self) -> F64 { (@bow.point() - @anchor.point()).length() }

// The shallowest point under her centerline, and how far that is behind the bow.
pub fn shoal_under(night: Night, boat: Boat, pose: Pose) -> Shoal {
  night.seabed.shallowest(pose.bow.point(), -pose.heading, boat.length_m)
}

// The least water under her keel, anywhere from bow to stern.
pub fn clearance(night: Night, boat: Boat, pose: Pose, frame: Int) -> F64 {
  spec shoal = night.seabed.shallowest(pose.bow.point(), -pose.heading, boat.length_m)
  claim identical(result, tidy(shoal.depth + night.frames[frame].tide - boat.draft_m))

  water_under_keel(boat, shoal_under(night, boat, pose).depth, night.frames[frame].tide)
}

pub fn water_under_keel(boat: Boat, depth: F64, tide: F64) -> F64 {
  tidy(depth + tide - boat.draft_m)
}

pub fn Track.is_aground(self, night: Night, frame: Int) -> Bool {
  clearance(night, @boat, @poses[frame], frame) < 0.0
}

// The least water under her keel in any frame of the night.
pub fn Track.least_clearance(self, night: Night) -> F64 {
  claim every frame in 0..night.frames.size {
    not (clearance(night, @boat, @poses[frame], frame) < result)
  }

  claim if result < F64.infinity() {
    any frame in 0..night.frames.size { clearance(night, @boat, @poses[frame], frame) == result }
  }

  night.range(frame => clearance(night, @boat, @poses[frame], frame)).0
}

// Each time that she's aground, from the frame when she touches to the last before she floats.
pub fn Track.groundings(self, night: Night) -> List<Spell> {
  claim every frame in 0..night.frames.size {
    result.count(spell => spell.has(frame))
      == if clearance(night, @boat, @poses[frame], frame) < 0.0 { 1 } else { 0 }
  }

  claim every spell in result {
    0 <= spell.first <= spell.last < night.frames.size
      and (spell.first == 0 or not @is_aground(night, spell.first - 1))
      and (spell.last == night.frames.size - 1 or not @is_aground(night, spell.last + 1))
  }

  night.when(frame => @is_aground(night, frame))
}

// A lifted anchor counts as dragging.
pub fn Track.is_dragging(self, frame: Int) -> Bool { @poses[frame].grip is not :holding }

pub fn Track.is_off_chart(self, night: Night, frame: Int) -> Bool {
  pose = @poses[frame]
  not (night.seabed.covers(pose.bow.point()) and night.seabed.covers(pose.aft(@boat.length_m)))
}
