// The water between two boats. A hull is taken as an oblong of her length and beam with round ends.
import ./position { Vector }

// Everything within `radius` of the line from `fore` to `aft`.
pub type Hull { fore: Vector, aft: Vector, radius: F64 }

pub fn Hull.new(bow: Vector, heading: Vector, length: F64, beam: F64) -> Hull {
  radius = beam / 2.0
  Hull { fore: bow - heading * radius, aft: bow - heading * (length - radius), radius }
}

// In meters, and 0 if they touch or overlap.
pub fn Hull.gap(self, other: Hull) -> F64 {
  if @separates_ends_of(other) and other.separates_ends_of(self) { return 0.0 }

  squared = min(
    min(@distance_squared(other.fore), @distance_squared(other.aft)),
    min(other.distance_squared(@fore), other.distance_squared(@aft)),
  )
  max(squared.sqrt() - (@radius + other.radius), 0.0)
}

// The margin keeps rounding from making two boats in line ahead seem to cross.
fn Hull.separates_ends_of(self, other: Hull) -> Bool {
  line = @aft - @fore
  fore_side = line.cross(other.fore - @fore)
  aft_side = line.cross(other.aft - @fore)
  min(fore_side, aft_side) < -1e-6 and max(fore_side, aft_side) > 1e-6
}

fn Hull.distance_squared(self, point: Vector) -> F64 {
  line = @aft - @fore
  offset = point - @fore
  along = offset.dot(line)
  if along <= 0.0 { return offset.length_squared() }

  (offset - line * min(along / line.length_squared(), 1.0)).length_squared()
}
