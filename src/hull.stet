// The water between two boats. A hull is taken as an oblong of her length and beam with round ends.
import ./position { Vector, tidy }

// Everything within `radius` of the line from `fore` to `aft`.
pub type Hull { fore: Vector, aft: Vector, radius: F64 }

spec fn is_in_range(bow: Vector, heading: Vector, length: F64, beam: F64) -> Bool {
  bow.x.abs() <= 1e8
    and bow.y.abs() <= 1e8
    and heading.x.abs() <= 2.0
    and heading.y.abs() <= 2.0
    and 0.1 <= beam <= 100.0
    and 1.0 <= length <= 500.0
}

spec fn is_same_place(one: Vector, other: Vector) -> Bool {
  (one.x - other.x).abs() <= 1e-6 and (one.y - other.y).abs() <= 1e-6
}

pub fn Hull.new(bow: Vector, heading: Vector, length: F64, beam: F64) -> Hull {
  // Her round ends reach just to her bow and her stern.
  claim if is_in_range(bow, heading, length, beam) {
    result.radius == beam / 2.0
      and is_same_place(result.fore + heading * result.radius, bow)
      and is_same_place(result.aft - heading * result.radius, bow - heading * length)
  }

  radius = beam / 2.0
  Hull { fore: bow - heading * radius, aft: bow - heading * (length - radius), radius }
}

// In meters, and 0 if they touch or overlap.
pub fn Hull.gap(self, other: Hull) -> F64 {
  if @separates_ends_of(other) and other.separates_ends_of(self) { return 0.0 }

  squared = min(
    min(@distance_squared(other.fore), @distance_squared(other.aft)),
    min(other.distance_squared(@fore), other.distance_squared(@aft)),
  )
  max(tidy(squared.sqrt() - (@radius + other.radius)), 0.0)
}

// The margin keeps rounding from making two boats in line ahead seem to cross.
fn Hull.separates_ends_of(self, other: Hull) -> Bool {
  line = @aft - @fore
  fore_side = line.cross(other.fore - @fore)
  aft_side = line.cross(other.aft - @fore)
  min(fore_side, aft_side) < -1e-6 and max(fore_side, aft_side) > 1e-6
}

fn Hull.distance_squared(self, point: Vector) -> F64 {
  line = @aft - @fore
  offset = point - @fore
  along = offset.dot(line)
  if along <= 0.0 { return offset.length_squared() }

  (offset - line * min(along / line.length_squared(), 1.0)).length_squared()
}
