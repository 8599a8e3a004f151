// Places in the anchorage. They're kept in whole millimeters, so that the rule about a chain's
// reach is exact. Forces and shapes are worked out as Vectors, in meters.
import vectors { Vec2 }

// x is east, and y is north.
pub type Vector = Vec2<F64>

// Millimeters from the chart's southwest corner.
pub data Position { east: Int, north: Int }

pub fn millimeters(length: F64) -> Int {
  claim if length.abs() <= 1e7 { (F64(result) - 1000.0 * length).abs() <= 0.501 }

  (length * 1000.0).round().to_int() else panic("a length isn't finite")
}

pub fn meters(length: Int) -> F64 { F64(length) / 1000.0 }

// Rounds a measurement to nine places before anything is decided by it, so that numbers which tie
// on paper also tie here. In floats, 1.4 + 0.2 is less than 1.6. Adding zero turns -0 into 0.
pub fn tidy(measurement: F64) -> F64 {
  claim if measurement.abs() <= 1e5 { (result - measurement).abs() <= 1e-9 }

  (measurement * 1e9).round() / 1e9 + 0.0
}

pub fn mix(from: F64, to: F64, share: F64) -> F64 { from + (to - from) * share }

// The unit vector toward a compass bearing, in degrees.
pub fn toward(bearing: F64) -> Vector {
  Vector { x: bearing.to_radians().sin(), y: bearing.to_radians().cos() }
}

// The shorter turn from one direction to another, in degrees clockwise.
pub fn turn(from: Vector, to: Vector) -> F64 { to.cross(from).atan2(from.dot(to)).to_degrees() }

pub fn turned(direction: Vector, degrees_clockwise: F64) -> Vector {
  direction.rotate(toward(90.0 + degrees_clockwise))
}

pub fn Position.nearest(point: Vector) -> Position {
  Position { east: millimeters(point.x), north: millimeters(point.y) }
}

pub fn Position.point(self) -> Vector { Vector { x: meters(@east), y: meters(@north) } }

// The straight line from the anchor up to the bow is no longer than the chain. A chain that's too
// short for the depth hangs straight down.
pub spec fn is_within_reach(bow: Position, anchor: Position, chain: Int, depth: Int) -> Bool {
  east = bow.east - anchor.east
  north = bow.north - anchor.north
  bow == anchor or east * east + north * north + depth * depth <= chain * chain
}

// Where the chain stops a bow that's headed for `wanted`.
pub fn tether(wanted: Position, anchor: Position, chain: Int, depth: Int) -> Position {
  claim is_within_reach(result, anchor, chain, depth)
  claim if is_within_reach(wanted, anchor, chain, depth) { result == wanted }

  if anchor.distance_squared(wanted) <= chain * chain - depth * depth { return wanted }

  anchor.step_toward(wanted, taut_span(chain, depth))
}

// How far a dead straight chain puts the bow from the anchor, rounded down. It's 0 if the chain is
// too short for the depth. All are in millimeters.
pub fn taut_span(chain: Int, depth: Int) -> Int {
  squared = chain * chain - depth * depth
  if squared > 0 { squared.isqrt() } else { 0 }
}

// The place that's `length` millimeters from here on the straight way to `target`, or the target
// itself if that's nearer.
pub fn Position.step_toward(self, target: Position, length: Int) -> Position {
  claim square(result.east - @east) + square(result.north - @north) <= square(length)

  if @distance_squared(target) <= length * length { return target }

  // Every rounding here shortens the step.
  east = target.east - @east
  north = target.north - @north
  distance = @distance_squared(target).isqrt() + 1
  kept_east = east * length / distance
  kept_north = north * length / distance
  proof division_shrinks(east * length, distance)
  proof division_shrinks(north * length, distance)
  proof scaled_fits(east, north, kept_east, kept_north, length, distance)
  Position { east: @east + kept_east, north: @north + kept_north }
}

fn Position.distance_squared(self, other: Position) -> Int {
  east = other.east - @east
  north = other.north - @north
  east * east + north * north
}

spec fn square(n: Int) -> Int { n * n }

proof fn division_shrinks(n: Int, divisor: Int) {
  require divisor > 0
  claim square(n / divisor * divisor) <= square(n)
}

// An offset no longer than `distance`, scaled by at most reach / distance, is within reach.
proof fn scaled_fits(
  east: Int,
  north: Int,
  kept_east: Int,
  kept_north: Int,
  reach: Int,
  distance: Int,
) {
  require distance > 0, square(east) + square(north) <= square(distance)
  require square(kept_east * distance) <= square(east * reach)
  require square(kept_north * distance) <= square(north * reach)
  claim square(kept_east) + square(kept_north) <= square(reach)

  prove (square(east) + square(north)) * square(reach) <= square(distance) * square(reach)
  prove (square(kept_east) + square(kept_north)) * square(distance)
    <= square(reach) * square(distance)
}

test "a chain of 5 m in 3 m of water stops the bow 4 m away" {
  anchor = Position { east: 100, north: 100 }
  expect tether(Position { east: 100, north: -3900 }, anchor, 5000, 3000).north == -3900
  expect tether(Position { east: 100, north: -9000 }, anchor, 5000, 3000).north == -3899
  expect tether(Position { east: 100, north: -9000 }, anchor, 5000, 6000) == anchor
}

expect turn(toward(350.0), toward(20.0)).is_near(30.0, 1e-9)
expect toward(90.0).x == 1.0
