// Slow, plain versions of the measurements, written from NOTES.md. They call none of the code that
// they check, so that one slip can't change both.
import ./boat { Boat }
import ./night { Conditions, Night }
import ./position { Position, Vector }
import ./scenario { Scenario }
import ./seabed { Seabed }
import ./track { Pose, Track }
import ./what_if { WhatIf }

pub fn point(place: Position) -> Vector {
  Vector { x: F64(place.east) * 0.001, y: F64(place.north) * 0.001 }
}

pub fn line_length(line: [Vector]) -> F64 {
  var total = 0.0
  for i in 1..line.size { total += (line[i] - line[i - 1]).length() }
  total
}

// Each sounding counts in full at its own place, and fades evenly to nothing at the next one.
pub fn depth(seabed: Seabed, place: Vector) -> F64 {
  rows = seabed.depths_m
  east = (place.x / seabed.spacing_m).clamp(0.0, F64(rows[0].size - 1))
  north = (place.y / seabed.spacing_m).clamp(0.0, F64(rows.size - 1))
  var total = 0.0
  for x in east.floor().to_int_clamped(0)..=east.ceil().to_int_clamped(0) {
    for y in north.floor().to_int_clamped(0)..=north.ceil().to_int_clamped(0) {
      weight = (1.0 - (east - F64(x)).abs()) * (1.0 - (north - F64(y)).abs())
      total += weight * rows[rows.size - 1 - y][x]
    }
  }

  total
}

pub fn water(night: Night, place: Vector, frame: Int) -> F64 {
  depth(night.seabed, place) + night.frames[frame].tide
}

// The same boat with no scope, and with just the chain that she lets out here. She pays it out a
// meter at a time. Her scope has to be in whole hundredths.
pub fn with_fixed_chain(given: Scenario, boat: Boat, anchor: Position) -> Boat {
  scope = boat.scope else return boat
  hundredths = (100.0 * scope).round().to_int_clamped()
  var length = 1
  for reading in given.weather {
    deep = (1000.0 * (depth(given.seabed, point(anchor)) + reading.tide_m)).round().to_int_clamped()
    while 100_000 * length < hundredths * deep { length += 1 }
  }

  Boat { ..boat, scope: none, chain_m: min(F64(length), boat.chain_m) }
}

// The forecast's weather in one frame, as a what-if changes it.
pub fn changed(forecast: Night, what_if: WhatIf, frame: Int) -> Conditions {
  second = (2 * frame - 60 * what_if.wind_late_minutes).clamp(0, 2 * forecast.frames.size - 2)
  wind = forecast.frames[second / 2].wind
  bearing = wind.x.atan2(wind.y) + what_if.wind_veer.to_radians()
  Conditions {
    wind: Vector { x: bearing.sin(), y: bearing.cos() } * (wind.length() * what_if.wind_factor),
    current: forecast.frames[frame].current * what_if.current_factor,
    tide: forecast.frames[frame].tide + what_if.tide_change_m,
  }
}

// Which way the weather pushes a boat that's at rest, if it does. By README.md, a knot of current
// pushes as hard as 24 knots of wind, or 12, or 6.
pub fn push(boat: Boat, conditions: Conditions) -> Vector? {
  (wind, current) = (conditions.wind, conditions.current * (24.0 / F64(4).pow(boat.follows_wind)))
  total = wind * wind.length() + current * current.length()
  if total.length() <= 1e-9 * wind.length_squared() { none } else { total.normalize() }
}

// The least water that a lead line finds under her keel, in even steps from bow to stern.
pub fn sounded(night: Night, boat: Boat, pose: Pose, frame: Int, steps: Int) -> F64 {
  var least = F64.infinity()
  for step in 0..=steps {
    place = point(pose.bow) - pose.heading * (boat.length_m * F64(step) / F64(steps))
    least = min(least, water(night, place, frame) - boat.draft_m)
  }

  least
}

// The least value from `from` to `to`, of a function that has no hump between them.
fn least_between(from: F64, to: F64, value_at: fn(F64) -> F64) -> F64 {
  var low = from, high = to
  while high - low > 1e-8 {
    third = (high - low) / 3.0
    if value_at(low + third) < value_at(high - third) { high -= third } else { low += third }
  }

  value_at(low)
}

// Sounds her centerline in 100 steps, and then closes in on each place where it was shoalest.
pub fn clearance(night: Night, boat: Boat, pose: Pose, frame: Int) -> F64 {
  (bow, step) = (point(pose.bow), pose.heading * (boat.length_m / 100.0))
  depths = List.filled_by(101, i => water(night, bow - step * F64(i), frame))
  var least = F64.infinity()
  for i, found in depths {
    (before, after) = (max(i - 1, 0), min(i + 1, 100))
    if depths[before] < found or depths[after] < found { continue }
    shoal = least_between(F64(before), F64(after), at => water(night, bow - step * at, frame))
    least = min(least, shoal)
  }

  least - boat.draft_m
}

// The least water under her keel as her bow goes straight from one pose to the next and she turns
// evenly, in steps that move no part of her more than `step`. Each of those centerlines is sounded
// by `shallowest`, which isn't what this checks, and is itself compared with `sounded`.
pub fn swept(night: Night, boat: Boat, from: Pose, to: Pose, frame: Int, step: F64) -> F64 {
  (start, end) = (point(from.bow), point(to.bow))
  angle = from.heading.cross(to.heading).atan2(from.heading.dot(to.heading))
  steps = 1 + (((end - start).length() + angle.abs() * boat.length_m) / step).to_int_clamped(0)
  var least = F64.infinity()
  for i in 0..=steps {
    share = F64(i) / F64(steps)
    direction = from.heading.y.atan2(from.heading.x) + angle * share
    astern = Vector { x: -direction.cos(), y: -direction.sin() }
    least = min(least, night.seabed.shallowest(start.mix(end, share), astern, boat.length_m).depth)
  }

  least + night.frames[frame].tide - boat.draft_m
}

// How far a place is outside her hull, measured along her and across her.
fn outside(boat: Boat, pose: Pose, place: Vector) -> F64 {
  from_middle = place - (point(pose.bow) - pose.heading * (boat.length_m / 2.0))
  along = from_middle.dot(pose.heading).abs() - (boat.length_m - boat.beam_m) / 2.0
  max(along, 0.0).hypot(from_middle.cross(pose.heading)) - boat.beam_m / 2.0
}

// Slides a circle as wide as one boat from her bow to her stern, to where it's nearest the other.
pub fn gap(one: Track, other: Track, frame: Int) -> F64 {
  pose = one.poses[frame]
  radius = one.boat.beam_m / 2.0
  nearest = least_between(radius, one.boat.length_m - radius, back => {
    outside(other.boat, other.poses[frame], point(pose.bow) - pose.heading * back)
  })

  max(nearest - radius, 0.0)
}

// The horizontal distance from her anchor at which the chain pulls with this many kilograms. It
// lifts the chain's upper end harder and harder, until that reaches the surface.
pub fn span(boat: Boat, water: F64, pull_kg: F64) -> F64 {
  length = boat.chain_m
  height = water.clamp(0.0, length)
  if pull_kg < 1e-7 or height == length { return length - height }

  // Forces are counted in meters of chain, which is 13% lighter under water.
  pull = pull_kg / (0.87 * boat.chain_kg_per_m)
  var low = 0.0, high = 1e4 * (length + pull)
  for _ in 0..60 {
    lift = (low + high) / 2.0
    rise = pull.hypot(lift) - pull.hypot(max(lift - length, 0.0))
    if rise > height { high = lift } else { low = lift }
  }

  max(length - low, 0.0) + pull * ((low / pull).asinh() - (max(low - length, 0.0) / pull).asinh())
}
