// A boat as the instructor describes her, and the forces that air and water put on her.
import json { Json }
import unicode
import ./chain { Chain }
import ./night { Conditions, Night }
import ./position { Position, Vector, meters, millimeters, tidy }

const gravity = 9.81
const air_density = 1.225
const steel_weight_in_water = 0.87

pub type Name = Text where is_name(it), "must be one line that isn't blank"
type Length = F64 where 1.0 <= it <= 500.0, "must be 1 to 500"
type Beam = F64 where 0.1 <= it <= 100.0, "must be 0.1 to 100"
type Draft = F64 where 0.01 <= it <= 50.0, "must be 0.01 to 50"
type Kilograms = F64 where 1.0 <= it <= 1e9, "must be 1 to 1000000000"
type ChainLength = F64 where 1.0 <= it <= 2000.0, "must be 1 to 2000"
type Scope = F64 where 1.0 <= it <= 20.0, "must be 1 to 20"
type ChainWeight = F64 where 0.01 <= it <= 1000.0, "must be 0.01 to 1000"
type Share = F64 where 0.0 <= it <= 1.0, "must be 0 to 1"

fn is_name(text: Str) -> Bool {
  not unicode.trim(text).is_empty() and not text.chars.any(c => c.is_unsafe_to_print())
}

pub data Boat {
  name: Name,
  length_m: Length,
  beam_m: Beam,
  draft_m: Draft,
  weight_kg: Kilograms,
  follows_wind: Share,   // 0 lies mostly to the current, and 1 mostly to the wind.
  chain_m: ChainLength,  // She lets it all out, unless she has a scope.
  scope: Scope? = none,
  chain_kg_per_m: ChainWeight,
  hold_kg: Kilograms,
} where beam_m <= length_m, "beam_m can't be more than length_m"

pub Boat is Json

// The most that the anchor holds, in newtons.
pub fn Boat.hold(self) -> F64 { @hold_kg * gravity }

pub fn kilograms(newtons: F64) -> F64 { newtons / gravity }

// The same boat once she's anchored here. Her `chain_m` is then the length that she let out.
pub fn Boat.anchored_at(self, night: Night, anchor: Position) -> Boat {
  claim identical(result, Boat { ..self, chain_m: result.chain_m, scope: none })
  claim result.chain_m == @length_for(night.expected_depth(anchor))

  // No boat lets out more chain than she carries, and one with no scope lets it all out.
  claim 1.0 <= result.chain_m <= @chain_m
  claim if @scope is none { identical(result, self) }

  Boat { ..self, chain_m: @length_for(night.expected_depth(anchor)), scope: none }
}

// How much chain she lets out if she expects `depth` millimeters of water.
fn Boat.length_for(self, depth: Int) -> ChainLength {
  // It's whole and enough for her scope, or else it's all that she has. A meter less wouldn't do.
  claim if @scope is some(ratio) and -2_000_000 <= depth <= 2_000_000 {
    wanted = ratio * (F64(depth) / 1000.0)
    (result == @chain_m or (result == result.floor() and result - wanted >= -1e-8))
      and (result == 1.0 or result - 1.0 < wanted + 1e-8)
  }

  scope = @scope else return @chain_m
  tidy(scope * meters(depth)).ceil().clamp(1.0, @chain_m)
}

// Her chain in `depth` millimeters of water, or none if it doesn't reach the bottom.
pub fn Boat.chain(self, depth: Int) -> Chain? {
  length = millimeters(@chain_m)
  if depth >= length { return none }

  weight = @chain_kg_per_m * steel_weight_in_water * gravity
  Chain { length: meters(length), weight, depth: meters(depth) }
}

// The newtons that a flow of one meter per second puts on a boat.
pub data Resistance { air: F64, water: F64 }

pub fn Boat.resistance(self) -> Resistance {
  // An ordinary yacht shows the wind about a tenth of her length squared.
  windage = 0.1 * @length_m * @length_m * (0.5 + @follows_wind)
  air = air_density * windage / 2.0

  // A knot of current pushes as hard as this many knots of wind.
  matching_wind = 24.0 / (2.0 * @follows_wind).exp2()
  Resistance { air, water: air * matching_wind * matching_wind }
}

// `damping` is the most that the force falls for each meter per second that she gives way to it.
pub data Load { force: Vector, damping: F64 }

pub fn Resistance.load(self, conditions: Conditions, velocity: Vector) -> Load {
  wind = conditions.wind - velocity
  current = conditions.current - velocity
  air = @air * wind.length()
  water = @water * current.length()
  Load { force: wind * air + current * water, damping: 2.0 * (air + water) }
}

// The force on a boat that's at rest. It's none in a calm, and if wind and current cancel to a
// billionth, since rounding could point what's left any way.
pub fn Resistance.push(self, conditions: Conditions) -> Vector? {
  force = @load(conditions, Vector.zero()).force
  if force.length() <= 1e-9 * @air * conditions.wind.length_squared() { none } else { force }
}
