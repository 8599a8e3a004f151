// How an anchor chain sags. It lies along a level bottom from the anchor, and then rises to the bow
// in a catenary. Lengths are in meters and forces in newtons. A "pull" is the horizontal part of
// the tension, which is the same all along the chain.

// `weight` is that of one meter under water.
pub data Chain { length: F64, weight: F64, depth: F64 } where 0.0 <= depth < length and weight > 0.0

// What the anchor does under a boat's pull.
pub type Strain = holds(pull: F64) | drags

// Below this pull, the chain hangs straight down from the bow.
const slack_pull = 1e-6
const span_tolerance = 1e-5

// The length that the pull lifts off the bottom.
pub fn Chain.lifted(self, pull: F64) -> F64 {
  min((@depth * (@depth + 2.0 * pull / @weight)).sqrt(), @length)
}

// The span of a chain that's pulled dead straight.
fn Chain.reach(self) -> F64 { (@length * @length - @depth * @depth).sqrt() }

// The horizontal distance from the anchor to the bow.
pub fn Chain.span(self, pull: F64) -> F64 { @span_and_slope(pull).0 }

// The slope is how far the span grows for one more newton.
fn Chain.span_and_slope(self, pull: F64) -> (F64, F64) {
  if pull < slack_pull or @depth == 0.0 { return (@length - @depth, 0.0) }

  radius = pull / @weight  // The catenary's radius of curvature at its lowest point.
  lifted = @lifted(pull)
  if lifted < @length {
    angle = (lifted / radius).asinh()
    return (@length - lifted + radius * angle, (angle - 2.0 * @depth / lifted) / @weight)
  }

  ratio = @reach() / (2.0 * radius)
  angle = ratio.asinh()
  (2.0 * radius * angle, 2.0 * (angle - ratio / (1.0 + ratio * ratio).sqrt()) / @weight)
}

// The chain is taut, and even this pull would leave the boat beyond the span that it gives.
pub spec fn Chain.needs_more_than(self, pull: F64, distance: F64, give: F64) -> Bool {
  distance > @span(0.0) and distance > @span(pull) + give * pull
}

// Finds the pull that stops a boat which would otherwise end up `distance` from her anchor, and
// which each newton brings `give` meters nearer. Solving for the end of a time step in this way
// stays stable however stiff the chain gets. The search starts from `guess`.
pub fn Chain.strain(self, distance: F64, give: F64, hold: F64, guess: F64) -> Strain {
  require hold > 0.0

  claim (result is :drags) == @needs_more_than(hold, distance, give)
  claim if result is :holds(pull) { 0.0 <= pull <= hold }

  if distance <= @span(0.0) { return :holds(0.0) }
  if distance > @span(hold) + give * hold { return :drags }

  // Newton's method, which bisects whenever a step would leave the bracket.
  var low = 0.0, high = hold, pull = guess
  while high - low > slack_pull {
    invariant 0.0 <= low <= hold and 0.0 <= high <= hold

    if not (low < pull < high) { pull = ((low + high) / 2.0).clamp(low, high) }
    (span, slope) = @span_and_slope(pull)
    excess = span + give * pull - distance
    if excess.abs() <= span_tolerance { return :holds(pull) }
    if excess > 0.0 { high = pull } else { low = pull }
    pull -= excess / (slope + give)
  }

  :holds(low)
}

// The chain's height above the anchor, at a horizontal distance from it of up to the span.
pub fn Chain.height_at(self, pull: F64, distance: F64) -> F64 {
  resting = @length - @lifted(pull)
  if distance <= resting or pull < slack_pull { return 0.0 }

  radius = pull / @weight
  if resting > 0.0 {
    return radius * (((distance - resting) / radius).cosh() - 1.0)
  }

  // All of the chain is lifted, so the catenary's lowest point is behind the anchor.
  behind = radius * (@depth / @length).atanh() - @span(pull) / 2.0
  radius * (((distance + behind) / radius).cosh() - (behind / radius).cosh())
}
