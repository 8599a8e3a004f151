// The ground that a boat's centerline passes over as her bow moves in a straight line and she turns
// evenly.
import ./position { Vector, mix, turn, turned }
import ./seabed { Seabed }

// The curves that she traces are followed to within this many meters.
const curve_tolerance = 1e-4

// `heading` is a unit vector from stern to bow.
pub data Centerline { bow: Vector, heading: Vector, length: F64 }

fn Centerline.stern(self) -> Vector { @bow - @heading * @length }

// Both centerlines have the same length.
pub data Sweep { from: Centerline, to: Centerline }

// Her centerline partway, from 0 at the start to 1 at the end.
pub fn Sweep.at(self, share: F64) -> Centerline {
  Centerline {
    ..@from,
    bow: @from.bow.mix(@to.bow, share),
    heading: turned(@from.heading, turn(@from.heading, @to.heading) * share),
  }
}

// The least depth below chart datum that she passes over.
pub fn Sweep.least_depth(self, seabed: Seabed) -> F64 {
  // No peak lies between soundings, so that's at a sounding or on the outline of what she sweeps.
  // In a short step, the outline is her two centerlines, and straight paths for her bow and stern.
  angle = turn(@from.heading, @to.heading).abs().to_radians()
  bend = angle * (angle * @from.length + 2.0 * (@to.bow - @from.bow).length())
  steps = (bend / 8.0 / curve_tolerance).sqrt().ceil().to_int_clamped(1)

  var last = @from
  var least = min(seabed.least_along(last.bow, last.stern()), seabed.least_along(last.bow, @to.bow))
  for i in 1..=steps {
    next = if i == steps { @to } else { @at(F64(i) / F64(steps)) }
    step = Sweep { from: last, to: next }
    least = min(least, seabed.least_along(next.bow, next.stern()))
    least = min(least, seabed.least_along(last.stern(), next.stern()))
    least = min(least, step.least_sounding(seabed, place => step.crosses(place)))
    last = next
  }

  least
}

// No ground that she passes over is shallower than this, which is much quicker to find.
pub fn Sweep.least_depth_nearby(self, seabed: Seabed) -> F64 { @least_sounding(seabed, _ => true) }

fn Sweep.least_sounding(self, seabed: Seabed, counts: fn(Vector) -> Bool) -> F64 {
  // Her stern's curve bulges by no more than this.
  bulge = (@to.heading - @from.heading).length() * @from.length / 2.0
  low = @from.bow.min(@from.stern()).min(@to.bow.min(@to.stern())).map(n => n - bulge)
  high = @from.bow.max(@from.stern()).max(@to.bow.max(@to.stern())).map(n => n + bulge)
  seabed.least_sounding(low, high, counts)
}

// In this short step, the place changes sides while it's between her bow and her stern.
fn Sweep.crosses(self, place: Vector) -> Bool {
  (first, last) = (@from.bow - place, @to.bow - place)
  (side_before, side_after) = (first.cross(@from.heading), last.cross(@to.heading))
  if (side_before < 0.0) == (side_after < 0.0) { return false }

  share = side_before / (side_before - side_after)
  0.0 <= mix(first.dot(@from.heading), last.dot(@to.heading), share) <= @from.length
}
