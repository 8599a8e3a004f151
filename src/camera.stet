// Which part of the anchorage is seen from above, and at what scale.
import ./boat { Boat }
import ./drawing { Actor, xy }
import ./label
import ./outcome { Outcome }
import ./position { Vector }

// `size` is in pixels, and `scale` in pixels per meter.
pub data Camera { center: Vector, scale: F64, size: Vector }

// A box on the chart that has to be in view, with `margin` pixels around it.
data Sight { low: Vector, high: Vector, margin: Vector = Vector.zero() }

// Takes in every spot that's tried, and every boat's swing and label for as long as her anchor is
// on the chart.
pub fn Camera.new(outcome: Outcome, actors: [Actor], size: Vector) -> Camera {
  seabed = outcome.logbook.night.seabed
  var sights = List<Sight>()
  for actor in actors {
    // She anchored on the chart, even if rounding to a millimeter has put her just off it.
    anchors = actor.track.poses.map(pose => pose.anchor.point())
    (low, high) = bounds(anchors.filter(point => point == anchors[0] or seabed.covers(point)))
    swing = widest_swing(actor.track.boat)
    sights.push(Sight { low: low - swing, high: high + swing, margin: label.margin(actor) })
  }

  if outcome.search is some(search) {
    var corners = List<Vector>()
    for trial in search.trials {
      swing = widest_swing(search.boat.anchored_at(outcome.logbook.night, trial.anchor))
      spot = trial.anchor.point()
      corners.extend([(spot - swing).max(Vector.zero()), (spot + swing).min(seabed.extent())])
    }

    (low, high) = bounds(corners)
    sights.push(Sight { low, high })
  }

  if sights.is_empty() {
    sights = [Sight { low: Vector.zero(), high: seabed.extent() }]
  }

  framing(sights, size)
}

// The farthest that any part of an anchored boat can get from her anchor, east or north.
fn widest_swing(boat: Boat) -> Vector { xy(1.0, 1.0) * (boat.chain_m + boat.length_m) }

// The closest view that has all of the sights. Any two of them may be the ones at opposite edges.
fn framing(sights: [Sight], size: Vector) -> Camera {
  var meters_per_pixel = 0.0
  for one in sights {
    for other in sights {
      needed = (one.high - other.low) / (size - one.margin - other.margin)
      meters_per_pixel = max(meters_per_pixel, max(needed.x, needed.y))
    }
  }

  var corners = List<Vector>()
  for sight in sights {
    margin = sight.margin * meters_per_pixel
    corners.extend([sight.low - margin, sight.high + margin])
  }

  (low, high) = bounds(corners)
  Camera { center: (low + high) / 2.0, scale: 1.0 / meters_per_pixel, size }
}

// The southwest and northeast corners of the box around one or more points.
fn bounds(points: [Vector]) -> (Vector, Vector) {
  var low = points[0], high = points[0]
  for point in points {
    low = low.min(point)
    high = high.max(point)
  }

  (low, high)
}

pub fn Camera.pixel(self, point: Vector) -> Vector {
  @size / 2.0 + (point - @center) * xy(@scale, -@scale)
}

pub fn Camera.point(self, pixel: Vector) -> Vector {
  @center + (pixel - @size / 2.0) / xy(@scale, -@scale)
}
