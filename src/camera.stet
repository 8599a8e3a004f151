// Which part of the anchorage is seen from above, and at what scale.
import ./drawing { xy }
import ./outcome { Outcome }
import ./position { Vector }

// `size` is in pixels, and `scale` in pixels per meter.
pub data Camera { center: Vector, scale: F64, size: Vector }

// Takes in every spot that's tried, and every boat's swing for as long as her anchor is on the
// chart.
pub fn Camera.new(outcome: Outcome, size: Vector) -> Camera {
  seabed = outcome.night.seabed
  var sights = List<Vector>()
  for track in outcome.fleet {
    swing = xy(1.0, 1.0) * (track.boat.chain_m + track.boat.length_m)
    var anchors = track.poses.map(pose => pose.anchor.point()).filter(point => seabed.covers(point))
    anchors.dedup()
    for anchor in anchors { sights.extend([anchor - swing, anchor + swing]) }
  }

  if outcome.search is some(search) {
    for trial in search.trials {
      boat = search.boat.anchored_at(outcome.night, trial.anchor)
      swing = xy(1.0, 1.0) * (boat.chain_m + boat.length_m)
      spot = trial.anchor.point()
      sights.extend([(spot - swing).max(Vector.zero()), (spot + swing).min(seabed.extent())])
    }
  }

  if sights.is_empty() { sights = [Vector.zero(), seabed.extent()] }
  var low = sights[0], high = sights[0]
  for sight in sights {
    low = low.min(sight)
    high = high.max(sight)
  }

  scales = size / (high - low)
  Camera { center: (low + high) / 2.0, scale: min(scales.x, scales.y), size }
}

pub fn Camera.pixel(self, point: Vector) -> Vector {
  @size / 2.0 + (point - @center) * xy(@scale, -@scale)
}

pub fn Camera.point(self, pixel: Vector) -> Vector {
  @center + (pixel - @size / 2.0) / xy(@scale, -@scale)
}
