import ./position { toward }

type Coordinate = Int where -12 <= it <= 12
type Bearing = Int where 0 <= it < 360
type Beam = Int where 1 <= it <= 10
data Placed { x: Coordinate, y: Coordinate, bearing: Bearing, beam: Beam }

fn Placed.hull(self) -> Hull {
  Hull(Vector { x: F64(@x), y: F64(@y) }, toward(F64(@bearing)), 10.0, F64(@beam))
}

// The model fills a hull with a row of circles. These are their centers.
fn Placed.circles(self) -> List<(F64, F64)> {
  angle = F64(@bearing).to_radians()
  List.filled_by(101, i => {
    back = F64(@beam) / 2.0 + F64((10 - @beam) * i) / 100.0
    (F64(@x) - back * angle.sin(), F64(@y) - back * angle.cos())
  })
}

test "the gap is that between the nearest parts of two hulls" (one: Placed, other: Placed) {
  var least = F64.infinity()
  others = other.circles()
  for (x, y) in one.circles() {
    for (u, v) in others { least = min(least, (x - u).hypot(y - v)) }
  }

  gap = one.hull().gap(other.hull())
  expect gap.is_near(max(least - F64(one.beam + other.beam) / 2.0, 0.0), 0.005)
  expect gap == other.hull().gap(one.hull())
}

test "boats in line ahead don't touch" {
  heading = toward(F64(each(0..360)))
  bow = Vector { x: 123.456, y: 78.9 }
  ahead = Hull(bow + heading * 50.0, heading, 10.0, 3.0)
  expect Hull(bow, heading, 10.0, 3.0).gap(ahead).is_near(40.0, 1e-9)
}
