// The chart: a grid of soundings, with even slopes between them.
import json { Json }
import ./position { Vector, mix, tidy }

// Meters below chart datum, so land and drying banks are negative.
pub type Sounding = F64 where -1000.0 <= it <= 1000.0, "must be -1000 to 1000"
type Spacing = F64 where 1.0 <= it <= 10_000.0, "must be 1 to 10000"

// The rows read like a map, with north at the top and west on the left.
pub data Seabed { spacing_m: Spacing, depths_m: List<List<Sounding>> }
  where is_grid(depths_m), "needs at least 2 rows of at least 2 depths, all of the same length"

pub Seabed is Json

fn is_grid(rows: [List<Sounding>]) -> Bool {
  rows.size >= 2 and rows[0].size >= 2 and rows.all(row => row.size == rows[0].size)
}

// The northeast corner.
pub fn Seabed.extent(self) -> Vector {
  cells = Vector { x: F64(@depths_m[0].size - 1), y: F64(@depths_m.size - 1) }
  cells.map(count => tidy(count * @spacing_m))
}

pub fn Seabed.covers(self, point: Vector) -> Bool {
  corner = @extent()
  0.0 <= tidy(point.x) <= corner.x and 0.0 <= tidy(point.y) <= corner.y
}

// The mean of the four soundings around a cell, each weighted by how near it is to the place that's
// `x` of the way across and `y` of the way down.
spec fn Seabed.weighted_mean(self, row: Int, column: Int, x: F64, y: F64) -> F64 {
  @depths_m[row][column] * (1.0 - x) * (1.0 - y)
    + @depths_m[row][column + 1] * x * (1.0 - y)
    + @depths_m[row + 1][column] * (1.0 - x) * y
    + @depths_m[row + 1][column + 1] * x * y
}

// The depth below chart datum. Beyond the chart, it's that of the nearest edge.
pub fn Seabed.depth(self, point: Vector) -> F64 {
  spec rows = @depths_m.size - 1
  spec east = find_cell(point.x / @spacing_m, @depths_m[0].size - 1)
  spec south = find_cell((F64(rows) * @spacing_m - point.y) / @spacing_m, rows)
  claim if 0.0 <= east.1 <= 1.0 and 0.0 <= south.1 <= 1.0 {
    (result - @weighted_mean(south.0, east.0, east.1, south.1)).abs() <= 1e-9
  }

  last_row = @depths_m.size - 1
  (column, across) = find_cell(point.x / @spacing_m, @depths_m[0].size - 1)
  (row, down) = find_cell((F64(last_row) * @spacing_m - point.y) / @spacing_m, last_row)
  north = mix(@depths_m[row][column], @depths_m[row][column + 1], across)
  south = mix(@depths_m[row + 1][column], @depths_m[row + 1][column + 1], across)
  mix(north, south, down)
}

// Returns the nearest of `cells` cells, and how far through it the coordinate is, from 0 to 1.
fn find_cell(coordinate: F64, cells: Int) -> (Int, F64) {
  claim 0 <= result.0 < cells
  claim if coordinate.abs() <= 1e12 and cells <= 1_000_000 {
    0.0 <= result.1 <= 1.0
      and (F64(result.0) + result.1 - coordinate.clamp(0.0, F64(cells))).abs() <= 1e-6
  }

  cell = coordinate.floor().to_int_clamped(0, cells - 1)
  prove if coordinate.abs() <= 1e12 and cells <= 1_000_000 {
    (coordinate - F64(cell)).abs() <= 2e12
  }

  prove if -1e12 <= coordinate < 0.0 { cell == 0 }
  prove if cells <= 1_000_000 and F64(cells) <= coordinate <= 1e12 { cell == cells - 1 }
  prove if cells <= 1_000_000 and 0.0 <= coordinate < F64(cells) { F64(cell) == coordinate.floor() }
  (cell, (coordinate - F64(cell)).clamp(0.0, 1.0))
}

// The shallowest of the soundings that the depths in a box are made from, of those whose places
// count. `low` is the box's southwest corner, and `high` its northeast.
pub fn Seabed.least_sounding(self, low: Vector, high: Vector, counts: fn(Vector) -> Bool) -> F64 {
  (rows, columns) = (@depths_m.size - 1, @depths_m[0].size - 1)
  (west, east) =
    (find_cell(low.x / @spacing_m, columns).0, find_cell(high.x / @spacing_m, columns).0)
  (south, north) = (find_cell(low.y / @spacing_m, rows).0, find_cell(high.y / @spacing_m, rows).0)
  var least = F64.infinity()
  for y in south..=north + 1 {
    for x in west..=east + 1 {
      depth = @depths_m[rows - y][x]
      if depth < least and counts(Vector { x: F64(x), y: F64(y) } * @spacing_m) { least = depth }
    }
  }

  least
}

// The depth below chart datum at a point that's `along` meters down a line.
pub data Shoal { along: F64, depth: F64 }

// The shallowest point of the line that runs for `length` from `start`, along a unit vector.
pub fn Seabed.shallowest(self, start: Vector, direction: Vector, length: F64) -> Shoal {
  // It's a true sounding on the line, and no deeper than the start. That no other point is
  // shallower is only tested.
  claim identical(result.depth, @depth(start + direction * result.along))
  claim not (@depth(start + direction * 0.0) < result.depth)

  var columns = Crossings(start.x, direction.x, @spacing_m)
  var rows = Crossings(start.y, direction.y, @spacing_m)
  var near = @sound(start, direction, 0.0), least = near
  while near.along < length {
    // Within one cell the depths along a line make a parabola, so the least is at an end of that
    // stretch, or at the parabola's lowest point.
    far = @sound(start, direction, min(min(columns.next, rows.next), length))
    middle = @sound(start, direction, mix(near.along, far.along, 0.5))
    if find_dip(near.depth, middle.depth, far.depth) is some(share) {
      bar = @sound(start, direction, mix(near.along, far.along, share))
      if bar.depth < least.depth { least = bar }
    }

    if far.depth < least.depth { least = far }
    columns.pass(far.along)
    rows.pass(far.along)
    near = far
  }

  least
}

pub fn Seabed.least_along(self, from: Vector, to: Vector) -> F64 {
  @shallowest(from, (to - from).normalize_or_zero(), (to - from).length()).depth
}

fn Seabed.sound(self, start: Vector, direction: Vector, along: F64) -> Shoal {
  Shoal { along, depth: @depth(start + direction * along) }
}

// Where the parabola through three evenly spaced values is least, from 0 at the first to 1 at the
// last. It's none unless that's between them.
fn find_dip(first: F64, middle: F64, last: F64) -> F64? {
  bend = first - 2.0 * middle + last
  if (first - last).abs() >= 2.0 * bend { return none }

  0.5 + (first - last) / (4.0 * bend)
}

// How far down a line it crosses each of the chart's columns, or each of its rows.
type Crossings { next: F64, interval: F64 }

// The line starts at `coordinate`, which changes by `rate` in each meter.
fn Crossings.new(coordinate: F64, rate: F64, spacing: F64) -> Crossings {
  if rate == 0.0 {
    return Crossings { next: F64.infinity(), interval: F64.infinity() }
  }

  ahead = (if rate > 0.0 { -coordinate } else { coordinate }).floor_mod(spacing)
  Crossings { next: ahead / rate.abs(), interval: spacing / rate.abs() }
}

fn Crossings.pass(edit self, along: F64) {
  if @next <= along { @next += @interval }
}

test "depths slope between soundings, and stay level beyond the edge" {
  seabed = Seabed { spacing_m: 10.0, depths_m: [[-2.0, 0.0, 2.0], [4.0, 6.0, 12.0]] }
  expect seabed.depth(Vector { x: 0.0, y: 0.0 }) == 4.0
  expect seabed.depth(Vector { x: 20.0, y: 10.0 }) == 2.0
  expect seabed.depth(Vector { x: 15.0, y: 5.0 }) == 5.0
  expect seabed.depth(Vector { x: -50.0, y: 5.0 }) == 1.0
  expect seabed.covers(Vector { x: 20.0, y: 10.0 })
  expect not seabed.covers(Vector { x: 10.0, y: 20.0 })
}

test "the shallowest point of a line may be at either end, or on a bar within a cell" {
  seabed = Seabed { spacing_m: 10.0, depths_m: [[0.0, 8.0], [8.0, 0.0]] }
  (from, length, along, depth) =
    each((0.0, 12.0, 175.0 / 24.0, 47.0 / 12.0), (0.0, 5.0, 5.0, 4.32), (10.0, 2.0, 0.0, 4.48))
  direction = Vector { x: 0.6, y: 0.8 }
  shoal = seabed.shallowest(direction * from, direction, length)
  expect shoal.along.is_near(along, 1e-9) and shoal.depth.is_near(depth, 1e-9)
}

test "a chart has to be a grid" {
  rows = each("[]", "[[1, 2]]", "[[1], [2]]", "[[1, 2], [3]]")
  expect json.decode<Seabed>(`{"spacing_m": 10, "depths_m": ` + rows + "}") fails json.Error { .. }
}
