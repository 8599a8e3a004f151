// Outlines the shallows on a grid of depths, by marching squares.
import ./position { Vector }

// A column and a row.
type Node = (Int, Int)

// Where an outline passes between two neighboring nodes.
data Crossing { shallow: Node, deep: Node }

// Closed loops around all that's shallower than `level`, in columns and rows. The grid is taken to
// have deep water all around it, so a shoal at its edge is closed along that edge.
pub fn around(depths: [List<F64>], level: F64) -> List<List<Vector>> {
  var next = Map<Crossing, Crossing>()
  for row in -1..depths.size {
    for column in -1..depths[0].size { link_cell(edit next, depths, level, column, row) }
  }

  var loops = List<List<Vector>>()
  for start in next.keys() {
    var outline = List<Vector>(), crossing = start
    while next.swap_remove(crossing) is some(following) {
      outline.push(locate(crossing, depths, level))
      crossing = following
    }

    if not outline.is_empty() { loops.push(without_straights(outline)) }
  }

  loops
}

fn depth_at(depths: [List<F64>], node: Node) -> F64? { (try depths.get(node.1)).get(node.0) }

// Going around a cell, joins each way into the shallows to the next way out.
fn link_cell(
  edit next: Map<Crossing, Crossing>,
  depths: [List<F64>],
  level: F64,
  column: Int,
  row: Int,
) {
  corners = [(column, row), (column + 1, row), (column + 1, row + 1), (column, row + 1)]
  var is_shallow = [false; 4]
  for i, corner in corners {
    is_shallow[i] = depth_at(depths, corner) is some(depth) and depth < level
  }

  for i in 0..4 {
    if is_shallow[i] or not is_shallow[(i + 1) % 4] { continue }
    var last = i + 1
    while is_shallow[(last + 1) % 4] { last += 1 }
    way_in = Crossing { shallow: corners[(i + 1) % 4], deep: corners[i] }
    next[way_in] = Crossing { shallow: corners[last % 4], deep: corners[(last + 1) % 4] }
  }
}

fn locate(crossing: Crossing, depths: [List<F64>], level: F64) -> Vector {
  (column, row) = crossing.shallow
  from = Vector { x: F64(column), y: F64(row) }
  deep = depth_at(depths, crossing.deep) else return from
  shallow = depths[row][column]
  from.mix(
    Vector { x: F64(crossing.deep.0), y: F64(crossing.deep.1) },
    (level - shallow) / (deep - shallow),
  )
}

// Drops the points that add next to nothing to a loop's area, which keeps the picture small.
fn without_straights(outline: [Vector]) -> List<Vector> {
  var kept: List<Vector> = [outline[0]]
  for i in 1..outline.size {
    last = kept[kept.size - 1]
    if (outline[i] - last).cross(outline[(i + 1) % outline.size] - last).abs() > 0.1 {
      kept.push(outline[i])
    }
  }

  kept
}

fn area(outline: [Vector]) -> F64 {
  var twice = 0.0
  for i, point in outline { twice += point.cross(outline[(i + 1) % outline.size]) }
  twice.abs() / 2.0
}

test "a rock, and a bank at the edge, each get a loop" {
  depths: List<List<F64>> = [[4.0, 4.0, 4.0, 0.0], [4.0, 0.0, 4.0, 0.0], [4.0, 4.0, 4.0, 0.0]]
  expect around(depths, 2.0).map(outline => area(outline)) == [1.0, 0.5]
  expect around(depths, 9.0).map(outline => area(outline)) == [6.0]
  expect around(depths, 0.0).is_empty()
}
