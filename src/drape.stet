// Fits the chain that's drawn from the side to an uneven bottom. Each line runs from the anchor,
// where x is 0, to the bow or the bottom under it, and y is up.
import ./drawing { xy }
import ./position { Vector, mix }

// This allows for places and depths that are kept to a millimeter, even with a meter of chain.
const most_stretch = 1.005

// Returns `laid` if it clears the floor and she has the chain for it. Otherwise it's hung afresh,
// through as many points. The floor's points are evenly spaced, and `laid` has over twice as many.
pub fn fit(take laid: List<Vector>, floor: [Vector], let_out: F64) -> List<Vector> {
  bow = laid[laid.size - 1]
  longest = most_stretch * let_out
  if bow.x == 0.0 or (length(laid) <= longest and clears(laid, floor)) { return laid }

  slack = along_floor(floor, bow, laid.size)
  taut = hung(slack, 0.0)
  if length(taut) > longest {
    // It's too short to go over, so it cuts through the humps by as little as it can.
    return fullest(longest, share => {
      taut.map(link => xy(link.x, mix(height_between(taut[0], bow, link.x), link.y, share)))
    })
  }

  // The sag runs from nothing to far more than any chain could have.
  fullest(
    min(length(laid), longest),
    share => hung(slack, let_out * (share / (1.0 - share)).powi(2)),
  )
}

fn length(line: [Vector]) -> F64 {
  var total = 0.0
  for i in 1..line.size { total += (line[i] - line[i - 1]).length() }
  total
}

// On the parabola through two points, which with no `bend` is a straight line.
fn height_between(from: Vector, to: Vector, x: F64, bend: F64 = 0.0) -> F64 {
  mix(from.y, to.y, (x - from.x) / (to.x - from.x)) - bend * (x - from.x) * (to.x - x)
}

fn height(line: [Vector], x: F64) -> F64 {
  next = line.find_where(point => point.x > x) else return line[line.size - 1].y
  height_between(line[next - 1], line[next], x)
}

fn clears(chain: [Vector], floor: [Vector]) -> Bool {
  chain.all(link => link.y >= height(floor, link.x) - 1e-6)
    and floor.all(point => height(chain, point.x) >= point.y - 1e-6)
}

// A chain that lies on the floor, and then goes up to the bow. It has a link at each of the floor's
// points and one between, and the rest are ever nearer to the bow, where a slack chain bends most.
fn along_floor(floor: [Vector], bow: Vector, count: Int) -> List<Vector> {
  var links = List<Vector>()
  for i in 1..floor.size {
    links.extend([floor[i - 1], floor[i - 1].mix(floor[i], 0.5)])
  }

  while links.size < count - 1 {
    links.push(links[links.size - 1].mix(floor[floor.size - 1], 0.5))
  }

  links + [bow]
}

// Pulls that chain until it hangs in parabolas from one hump to the next. With no floor in its way,
// its middle would be `sag` below the straight line.
fn hung(slack: [Vector], sag: F64) -> List<Vector> {
  bend = 4.0 * sag / slack[slack.size - 1].x.powi(2)

  // These are its ends, and the links that still rest on the floor.
  var resting = List<Int>()
  resting.reserve(slack.size)
  for i, next in slack {
    while resting.size >= 2 {
      (from, link) = (slack[resting[resting.size - 2]], slack[resting[resting.size - 1]])
      if link.y > height_between(from, next, link.x, bend) { break }
      _ = resting.pop()
    }

    resting.push(i)
  }

  var links = copy slack
  for i in 1..resting.size {
    (from, to) = (resting[i - 1], resting[i])
    for edit link in links[from + 1..to] {
      link.y = height_between(slack[from], slack[to], link.x, bend)
    }
  }

  links
}

// Of lines that grow as a share goes from 0 toward 1, the last that's no longer than `longest`. If
// none is, it's the first.
fn fullest(longest: F64, line_at: fn(F64) -> List<Vector>) -> List<Vector> {
  var low = 0.0, high = 1.0
  while high - low > 1e-4 {
    middle = (low + high) / 2.0
    if length(line_at(middle)) <= longest { low = middle } else { high = middle }
  }

  line_at(low)
}
