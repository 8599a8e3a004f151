// The chain as it's drawn from the side, over a bottom that may be uneven. Each line runs from the
// anchor, where x is 0, to the bow or the bottom under it, and y is up.
import ./boat { Boat }
import ./chain { Chain }
import ./drawing { xy }
import ./night { Night }
import ./position { Vector, mix }
import ./profile { anchor_at, bow_at, floor_at, floor_between, floor_steps }
import ./track { Pose }

// An animated line needs the same number of points in every frame, however the chain hangs. One
// that's hung afresh takes two steps for each of the floor's, and a few more to bend up to the bow.
const chain_steps = 2 * floor_steps + 4

// This allows for places and depths that are kept to a millimeter, even with a meter of chain.
const most_stretch = 1.005

// She moves by a sag that's solved for a level bottom, so that's the one to draw where it fits.
// Where it would cut the real bottom, or take more chain than she has, the chain is hung afresh.
pub fn chain_at(night: Night, boat: Boat, pose: Pose, frame: Int) -> List<Vector> {
  bow = bow_at(night, boat, pose, frame)
  chain = boat.chain(night.depth_over(pose.anchor, frame))
    else return List.filled(chain_steps, anchor_at(night, boat, pose, frame)) + [bow]

  laid = lay(night, chain, pose, bow)
  floor = floor_between(night, pose, 0.0, bow.x)
  if bow.x == 0.0 or (length(laid) <= most_stretch * boat.chain_m and clears(laid, floor)) {
    return laid
  }

  hang_afresh(floor, bow, boat.chain_m, wanted: length(laid))
}

// The part that rests follows the bottom, and the rest has the level bottom's sag, stretched to
// reach the bow.
fn lay(night: Night, chain: Chain, pose: Pose, bow: Vector) -> List<Vector> {
  resting = min(chain.length - chain.lifted(pose.pull), bow.x)
  var links = floor_between(night, pose, 0.0, resting)
  touchdown = links[floor_steps]
  sag_steps = chain_steps - floor_steps
  for i in 1..sag_steps {
    along = mix(resting, bow.x, F64(i) / F64(sag_steps))
    rise = if chain.depth > 0.0 {
      chain.height_at(pose.pull, min(along, chain.span(pose.pull))) / chain.depth
    } else {
      0.0
    }

    links.push(xy(along, max(mix(touchdown.y, bow.y, rise), floor_at(night, pose, along).y)))
  }

  links + [bow]
}

// A chain that goes over the floor if it can, and is as near to the `wanted` length as she has.
fn hang_afresh(floor: [Vector], bow: Vector, let_out: F64, wanted: F64) -> List<Vector> {
  longest = most_stretch * let_out
  slack = along_floor(floor, bow)
  taut = hung(slack, 0.0)
  if length(taut) > longest {
    // It's too short to go over, so it cuts through the humps by as little as it can.
    return fullest(longest, share => {
      taut.map(link => xy(link.x, mix(height_between(taut[0], bow, link.x), link.y, share)))
    })
  }

  // The sag runs from nothing to far more than any chain could have.
  fullest(min(wanted, longest), share => hung(slack, let_out * (share / (1.0 - share)).powi(2)))
}

fn length(line: [Vector]) -> F64 {
  var total = 0.0
  for i in 1..line.size { total += (line[i] - line[i - 1]).length() }
  total
}

// On the parabola through two points, which with no `bend` is a straight line.
fn height_between(from: Vector, to: Vector, x: F64, bend: F64 = 0.0) -> F64 {
  mix(from.y, to.y, (x - from.x) / (to.x - from.x)) - bend * (x - from.x) * (to.x - x)
}

fn height(line: [Vector], x: F64) -> F64 {
  next = line.find_where(point => point.x > x) else return line[line.size - 1].y
  height_between(line[next - 1], line[next], x)
}

fn clears(chain: [Vector], floor: [Vector]) -> Bool {
  chain.all(link => link.y >= height(floor, link.x) - 1e-6)
    and floor.all(point => height(chain, point.x) >= point.y - 1e-6)
}

// A chain that lies on the floor, and then goes up to the bow. It has a link at each of the floor's
// points and one between, and the rest are ever nearer to the bow, where a slack chain bends most.
fn along_floor(floor: [Vector], bow: Vector) -> List<Vector> {
  var links = List<Vector>()
  for i in 1..floor.size {
    links.extend([floor[i - 1], floor[i - 1].mix(floor[i], 0.5)])
  }

  while links.size < chain_steps {
    links.push(links[links.size - 1].mix(floor[floor.size - 1], 0.5))
  }

  links + [bow]
}

// Pulls that chain until it hangs in parabolas from one hump to the next. With no floor in its way,
// its middle would be `sag` below the straight line.
fn hung(slack: [Vector], sag: F64) -> List<Vector> {
  bend = 4.0 * sag / slack[slack.size - 1].x.powi(2)

  // These are its ends, and the links that still rest on the floor.
  var resting = List<Int>()
  resting.reserve(slack.size)
  for i, next in slack {
    while resting.size >= 2 {
      (from, link) = (slack[resting[resting.size - 2]], slack[resting[resting.size - 1]])
      if link.y > height_between(from, next, link.x, bend) { break }
      _ = resting.pop()
    }

    resting.push(i)
  }

  var links = copy slack
  for i in 1..resting.size {
    (from, to) = (resting[i - 1], resting[i])
    for edit link in links[from + 1..to] {
      link.y = height_between(slack[from], slack[to], link.x, bend)
    }
  }

  links
}

// Of lines that grow as a share goes from 0 toward 1, the last that's no longer than `longest`. If
// none is, it's the first.
fn fullest(longest: F64, line_at: fn(F64) -> List<Vector>) -> List<Vector> {
  var low = 0.0, high = 1.0
  while high - low > 1e-4 {
    middle = (low + high) / 2.0
    if length(line_at(middle)) <= longest { low = middle } else { high = middle }
  }

  line_at(low)
}
