import random
import ./night { Reading, knot }
import ./position { Vector }
import ./samples { at, level }
import ./viewer { Picture }

// The wind's graph, in pixels above its baseline.
fn wind_graph(night: Night) -> List<Vector> {
  axis = Axis { night, width: 700.0 }
  graph = Picture(axis.graph("wind", wind_color, frame => night.frames[frame].wind.length()).xml())
  path = graph.at(none).first_where(shape => shape.name == "path") else panic("no graph is drawn")
  corners = viewer.numbers(path.attribute("d").trim_suffix("V0"))
  viewer.points(corners)[1..].map(corner => xy(corner.x, -corner.y))
}

test "a short gust shows in the graph of a long night" {
  breeze = (8.0, 0.0)
  night = Night(level(6.0), [
    at("19:00", breeze),
    at("01:00:10", breeze),
    at("01:00:40", wind: (60.0, 0.0)),
    at("01:01:30", breeze),
    at("07:00", breeze),
  ])
  expect wind_graph(night).any(corner => corner.y > 18.5)
}

// The graph is at this height somewhere within half a pixel of `x`.
fn passes_near(graph: [Vector], x: F64, height: F64) -> Bool {
  var low = F64.infinity(), high = -F64.infinity()
  for i in 1..graph.size {
    (from, to) = (graph[i - 1], graph[i])
    if to.x < x - 0.5 or from.x > x + 0.5 { continue }
    for (side, end) in [(x - 0.5, from), (x + 0.5, to)] {
      y = if from.x < side < to.x {
        position.mix(from.y, to.y, (side - from.x) / (to.x - from.x))
      } else {
        end.y
      }

      (low, high) = (min(low, y), max(high, y))
    }
  }

  low - 0.5 <= height <= high + 0.5
}

test "a graph passes near every frame, with readings from seconds to hours apart" (seed: u64) {
  var rng = random.new(seed)
  var readings: List<Reading> = [at("19:00", wind: (60.0, 0.0))]
  for i in 0..8 {
    time = readings[i].time.plus(1s * (1 + rng.below([20, 400, 8000][rng.below(3)])))
    readings.push(Reading { ..readings[i], time, wind_knots: 60.0 * rng.float() })
  }

  night = Night(level(6.0), readings)
  graph = wind_graph(night)
  for frame, conditions in night.frames {
    x = 96.0 + 700.0 * F64(frame) / F64(night.frames.size)
    expect passes_near(graph, x, 19.0 * conditions.wind.length() / (60.0 * knot))
  }
}
