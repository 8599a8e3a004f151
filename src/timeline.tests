import ./position { Vector }
import ./samples { at, level }
import ./viewer { Picture }

// The wind's graph, in pixels above its baseline.
fn wind_graph(night: Night) -> List<Vector> {
  axis = Axis { night, width: 700.0 }
  graph = Picture(axis.graph("wind", wind_color, frame => night.frames[frame].wind.length()).xml())
  path = graph.at(none).first_where(shape => shape.name == "path") else panic("no graph is drawn")
  corners = viewer.numbers(path.attribute("d").trim_suffix("V0"))
  viewer.points(corners)[1..].map(corner => xy(corner.x, -corner.y))
}

test "a short gust shows in the graph of a long night" {
  breeze = (8.0, 0.0)
  night = Night(level(6.0), [
    at("19:00", breeze),
    at("01:00:10", breeze),
    at("01:00:40", wind: (60.0, 0.0)),
    at("01:01:30", breeze),
    at("07:00", breeze),
  ])
  expect wind_graph(night).any(corner => corner.y > 18.5)
}
