// The background of the view from above: depths, land, and the banks that the tide uncovers.
import markup
import ./camera { Camera }
import ./contours
import ./drawing { ink, paper, sand, xy }
import ./night { Night }
import ./position { Vector, mix }
import ./reel { Reel, points }
import ./seabed { Seabed }

const cell_pixels = 4.0
const sounding_pixels = 110.0
const waterlines = 12
const land = "#2f4a38"

pub fn draw(night: Night, camera: Camera, reel: Reel) -> Html {
  depths = sample(night.seabed, camera)
  (low_tide, high_tide) = night.range(frame => night.frames[frame].tide)
  var layers = bands(depths, low_tide)
  for i in 0..waterlines {
    tide = mix(low_tide, high_tide, (F64(i) + 0.5) / F64(waterlines))
    layers.push(
      reel.shown_when(shallows(depths, -tide, sand), frame => night.frames[frame].tide <= tide)
    )
  }

  layers.push(shallows(depths, -high_tide, land))
  layers.push(soundings(night.seabed, camera))
  layers.push(uncharted(night.seabed, camera))
  Html.join(layers)
}

fn sample(seabed: Seabed, camera: Camera) -> List<List<F64>> {
  nodes = camera.size / cell_pixels + 2.0
  List.filled_by(nodes.y.to_int_clamped(0), row => {
    List.filled_by(nodes.x.to_int_clamped(0), column => {
      seabed.depth(camera.point(xy(F64(column), F64(row)) * cell_pixels))
    })
  })
}

fn shallows(depths: [List<F64>], level: F64, color: Str) -> Html {
  loops = contours.around(depths, level)
    .map(outline => "M{points(outline.map(node => node * cell_pixels))}Z")
  if loops.is_empty() { "" } else { "<path fill='{color}' d='{loops.join("")}'/>\n" }
}

// The water, in bands that get lighter from the deepest up to the low-water line.
fn bands(depths: [List<F64>], low_tide: F64) -> List<Html> {
  var deepest = 1.0 - low_tide
  for row in depths {
    for depth in row { deepest = max(deepest, depth) }
  }

  step = drawing.round_step((deepest + low_tide) / 12.0)
  var layers: List<Html> = ["<rect width='100%' height='100%' fill='{water_color(1.1)}'/>\n"]
  var level = (deepest / step).floor() * step
  while level > -low_tide {
    layers.push(shallows(depths, level, water_color((level + low_tide) / (deepest + low_tide))))
    level -= step
  }

  layers
}

// `depth` runs from 0 at the shore to about 1.
fn water_color(depth: F64) -> Text {
  channels = [mix(52.0, 14.0, depth), mix(122.0, 44.0, depth), mix(142.0, 84.0, depth)]
  "rgb({channels.map(channel => channel.to_fixed(0)).join(",")})"
}

// As many of the instructor's own depths as there's room for.
fn soundings(seabed: Seabed, camera: Camera) -> Html {
  stride = (sounding_pixels / (seabed.spacing_m * camera.scale)).ceil().to_int_clamped(1)
  var labels = List<Html>()
  for row in stride / 2..seabed.depths_m.size by stride {
    for column in stride / 2..seabed.depths_m[row].size by stride {
      depth = seabed.depths_m[row][column]
      pixel = camera.pixel(xy(F64(column), F64(seabed.depths_m.size - 1 - row)) * seabed.spacing_m)
      if depth > 0.0 and 0.0 < pixel.x < camera.size.x and 0.0 < pixel.y < camera.size.y {
        labels.push(drawing.placed(pixel, "<text y='4'>{depth.to_fixed(1)}</text>"))
      }
    }
  }

  "<g fill='{ink}' opacity='.45' font-size='11' font-style='italic' text-anchor='middle'>{labels}</g>\n"
}

// Dims whatever lies beyond the chart's edge.
fn uncharted(seabed: Seabed, camera: Camera) -> Html {
  hole = box(camera.pixel(Vector.zero()), camera.pixel(seabed.extent()))
  "<path d='{box(Vector.zero(), camera.size)}{hole}' fill-rule='evenodd' fill='{paper}' opacity='.55'/>\n"
}

fn box(from: Vector, to: Vector) -> Text {
  "M{points([from, xy(to.x, from.y), to, xy(from.x, to.y)])}Z"
}
