// Reads the seabed back from what a picture shows, and sets it beside one frame of the night.
import ./drawing { sand, xy }
import ./model
import ./model_picture { Chart, read_chart, view_from_above }
import ./outcome { Outcome }
import ./position { Vector }
import ./seabed { Seabed }
import ./viewer { Shape }

// An outline is traced through cells of 4 pixels, and then straightened a little.
const outline_error = 6.0

// The lightness of water is its red, green and blue added up.
pub type Surface = water(lightness: F64) | bank | land

// A depth that's printed on the chart.
pub data Figure { place: Vector, words: Text }

data Layer { surface: Surface, loops: List<List<Vector>> }

// `open_water` is under all of the layers, and the view's `origin` and `size` are in pixels.
pub type Background {
  chart: Chart,
  origin: Vector,
  size: Vector,
  open_water: Surface,
  layers: List<Layer>,
  pub figures: List<Figure>,
}

fn surface_of(color: Str) -> Surface {
  if color.strip_prefix("rgb(") is some(channels) {
    return :water(viewer.numbers(channels.trim_suffix(")")).sum())
  }

  if color == sand { :bank } else { :land }
}

// It's all that's drawn from above before the shade beyond the chart's edge.
pub fn Background.new(shapes: [Shape], outcome: Outcome) -> Background {
  above = view_from_above(shapes)
  end = above.find_where(shape => shape.attribute("fill-rule") == "evenodd") else panic("no shade")
  [panel, water] = above[..end].filter(shape => shape.name == "rect")[..] else panic("no water")
  chart = read_chart(above, outcome)
  Background {
    chart,
    figures: above[..end]
      .filter(shape => shape.name == "text")
      .map(shape => Figure { place: chart.place(shape.transform.origin), words: shape.words }),
    size: xy(panel.number("width"), panel.number("height")),
    origin: panel.transform.origin,
    open_water: surface_of(water.fill),
    layers: above[..end]
      .filter(shape => shape.name == "path")
      .map(shape => Layer { surface: surface_of(shape.fill), loops: shape.loops() }),
  }
}

pub fn Background.at(self, place: Vector) -> Surface {
  top = @layers.last_where(layer => viewer.encloses(layer.loops, @chart.pixel(place)))
  top?.surface else @open_water
}

// A grid over the view, and each sounding that's in it, since rocks are small.
fn Background.places(self, seabed: Seabed) -> List<Vector> {
  var places = List<Vector>()
  for x in 0..12 {
    for y in 0..8 {
      places.push(@chart.place(@origin + @size * xy((F64(x) + 0.5) / 12.0, (F64(y) + 0.5) / 8.0)))
    }
  }

  for y, row in seabed.depths_m {
    for x in 0..row.size { places.push(xy(F64(x), F64(y)) * seabed.spacing_m) }
  }

  places.filter(place => {
    within = @chart.pixel(place) - @origin
    1.0 < within.x < @size.x - 1.0 and 1.0 < within.y < @size.y - 1.0
  })
}

// What shows at a place, and the least and the most depth within an outline's error of it.
data Sight { surface: Surface, least: F64, most: F64 }

fn Background.sight(self, seabed: Seabed, place: Vector) -> Sight {
  // Those are at the corners of a small box, or where the chart's rows and columns cross it.
  (low, high) = (
    place.map(n => n - outline_error / @chart.scale),
    place.map(n => n + outline_error / @chart.scale),
  )
  node = (place / seabed.spacing_m).map(n => n.round() * seabed.spacing_m).max(low).min(high)
  depths = [low.x, node.x, high.x].flat_map(x => {
    [low.y, node.y, high.y].map(y => model.depth(seabed, xy(x, y)))
  })

  Sight {
    surface: @at(place),
    least: depths.min() else panic("no depths"),
    most: depths.max() else panic("no depths"),
  }
}

// The outcome has to have at least one boat, and its soundings have to be over 12 pixels apart.
pub fn expect_seabed(shapes: [Shape], outcome: Outcome, frame: Int) {
  night = outcome.logbook.night
  background = Background(shapes, outcome)
  sights = background.places(night.seabed).map(place => background.sight(night.seabed, place))
  tides = night.frames.map(conditions => conditions.tide)
  (low, high) = (tides.min() else panic("no frames"), tides.max() else panic("no frames"))

  // Nothing is drawn dry unless it is. The waterline may lag by one of its 12 steps.
  for sight in sights {
    match sight.surface {
      :water(_) => expect sight.most + tides[frame] >= -(high - low) / 12.0
      :bank => expect sight.least + tides[frame] < 0.0 and sight.most + high >= 0.0
      :land => expect sight.least + high < 0.0
    }
  }

  expect_deeper_is_darker(sights, night.seabed, low)
  for figure in background.figures { expect_figure(figure, night.seabed, background.chart.scale) }
}

fn expect_deeper_is_darker(sights: [Sight], seabed: Seabed, low_tide: F64) {
  // Below the low-water line, no one shade covers more than a meter, or a quarter of all the
  // depths.
  deepest = seabed.depths_m.flat_map(row => row).max() else panic("no depths")
  band = max((deepest + low_tide) / 4.0, 1.0)
  for shallow in sights {
    :water(lighter) = shallow.surface else continue
    for deep in sights {
      :water(darker) = deep.surface else continue
      if deep.least > shallow.most { expect darker <= lighter }
      if deep.least > max(shallow.most, -low_tide) + band { expect darker < lighter }
    }
  }
}

// It's the depth of a sounding, at that sounding's place on the chart.
fn expect_figure(figure: Figure, seabed: Seabed, scale: F64) {
  place = (figure.place / seabed.spacing_m).map(n => n.round() * seabed.spacing_m)
  expect (figure.place - place).length() * scale < 0.15 and seabed.covers(place)
  expect figure.words == model.depth(seabed, place).to_fixed(1)
}
