// Reads the boats back from what a picture shows, and sets them beside one frame of the night.
// Scales are taken from the picture too, and not from the code that drew it.
import ./drawing { aground_color, close_color, dragging_color, xy }
import ./model
import ./night { Night }
import ./outcome { Outcome }
import ./position { Vector }
import ./track { Track }
import ./viewer { Shape }

// An animation may stray a quarter of a pixel, and each of two pixels is rounded to a tenth.
const pixel_error = 0.36
const degree_error = 0.56

pub fn only(shapes: [Shape], is_wanted: fn(Shape) -> Bool) -> Shape {
  found = shapes.filter(shape => is_wanted(shape))
  expect found.size == 1
  found[0]
}

fn expect_near(drawn: Vector, wanted: Vector, error: F64 = pixel_error) {
  expect drawn.x.is_near(wanted.x, error) and drawn.y.is_near(wanted.y, error)
}

fn expect_in_sight(panel: [Shape], pixel: Vector) {
  background = panel.first_where(shape => shape.name == "rect") else panic("no background")
  within = pixel - background.transform.origin
  expect 0.0 <= within.x <= background.number("width")
    and 0.0 <= within.y <= background.number("height")
}

// A label is centered, in bold type of 12 pixels, with an outline of 1.5. Unless its length is set,
// it may be as wide as any common font makes it, and beyond the Latin letters that's very wide.
pub fn expect_whole(panel: [Shape], label: Shape) {
  widest = label.words.char_list().sum(c => if Int(c) < 0x180 { 13.5 } else { 120.0 })
  width = label.attribute("textLength").to_float() else widest
  baseline = label.transform.place(xy(0.0, label.number("y")))
  expect_in_sight(panel, baseline - xy(width / 2.0 + 1.5, 12.5))
  expect_in_sight(panel, baseline + xy(width / 2.0 + 1.5, 4.5))
}

// What the log says of one boat in one frame. `approaches` is how many she's part of.
data Troubles { approaches: Int = 0, is_aground: Bool = false, is_dragging: Bool = false }

fn troubles(outcome: Outcome, index: Int, frame: Int) -> Troubles {
  track = outcome.logbook.fleet.get(index) else return Troubles {}
  Troubles {
    approaches: outcome.logbook.approaches.count(entry => {
      (entry.one == index or entry.other == index)
        and entry.frames.first <= frame <= entry.frames.last
    }),
    is_aground: model.clearance(outcome.logbook.night, track.boat, track.poses[frame], frame) < 0.0,
    is_dragging: track.poses[frame].grip is :dragging | :lifted,
  }
}

fn expect_warnings(shapes: [Shape], logged: Troubles) {
  expect shapes.any(shape => shape.words == "AGROUND") == logged.is_aground
  expect shapes.any(shape => shape.words == "DRAGGING") == logged.is_dragging
}

// Those that are drawn from the same origin as `shape`, and so move with it.
fn alongside(shapes: [Shape], shape: Shape) -> List<Shape> {
  shapes.filter(other => other.transform.origin == shape.transform.origin)
}

fn panel_of(shapes: [Shape], shape: Shape) -> List<Shape> {
  shapes.filter(other => other.panel == shape.panel)
}

// The pixel of the chart's southwest corner, and the pixels in a meter.
pub data Chart { corner: Vector, scale: F64 }

pub fn Chart.pixel(self, place: Vector) -> Vector { @corner + xy(place.x, -place.y) * @scale }

pub fn Chart.place(self, pixel: Vector) -> Vector { (pixel - @corner) / xy(@scale, -@scale) }

pub fn view_from_above(shapes: [Shape]) -> List<Shape> {
  compass = shapes.first_where(shape => shape.words == "N") else panic("no view from above")
  expect shapes.count(shape => shape.words == "N") == 1
  panel_of(shapes, compass)
}

fn is_hull(shape: Shape) -> Bool { shape.attribute("d").starts_with("M0 0C") }

// The first hull gives the scale, which the chart's outline and the scale bar have to share.
pub fn read_chart(above: [Shape], outcome: Outcome) -> Chart {
  hull = above.first_where(is_hull) else panic("no boat is drawn")
  shade = only(above, shape => shape.attribute("fill-rule") == "evenodd")
  outline = viewer.points(viewer.numbers(shade.attribute("d")))[4..]
    .map(corner => shade.transform.place(corner))
  chart = Chart {
    corner: outline[0],
    scale: hull.transform.down.length() / outcome.logbook.fleet[0].boat.length_m,
  }

  expect_near(outline[2], chart.pixel(outcome.logbook.night.seabed.extent()), 0.11)

  bar = only(above, shape => shape.attribute("d").starts_with("M0 -5V0H"))
  meters = viewer.numbers(only(alongside(above, bar), shape => shape.name == "text").words)[0]
  expect bar.attribute("d") == "M0 -5V0H{(meters * chart.scale).round()}v-5"
  chart
}

fn expect_from_above(
  above: [Shape],
  chart: Chart,
  outcome: Outcome,
  track: Track,
  frame: Int,
  logged: Troubles,
) {
  (boat, pose) = (track.boat, track.poses[frame])
  (anchor, bow) = (chart.pixel(model.point(pose.anchor)), chart.pixel(model.point(pose.bow)))
  label = only(above, shape => shape.words == boat.name)
  middle = model.point(pose.bow) - pose.heading * (boat.length_m / 2.0)
  expect_near(label.transform.origin, chart.pixel(middle))
  expect_warnings(alongside(above, label), logged)

  // Her color is that of her name. The hull is drawn one unit each way, with its stern down.
  hull = only(above, shape => is_hull(shape) and shape.fill == label.fill)
  stern = hull.transform.down
  expect_near(hull.transform.origin, bow)
  expect xy(-stern.x, stern.y).normalize_or_zero().dot(pose.heading)
    >= degree_error.to_radians().cos()
  expect stern.length().is_near(boat.length_m * chart.scale, 1e-6)
  expect hull.transform.right.length().is_near(boat.beam_m * chart.scale, 1e-6)
  if outcome.logbook.night.seabed.covers(pose.anchor.point()) {
    expect_in_sight(above, hull.transform.origin)
    for shape in alongside(above, label) {
      if shape.name == "text" { expect_whole(above, shape) }
    }
  }

  halos = alongside(above, hull).filter(shape => shape.fill == close_color)
  expect halos.size == min(logged.approaches, 1)
  for halo in halos {
    expect halo.number("width").is_near((boat.beam_m + outcome.logbook.close_m) * chart.scale, 1e-6)
    expect halo.number("height")
      .is_near((boat.length_m + outcome.logbook.close_m) * chart.scale, 1e-6)
  }

  tackle = above.filter(shape => shape.stroke == label.fill)
  expect_near(only(tackle, shape => shape.name == "path").transform.origin, anchor)
  chain = only(tackle, shape => shape.name == "polyline" and shape.attribute("opacity") == "").line
  expect chain.size == 2
  expect_near(chain[0], anchor)
  expect_near(chain[1], bow)

  // A trail has a point every 3 pixels.
  trail = only(tackle, shape => shape.attribute("opacity") != "").line
  expect trail.any(pixel => (pixel - bow).length() < 3.2)
  furrows = above.filter(shape => shape.stroke == dragging_color)
  expect furrows.any(furrow => furrow.line.any(pixel => (pixel - anchor).length() < 3.2))
}

// What the legend says of a spot's mark. Only a clear one is a circle.
fn key_of(shapes: [Shape], mark: Shape) -> Text {
  timeline = panel_of(shapes, only(shapes, shape => shape.words == "frame"))
  sample = only(timeline, shape => {
    shape.name == mark.name
      and ["d", "r", "fill", "stroke"].all(key => shape.attribute(key) == mark.attribute(key))
  })

  key = only(alongside(timeline, sample), shape => shape.name == "text").words
  expect (mark.name == "circle") == (key == "clear spot")
  key
}

// The legend's words for the mark at a spot, if it has one.
pub fn read_mark(shapes: [Shape], chart: Chart, place: Vector) -> Text? {
  start = "{place.x.round_to(3)} m east, {place.y.round_to(3)} m north: "
  at = try shapes.find_where(shape => shape.words.starts_with(start))
  (tip, mark) = (shapes[at], shapes[at + 1])
  expect_near(tip.transform.origin, chart.pixel(place))
  expect mark.transform.origin == tip.transform.origin
  key_of(shapes, mark)
}

// Each spot has its mark, unless the forecast refuses it and has it on dry land.
fn expect_spots(shapes: [Shape], chart: Chart, outcome: Outcome) {
  has_third_key = shapes.any(shape => shape.words == "refused by a what-if")
  expect has_third_key == (outcome.search is not none and outcome.summaries.size > 1)

  search = outcome.search else return
  for trial in search.trials {
    place = model.point(trial.anchor)
    wanted = if trial.verdict is :clear(_) {
      "clear spot"
    } else if trial.night == 0 {
      "refused spot"
    } else {
      "refused by a what-if"
    }

    key = read_mark(shapes, chart, place) else {
      expect wanted == "refused spot" and model.water(outcome.forecast, place, 0) < 0.001
      continue
    }

    expect key == wanted
  }
}

// The one hull that's seen from the side. It's drawn one unit long and one deep, from her bow at
// the waterline.
pub fn side_hull(shapes: [Shape]) -> Shape {
  only(shapes, shape => shape.attribute("d").starts_with("M0 0Q"))
}

fn expect_from_side(side: [Shape], night: Night, track: Track, frame: Int, logged: Troubles) {
  (boat, pose) = (track.boat, track.poses[frame])
  expect side.any(shape => shape.words == boat.name)
  expect side.any(shape => shape.words == "{boat.chain_m} m of chain")
  expect_warnings(side, logged)

  hull = side_hull(side)
  bow = hull.transform.origin
  scale = hull.transform.right.x / boat.length_m
  expect hull.transform.down.y.is_near(boat.draft_m * scale, 1e-6)
  expect_in_sight(side, bow)

  // These are measured between two things that each may stray.
  error = 2.0 * pixel_error
  surface = only(side, shape => shape.name == "polyline" and shape.fill == "#2a6f97").line[1].y
  anchor = only(side, shape => shape.attribute("d").starts_with("M0 0L-11")).transform.origin
  span = (model.point(pose.bow) - model.point(pose.anchor)).length()
  sunk = min(model.water(night, model.point(pose.anchor), frame), boat.chain_m)
  raised = max(-model.clearance(night, boat, pose, frame), 0.0)
  expect_near(bow, xy(anchor.x + span * scale, surface - raised * scale), error)
  expect anchor.y.is_near(surface + sunk * scale, error)
  expect_in_sight(side, anchor)

  // Her keel is in sight, and so is the bottom under it, if her chain could reach that far down.
  water = model.clearance(night, boat, pose, frame) + boat.draft_m
  expect_in_sight(side, hull.transform.place(xy(1.0, 1.0)))
  expect_in_sight(side, xy(bow.x, surface + min(water, boat.chain_m) * scale))

  lines = side.filter(shape => shape.name == "polyline" and shape.stroke == hull.fill)
  chain = only(lines, shape => shape.fill == "none").line
  expect_near(chain[0], anchor, error)
  expect_near(chain[chain.size - 1], bow, error)

  gauge = only(lines, shape => shape.fill != "none").line
  expect (gauge[1].x - gauge[0].x).is_near(80.0 * pose.pull / 9.81 / boat.hold_kg, error)
}

// In her lane, each bar that's titled with this frame is under the cursor, and they match the log.
fn expect_lane(timeline: [Shape], track: Track, frame: Int, logged: Troubles) {
  cursor = only(timeline, shape => shape.attribute("stroke-width") == "2").transform.origin.x
  lane = alongside(timeline, only(timeline, shape => shape.words == track.boat.name))
  var colors = List<Str>()
  for i, title in lane {
    (_, some(frames)) = title.words.cut_text(": frames ") else continue
    ends = viewer.numbers(frames.replace("-", " "))
    if not (ends[0] <= F64(frame) <= ends[1]) { continue }

    bar = lane[i - 1]
    left = bar.transform.origin.x + bar.number("x")
    expect left - pixel_error <= cursor <= left + bar.number("width") + pixel_error
    if ends[0] == F64(frame) { expect cursor.is_near(left, pixel_error) }
    colors.push(bar.fill)
  }

  expect colors.count(color => color == close_color) == logged.approaches
  expect colors.has(aground_color) == logged.is_aground
  expect colors.has(dragging_color) == logged.is_dragging
}

fn expect_clock(shapes: [Shape], night: Night, frame: Int) {
  minutes = only(shapes, shape => shape.words.starts_with(":"))
  face = alongside(shapes, minutes).map(shape => shape.words).join("")
  expect face == "{night.clock(frame)}".first_bytes(5)
}

// Which way the arrow points, on the chart, that has the color of the speed under this caption.
// It's none if no arrow shows.
pub fn read_dial(shapes: [Shape], moving: Str, still: Str) -> Vector? {
  caption = only(shapes, shape => shape.words.starts_with(moving) or shape.words == still)
  speed = only(shapes, shape => {
    shape.words.ends_with(" kn") and shape.transform.origin.x == caption.transform.origin.x
  })

  arrows =
    shapes.filter(shape => shape.name == "path" and shape.panel == "" and shape.fill == speed.fill)
  expect arrows.size == if caption.words == still { 0 } else { 1 }

  // Its outline begins at its tip.
  arrow = try arrows.first()
  tip = viewer.points(viewer.numbers(arrow.attribute("d").cut('L').0))[0]
  shaft = arrow.transform.place(tip) - arrow.transform.origin
  xy(shaft.x, -shaft.y).normalize_or_zero()
}

fn expect_arrow(arrow: Vector?, flow: Vector) {
  expect (arrow is none) == (flow.length() < 1e-10)
  if arrow is some(direction) {
    expect direction.dot(flow) >= flow.length() * degree_error.to_radians().cos()
  }
}

// The outcome has to have at least one boat, and no more than have colors of their own.
pub fn expect_frame(shapes: [Shape], outcome: Outcome, frame: Int) {
  var tracks = copy outcome.logbook.fleet
  if outcome.search is some(search) and search.suggestion is some(track) { tracks.push(track) }

  above = view_from_above(shapes)
  chart = read_chart(above, outcome)
  expect above.count(is_hull) == tracks.size
  expect_spots(shapes, chart, outcome)
  expect_clock(shapes, outcome.logbook.night, frame)
  expect_arrow(read_dial(shapes, "wind from", "calm"), outcome.logbook.night.frames[frame].wind)
  expect_arrow(
    read_dial(shapes, "current to", "slack"),
    outcome.logbook.night.frames[frame].current,
  )

  timeline = panel_of(shapes, only(shapes, shape => shape.words == "frame"))
  captions = shapes.filter(shape => shape.words.ends_with("m of chain"))
  expect captions.size == tracks.size
  for i, track in tracks {
    logged = troubles(outcome, i, frame)
    expect_from_above(above, chart, outcome, track, frame, logged)
    expect_from_side(panel_of(shapes, captions[i]), outcome.logbook.night, track, frame, logged)
    if i < outcome.logbook.fleet.size { expect_lane(timeline, track, frame, logged) }
  }
}
