// Plays a saved picture as a browser would, and says what's where. It knows only as much SVG as
// the program writes, and none of the code that writes it.
import ./position { Vector }

pub fn numbers(text: Str) -> List<F64> {
  text.split_in(ascii_set(" ,MZ")).filter_map(word => word.to_float())
}

pub fn points(values: [F64]) -> List<Vector> {
  values.chunks(2).map(pair => Vector { x: pair[0], y: pair[1] })
}

// Where an element's own origin and unit steps fall in the picture.
pub data Transform {
  origin: Vector = Vector.zero(),
  right: Vector = Vector { x: 1.0, y: 0.0 },
  down: Vector = Vector { x: 0.0, y: 1.0 },
}

pub fn Transform.place(self, point: Vector) -> Vector {
  @origin + @right * point.x + @down * point.y
}

fn Transform.then(self, kind: Str, values: [F64]) -> Transform {
  match kind {
    "translate" => Transform { ..self, origin: @place(points(values)[0]) }
    "scale" => Transform {
      ..self,
      right: @right * values[0],
      down: @down * values[values.size - 1],
    }
    "rotate" => {
      (sin, cos) = (values[0].to_radians().sin(), values[0].to_radians().cos())
      Transform { ..self, right: @right * cos + @down * sin, down: @down * cos - @right * sin }
    }
    else => panic("unknown transform")
  }
}

data Animation {
  attribute: Text,
  kind: Text,
  is_discrete: Bool,
  seconds: F64,
  times: List<F64>,
  values: List<List<F64>>,
}

fn Animation.new(attributes: Map<Text, Text>) -> Animation {
  Animation {
    attribute: attributes["attributeName"],
    kind: attributes.get("type") else "",
    is_discrete: attributes.get("calcMode") == "discrete",
    seconds: numbers(attributes["dur"].trim_suffix("s"))[0],
    times: numbers(attributes["keyTimes"].replace(";", " ")),
    values: attributes["values"].split(';').map(value => numbers(value)),
  }
}

// This is the first play, which is held at its end.
fn Animation.at(self, seconds: F64) -> List<F64> {
  progress = seconds / @seconds
  key = @times.count(time => time <= progress) - 1
  if @is_discrete or key == @times.size - 1 { return @values[key] }

  share = (progress - @times[key]) / (@times[key + 1] - @times[key])
  (from, to) = (@values[key], @values[key + 1])
  List.filled_by(from.size, i => from[i] * (1.0 - share) + to[i] * share)
}

// Its attributes include the colors and the clipping that it inherits.
data Element {
  name: Text,
  parent: Int?,
  attributes: Map<Text, Text>,
  words: Text,
  animations: List<Animation> = [],
}

pub type Picture { elements: List<Element> }

pub fn Picture.new(svg: Str) -> Picture {
  var elements = List<Element>(), open = List<Int>()
  for piece in svg.split('<') {
    (tag, some(words)) = piece.cut('>') else continue
    if tag.starts_with("/") {
      expect elements[open.pop() else panic("nothing is open")].name == tag[1..]
      continue
    }

    name = tag.words().list()[0]
    parts = tag[name.size..].split('\'').list()
    var attributes = Map<Text, Text>()
    for i in 1..parts.size by 2 { attributes[parts[i - 1].trim().trim_suffix("=")] = parts[i] }
    if name.starts_with("animate") {
      elements[open[open.size - 1]].animations.push(Animation(attributes))
      continue
    }

    if open.last() is some(parent) {
      for key in ["fill", "stroke", "clip-path"] {
        if elements[parent].attributes.get(key) is some(value) {
          _ = attributes.get_or_insert(key, value)
        }
      }
    }

    elements.push(Element { name, parent: open.last(), attributes, words })
    if not tag.ends_with("/") { open.push(elements.size - 1) }
  }

  expect open.is_empty()
  Picture { elements }
}

// An element as it's seen at one moment. `panel` names the clipped area that it's in, if any.
pub data Shape {
  name: Str,
  words: Str,
  attributes: read Map<Text, Text>,
  panel: Str,
  fill: Str,
  stroke: Str,
  transform: Transform,
  line: List<Vector>,
}

pub fn Shape.attribute(self, name: Str) -> Str { @attributes.get(name) else "" }

pub fn Shape.number(self, name: Str) -> F64 { numbers(@attributes[name])[0] }

// The loops of a path that has only straight sides.
pub fn Shape.loops(self) -> List<List<Vector>> {
  @attribute("d")
    .split('Z')
    .map(part => points(numbers(part)).map(point => @transform.place(point)))
}

// SVG fills wherever a path's loops, taken together, wind around.
pub fn encloses(loops: [List<Vector>], pixel: Vector) -> Bool {
  var winding = 0
  for corners in loops {
    for i, from in corners {
      to = corners[(i + 1) % corners.size]
      if (from.y <= pixel.y) == (to.y <= pixel.y) { continue }
      x = from.x + (to.x - from.x) * (pixel.y - from.y) / (to.y - from.y)
      if x > pixel.x {
        winding += if to.y > from.y { 1 } else { -1 }
      }
    }
  }

  winding != 0
}

fn Element.animated(self, attribute: Str, seconds: F64?) -> (Str, List<F64>)? {
  animation = try @animations.first_where(found => found.attribute == attribute)
  (animation.kind, animation.at(try seconds))
}

// All that shows after this many seconds, or with none, in a viewer that doesn't animate.
pub fn Picture.at(self, seconds: F64?) -> List<Shape> {
  var transforms = List<Transform?>(), shapes = List<Shape>()
  for element in @elements {
    outer = if element.parent is some(parent) { transforms[parent] } else { Transform {} }
    shown = if outer is some(transform) { element.inside(transform, seconds) } else { none }
    transforms.push(shown)
    if shown is some(transform) { shapes.push(element.shape(transform, seconds)) }
  }

  shapes
}

fn Element.attribute(self, name: Str) -> Str { @attributes.get(name) else "" }

// It's none while the element is hidden.
fn Element.inside(self, outer: Transform, seconds: F64?) -> Transform? {
  opacity = @animated("opacity", seconds)?.1 else numbers(@attribute("opacity"))
  if opacity.first() == 0.0 { return none }
  if @animated("transform", seconds) is some((kind, values)) { return outer.then(kind, values) }

  (kind, some(values)) = @attribute("transform").cut('(') else return outer
  outer.then(kind, numbers(values.trim_suffix(")")))
}

fn Element.shape(self, transform: Transform, seconds: F64?) -> Shape {
  line = @animated("points", seconds)?.1 else numbers(@attribute("points"))
  Shape {
    name: @name,
    words: @words,
    attributes: @attributes,
    panel: @attribute("clip-path"),
    fill: @attribute("fill"),
    stroke: @attribute("stroke"),
    transform,
    line: points(line).map(point => transform.place(point)),
  }
}
