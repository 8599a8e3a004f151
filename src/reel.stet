// Turns "how things are in each frame" into SVG that plays by itself, with no script. Each element
// also holds its first frame as plain attributes, for viewers that don't animate.
import markup
import ./position { Vector, toward, turn }
import ./spells { Spell }

// How far the animation may stray from the simulated frames.
const pixel_tolerance = 0.25
const degree_tolerance = 0.5

// The frames to show, and how long they take to play. A single frame makes a still picture.
pub data Reel { frames: Spell, length: Duration }

data Keyframe { frame: Int, values: List<F64> }

// How far through the reel a frame is, from 0 to 1.
pub fn Reel.progress(self, frame: Int) -> F64 {
  if @is_still() {
    0.0
  } else {
    F64(frame - @frames.first) / F64(@frames.last - @frames.first)
  }
}

pub fn Reel.is_still(self) -> Bool { @frames.first == @frames.last }

// Moves the content's origin to a pixel.
pub fn Reel.moved(self, content: Html, to: fn(Int) -> Vector) -> Html {
  keys = @keyframes(pixel_tolerance, frame => coordinates([to(frame)]))
  motion = @animate("animateTransform attributeName='transform' type='translate'", keys)
  "<g transform='translate({numbers(keys[0].values)})'>{motion}{content}</g>"
}

// Turns content that's drawn facing north to face a direction on the chart.
pub fn Reel.turned(self, content: Html, facing: fn(Int) -> Vector) -> Html {
  // Adding up small turns keeps it from spinning the long way round as it passes north.
  var bearings = List<F64>(), bearing = 0.0
  for frame in @frames.first..=@frames.last {
    bearing += turn(toward(bearing), facing(frame))
    bearings.push(bearing)
  }

  keys = @keyframes(degree_tolerance, frame => [bearings[frame - @frames.first]])
  motion = @animate("animateTransform attributeName='transform' type='rotate'", keys)
  "<g transform='rotate({numbers(keys[0].values)})'>{motion}{content}</g>"
}

// A line through the same number of pixels in each frame. It takes its colors from its parent.
pub fn Reel.line(self, through: fn(Int) -> List<Vector>) -> Html {
  keys = @keyframes(pixel_tolerance, frame => coordinates(through(frame)))
  motion = @animate("animate attributeName='points'", keys)
  "<polyline points='{numbers(keys[0].values)}'>{motion}</polyline>"
}

// The points of a line that doesn't move, and passes near a pixel for each frame.
pub fn Reel.curve(self, through: fn(Int) -> Vector) -> Text {
  keys = @keyframes(pixel_tolerance, frame => coordinates([through(frame)]))
  keys.map(key => numbers(key.values)).join(" ")
}

pub fn Reel.shown_when(self, content: Html, is_shown: fn(Int) -> Bool) -> Html {
  @shown_in(content, spells.find(List.filled_by(@frames.last + 1, frame => is_shown(frame))))
}

// The spells have to be in order, with gaps between them.
pub fn Reel.shown_in(self, content: Html, shown: [Spell]) -> Html {
  var keys = List<Keyframe>()
  for spell in shown {
    if spell.last < @frames.first or spell.first > @frames.last { continue }
    keys.push(Keyframe { frame: max(spell.first, @frames.first), values: [1.0] })
    if spell.last < @frames.last { keys.push(Keyframe { frame: spell.last + 1, values: [0.0] }) }
  }

  if keys.is_empty() { return "" }
  if keys[0].frame > @frames.first {
    keys.insert(0, Keyframe { frame: @frames.first, values: [0.0] })
  }

  switching = @animate("animate attributeName='opacity' calcMode='discrete'", keys)
  "<g opacity='{numbers(keys[0].values)}'>{switching}{content}</g>"
}

// Words at the origin that change. SVG can't animate text, so each wording is shown in its turn.
pub fn Reel.caption(self, words_at: fn(Int) -> Text) -> Html {
  var turns = Map<Text, List<Spell>>()
  for frame in @frames.first..=@frames.last {
    edit shown = turns.get_or_insert(words_at(frame), [])
    if shown.last()?.last == frame - 1 {
      shown[shown.size - 1].last = frame
    } else {
      shown.push(Spell { first: frame, last: frame })
    }
  }

  Html.join(turns.map((words, shown) => @shown_in("<text>{words}</text>", shown)))
}

// Keeps just enough frames that straight lines between them pass within `tolerance` of the rest.
fn Reel.keyframes(self, tolerance: F64, sample: fn(Int) -> List<F64>) -> List<Keyframe> {
  var key = Keyframe { frame: @frames.first, values: sample(@frames.first) }
  var keys: List<Keyframe> = [key]
  var previous = key

  // For each value, the slopes from `key` that pass near all of the frames since.
  any_slope = List.filled(key.values.size, (-F64.infinity(), F64.infinity()))
  var slopes = copy any_slope
  for frame in @frames.first + 1..=@frames.last {
    values = sample(frame)
    var fits = true
    for i, (low, high) in slopes {
      fits = fits and low <= (values[i] - key.values[i]) / F64(frame - key.frame) <= high
    }

    if not fits {
      keys.push(previous)
      key = previous
      slopes = copy any_slope
    }

    elapsed = F64(frame - key.frame)
    for i, edit range in slopes {
      change = values[i] - key.values[i]
      range =
        (max(range.0, (change - tolerance) / elapsed), min(range.1, (change + tolerance) / elapsed))
    }

    previous = Keyframe { frame, values }
  }

  if not @is_still() { keys.push(previous) }
  keys
}

// Html takes no data in an animation's `values`, so this writes the tag itself. That's safe, since
// only a literal and numbers go into it.
fn Reel.animate(self, opening: Literal, keys: [Keyframe]) -> Html {
  values = keys.map(key => numbers(key.values))
  if values.all(value => value == values[0]) { return "" }

  times = keys.map(key => @progress(key.frame).to_fixed(6).without_trailing_zeros()).join(";")
  timing = "dur='{@length.float_seconds()}s' repeatCount='indefinite' keyTimes='{times}'"
  markup.any_html("<{opening} {timing} values='{values.join(";")}'/>\n")
}

fn coordinates(pixels: [Vector]) -> List<F64> {
  var flat = List<F64>()
  for pixel in pixels { flat.extend([pixel.x, pixel.y]) }
  flat
}

fn numbers(values: [F64]) -> Text { values.map(value => "{value.round_to(1)}").join(" ") }

// Pixels as a `points` attribute or a path lists them.
pub fn points(pixels: [Vector]) -> Text { numbers(coordinates(pixels)) }
