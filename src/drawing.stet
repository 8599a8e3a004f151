// What the parts of the picture share: their colors, boxes and cast of boats.
import markup
import ./outcome { Outcome }
import ./position { Vector }
import ./reel { Reel }
import ./spells { Spell }
import ./track { Track }
import ./troubles { aground_spells, close_spells, dragging_spells }

pub const paper = "#0b1220"
pub const panel = "#131e33"
pub const ink = "#e8eef7"
pub const faint = "#93a4bd"
pub const sand = "#a8976a"
pub const wind_color = "#f1f5f9"
pub const current_color = "#38d6e8"
pub const tide_color = "#6aa5ff"
pub const clear_color = "#6ef3a0"
pub const doubtful_color = "#ffe14d"
pub const close_color = "#ff4d5e"
pub const aground_color = "#ffb020"
pub const dragging_color = "#e26bff"

const boat_colors: List<Text> = [
  "#ffd97a", "#ffa8c5", "#a9c8ff", "#ffab7a", "#d4ee8a", "#cdb4ff", "#96ece4", "#e6d5bd",
]

// A part of the picture, in pixels.
pub data Area { x: F64, y: F64, width: F64, height: F64 }

pub fn Area.bottom(self) -> F64 { @y + @height }

// Puts content in the area, with the origin at its top left, and cuts off what doesn't fit. A
// nested <svg> would do that too, but Chromium runs each of those on a clock of its own.
pub fn Area.frame(self, content: Html) -> Html {
  """
    <clipPath id='area-{@x}-{@y}'><rect width='{@width}' height='{@height}' rx='8'/></clipPath>
    <g transform='translate({@x} {@y})' clip-path='url(#area-{@x}-{@y})'>
    <rect width='{@width}' height='{@height}' fill='{panel}'/>
    {content}</g>

    """
}

// A boat in the picture, and the frames in which she's marked as being in each kind of trouble.
pub data Actor {
  track: read Track,
  color: Text,
  is_newcomer: Bool = false,
  close: List<Spell> = [],
  aground: List<Spell> = [],
  dragging: List<Spell> = [],
}

// The troubles that are spelled out beside her, both from above and from the side.
pub table Warning | words: Str | color: Str {
  dragging        | "DRAGGING" | dragging_color
  aground         | "AGROUND"  | aground_color
}

// The warning's words, which show only while she has that trouble.
pub fn Actor.warning(self, warning: Warning, reel: Reel, y: F64, x: F64? = none) -> Html {
  spells = match warning {
    :dragging => @dragging[..]
    :aground => @aground[..]
  }

  text: Html = match x {
    some(left) => "<text x='{left}' y='{y}' fill='{warning.color}'>{warning.words}</text>"
    none => "<text y='{y}' fill='{warning.color}'>{warning.words}</text>"
  }

  reel.shown_in(text, spells)
}

// The fleet in its order, and then the newcomer at her suggested spot.
pub fn cast(outcome: Outcome) -> List<Actor> {
  logbook = outcome.logbook
  var actors = List<Actor>()
  for i, track in logbook.fleet {
    actors.push(Actor {
      track,
      color: boat_colors[i % boat_colors.size],
      close: close_spells(logbook, i),
      aground: aground_spells(logbook, i),
      dragging: dragging_spells(logbook, i),
    })
  }

  if outcome.search is some(search) and search.suggestion is some(track) {
    actors.push(Actor { track, color: clear_color, is_newcomer: true })
  }

  actors
}

pub fn xy(x: F64, y: F64) -> Vector { Vector { x, y } }

pub fn placed(pixel: Vector, content: Html) -> Html {
  "<g transform='translate({reel.points([pixel])})'>{content}</g>\n"
}

pub fn clear_mark() -> Html {
  "<circle r='8' fill='{clear_color}' fill-opacity='.15' stroke='{clear_color}' stroke-opacity='.6'/>"
}

// For a spot that only a what-if refuses.
pub fn doubtful_mark() -> Html {
  "<path d='M0 -7L7 0L0 7L-7 0Z' fill='none' stroke='{doubtful_color}' stroke-opacity='.8'/>"
}

pub fn refused_mark() -> Html {
  "<path d='M-2 -2l4 4m0 -4l-4 4' stroke='{ink}' opacity='.3'/>"
}

// The smallest of 1, 2, 5, 10, 20 and so on that's at least `least`.
pub fn round_step(least: F64) -> F64 {
  var power = 1.0
  while 5.0 * power < least { power *= 10.0 }
  if power >= least { power } else if 2.0 * power >= least { 2.0 * power } else { 5.0 * power }
}

expect [0.1, 1.5, 5.0, 6.0, 130.0].map(least => round_step(least)) == [1.0, 2.0, 5.0, 10.0, 200.0]
