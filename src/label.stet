// A boat's name and warnings in the view from above, and the room that they need.
import markup
import unicode
import ./drawing { Actor, Warning, paper, xy }
import ./position { Vector }
import ./reel { Reel }

const longest_name = 30

// No Latin letter is wider than this, in any common font.
const letter_pixels = 14.0

// A line's letters and their outline reach no farther than this above its baseline.
const line_pixels = 14.0

// The name's baseline is this far above her hull, which leaves room for the tails of its letters.
const tail_pixels = 4.0

// The origin is at her middle, and her hull stays within `offset` pixels of that. Her name is above
// her, with one warning over it and the other below her.
pub fn draw(actor: Actor, reel: Reel, offset: F64) -> Html {
  baseline = -offset - tail_pixels
  name = fitted(shortened(actor.track.boat.name), baseline, actor.color)
  aground = actor.warning(:aground, reel, y: offset + line_pixels)
  dragging = actor.warning(:dragging, reel, y: baseline - line_pixels)
  """
    <g text-anchor='middle' font-weight='bold' stroke='{paper}' stroke-width='3' paint-order='stroke'>
    {name}{aground}{dragging}</g>
    """
}

// The most pixels that the words reach to each side of her middle, and above or below the offset.
// The two lines above her reach farther than the one below.
pub fn margin(actor: Actor) -> Vector {
  var letters = unicode.grapheme_count(shortened(actor.track.boat.name))
  for warning in Warning.all { letters = max(letters, warning.words.size) }
  xy(F64(letters) * letter_pixels / 2.0 + 2.0, tail_pixels + 2.0 * line_pixels)
}

fn shortened(name: Str) -> Text {
  if unicode.grapheme_count(name) <= longest_name { return name }

  "{unicode.first_graphemes(name, longest_name - 1)}…"
}

// Other characters than the Latin ones may be of any width, so a name that has one is given its
// length.
fn fitted(name: Str, y: F64, color: Str) -> Html {
  if name.chars.all(c => Int(c) < 0x180) { return "<text y='{y}' fill='{color}'>{name}</text>" }

  columns = min(unicode.display_width(name), 2 * unicode.grapheme_count(name))
  length = F64(columns) * letter_pixels / 2.0
  "<text y='{y}' fill='{color}' textLength='{length}' lengthAdjust='spacingAndGlyphs'>{name}</text>"
}
