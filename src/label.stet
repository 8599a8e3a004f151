// A boat's name and warnings in the view from above, and the room that they need.
import markup
import unicode
import ./drawing { Actor, aground_color, dragging_color, paper, xy }
import ./position { Vector }
import ./reel { Reel }

const longest_name = 30

// No Latin letter is wider than this, in any common font.
const letter_pixels = 14.0

// The origin is at her middle, and her hull stays within `offset` pixels of that.
pub fn draw(actor: Actor, reel: Reel, offset: F64) -> Html {
  name = shortened(actor.track.boat.name)
  aground =
    reel.shown_in("<text y='{offset + 14.0}' fill='{aground_color}'>AGROUND</text>", actor.aground)
  dragging = reel.shown_in(
    "<text y='{-offset - 18.0}' fill='{dragging_color}'>DRAGGING</text>",
    actor.dragging,
  )
  """
    <g text-anchor='middle' font-weight='bold' stroke='{paper}' stroke-width='3' paint-order='stroke'>
    {fitted(name, -offset - 4.0, actor.color)}{aground}{dragging}</g>
    """
}

// The most pixels that the words reach to each side of her middle, and above or below the offset.
pub fn margin(actor: Actor) -> Vector {
  letters = max(unicode.grapheme_count(shortened(actor.track.boat.name)), "DRAGGING".size)
  xy(F64(letters) * letter_pixels / 2.0 + 2.0, 32.0)
}

fn shortened(name: Str) -> Text {
  if unicode.grapheme_count(name) <= longest_name { return name }

  "{unicode.first_graphemes(name, longest_name - 1)}…"
}

// Other characters than the Latin ones may be of any width, so a name that has one is given its
// length.
fn fitted(name: Str, y: F64, color: Str) -> Html {
  if name.chars.all(c => Int(c) < 0x180) { return "<text y='{y}' fill='{color}'>{name}</text>" }

  columns = min(unicode.display_width(name), 2 * unicode.grapheme_count(name))
  length = F64(columns) * letter_pixels / 2.0
  "<text y='{y}' fill='{color}' textLength='{length}' lengthAdjust='spacingAndGlyphs'>{name}</text>"
}
