// The whole night at a glance: graphs of the weather, and a lane for each boat's troubles.
import markup
import unicode
import ./drawing {
  Actor, Area, aground_color, close_color, current_color, dragging_color, faint, ink, placed,
  tide_color, wind_color, xy,
}
import ./logbook { Logbook }
import ./night { Night, frame_length }
import ./outcome { Outcome }
import ./reel { Reel }
import ./spells { Spell }

// In pixels.
const left = 96.0
const graphs_top = 40.0
const graph_height = 22.0
const lanes_top = graphs_top + 3.0 * graph_height + 4.0
const lane_height = 15.0

pub fn height(boats: Int) -> F64 { lanes_top + lane_height * F64(boats) + 30.0 }

type Axis { night: read Night, width: F64 }

fn Axis.x(self, frame: Int) -> F64 {
  (left + @width * F64(frame) / F64(@night.frames.size)).round_to(1)
}

pub fn draw(outcome: Outcome, actors: [Actor], reel: Reel, area: Area) -> Html {
  logbook = outcome.logbook
  frames = logbook.night.frames
  axis = Axis { night: logbook.night, width: area.width - left - 28.0 }
  bottom = lanes_top + lane_height * F64(logbook.fleet.size)
  graphs = [
    axis.graph("wind", wind_color, frame => frames[frame].wind.length()),
    axis.graph("current", current_color, frame => frames[frame].current.length()),
    axis.graph("tide", tide_color, frame => frames[frame].tide),
  ]

  var parts = axis.ticks(bottom)
  for i, graph in graphs {
    parts.push(placed(xy(0.0, graphs_top + graph_height * F64(i + 1)), graph))
  }

  for i in 0..logbook.fleet.size {
    parts.push(placed(xy(0.0, lanes_top + lane_height * F64(i)), axis.lane(logbook, i, actors[i])))
  }

  parts.push(
    reel.moved(
      "<path d='M0 36V{bottom}' stroke='{ink}' stroke-width='2'/>",
      frame => xy(axis.x(frame), 0.0),
    )
  )
  parts.push(placed(xy(left, bottom + 16.0), legend(outcome)))
  area.frame(Html.join(parts))
}

// Up to a dozen intervals of a round length, each marked with its time and its frame.
fn Axis.ticks(self, bottom: F64) -> List<Html> {
  last = @night.frames.size - 1
  interval =
    [1m, 5m, 15m, 30m, 1h].first_where(length => length * 12 >= frame_length * last) else 2h
  var ticks: List<Html> = [label("time", faint, 17.0), label("frame", faint, 31.0)]
  for frame in 0..=last by interval.ms() / frame_length.ms() {
    ticks.push(placed(xy(@x(frame), 0.0), """
      <path d='M0 36V{bottom}' stroke='{faint}' opacity='.2'/>
      <text y='17' text-anchor='middle' fill='{ink}'>{"{@night.clock(frame)}".first_bytes(5)}</text>
      <text y='31' text-anchor='middle' fill='{faint}' font-size='10'>{frame}</text>
      """))
  }

  ticks
}

fn label(words: Str, color: Str, y: F64) -> Html {
  "<text x='10' y='{y}' fill='{color}'>{unicode.truncate(words, 13, "…")}</text>"
}

// It stands on y = 0, and is scaled to fill its row.
fn Axis.graph(self, name: Str, color: Str, value_at: fn(Int) -> F64) -> Html {
  (least, most) = @night.range(value_at)
  base = min(least, 0.0)
  scale = if most > base { (graph_height - 3.0) / (most - base) } else { 0.0 }
  all_night = Reel { frames: Spell { first: 0, last: @night.frames.size - 1 }, length: 0s }
  curve = all_night.curve(frame => xy(@x(frame), (base - value_at(frame)) * scale))
  "{label(name, color, -4.0)}<path d='M{left} 0 {curve}V0' fill='{color}' opacity='.5'/>"
}

fn Axis.lane(self, logbook: Logbook, index: Int, actor: Actor) -> Html {
  var bars = actor.aground.map(spell => @bar(spell, 11.0, aground_color, "aground"))
  bars += actor.dragging.map(spell => @bar(spell, 13.0, dragging_color, "dragging"))
  for entry in logbook.approaches_of(index) {
    pair = "{logbook.fleet[entry.one].boat.name} and {logbook.fleet[entry.other].boat.name}"
    bars.push(@bar(entry.frames, 7.0, close_color, pair))
  }

  rule: Html = "<path d='M{left} 7h{@width}' stroke='{actor.color}' opacity='.25'/>"
  "{label(actor.track.boat.name, actor.color, 11.0)}{rule}{bars}"
}

// Each kind has its own thickness, so that it shows when it overlaps another. Even a single frame
// is wide enough to see.
fn Axis.bar(self, spell: Spell, thickness: F64, color: Str, what: Str) -> Html {
  width = max(@x(spell.last + 1) - @x(spell.first), 2.0).round_to(1)
  """
    <rect x='{@x(spell.first)}' y='{7.0 - thickness / 2.0}' width='{width}' height='{thickness}' rx='1' fill='{color}'>
    <title>{what}: frames {spell.first}-{spell.last}</title></rect>
    """
}

fn legend(outcome: Outcome) -> Html {
  var entries: List<(Html, Text)> = [
    (swatch(close_color), "close approach"),
    (swatch(aground_color), "aground"),
    (swatch(dragging_color), "dragging"),
  ]
  if outcome.search is not none {
    entries += [(drawing.clear_mark(), "clear spot"), (drawing.refused_mark(), "refused spot")]
    if outcome.has_what_ifs() {
      entries.push((drawing.doubtful_mark(), "refused by a what-if"))
    }
  }

  pitch = if entries.size > 5 { 116.0 } else { 130.0 }
  var parts = List<Html>()
  for i, (mark, words) in entries {
    parts.push(
      placed(
        xy(6.0 + pitch * F64(i), 0.0),
        "{mark}<text x='13' y='4' fill='{faint}'>{words}</text>",
      )
    )
  }

  Html.join(parts)
}

fn swatch(color: Str) -> Html {
  "<rect x='-6' y='-4' width='12' height='8' rx='1' fill='{color}'/>"
}
