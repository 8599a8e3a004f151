// The clock, and dials for the wind, the current and the tide.
import markup
import ./drawing { current_color, faint, ink, panel, placed, tide_color, wind_color, xy }
import ./night { Night, knot }
import ./position { Vector, toward, turn }
import ./reel { Reel }

const compass_points: List<Text> = ["N", "NE", "E", "SE", "S", "SW", "W", "NW"]

pub fn draw(night: Night, reel: Reel) -> Html {
  frames = night.frames
  wind_from = reel.caption(frame => direction("wind from", -frames[frame].wind) else "calm")
  wind_speed = reel.caption(frame => "{(frames[frame].wind.length() / knot).to_fixed(0)} kn")
  current_to = reel.caption(frame => direction("current to", frames[frame].current) else "slack")
  current_speed = reel.caption(frame => "{(frames[frame].current.length() / knot).to_fixed(1)} kn")
  tide = reel.caption(frame => tide_text(frames[frame].tide))
  Html.join([
    placed(xy(22.0, 0.0), dial(reel, wind_color, frame => frames[frame].wind)),
    placed(xy(52.0, 0.0), readout(wind_from, wind_speed, wind_color)),
    placed(xy(182.0, 0.0), dial(reel, current_color, frame => frames[frame].current)),
    placed(xy(212.0, 0.0), readout(current_to, current_speed, current_color)),
    placed(xy(326.0, 0.0), readout("<text>tide</text>", tide, tide_color)),
    placed(xy(500.0, 14.0), clock(night, reel)),
  ])
}

// Adding zero keeps a tide just under the datum from reading "-0.0".
fn tide_text(tide: F64) -> Text { "{(tide.round_to(1) + 0.0).to_fixed(1)} m" }

fn direction(words: Str, flow: Vector) -> Text? {
  eighths = (turn(toward(0.0), try flow.normalize()) / 45.0).round().to_int_clamped(-4, 4)
  "{words} {compass_points[eighths.floor_mod(8)]}"
}

// The arrow points the way that the air or the water goes.
fn dial(reel: Reel, color: Str, flow_at: fn(Int) -> Vector) -> Html {
  arrow = reel.turned("<path d='M0 -17L8 -4L2.5 -6V16H-2.5V-6L-8 -4Z' fill='{color}'/>", flow_at)
  "<circle r='22' fill='{panel}'/>{reel.shown_when(arrow, frame => flow_at(frame).length() > 0.0)}"
}

fn readout(label: Html, value: Html, color: Str) -> Html {
  """
    <g transform='translate(0 -7)' fill='{faint}'>{label}</g>
    <g transform='translate(0 16)' fill='{color}' font-size='20' font-weight='bold'>{value}</g>
    """
}

// Hours and minutes are separate captions, which takes at most 84 wordings and not 1,440.
fn clock(night: Night, reel: Reel) -> Html {
  hours = reel.caption(frame => night.clock(frame).hour.zero_pad(2))
  minutes = reel.caption(frame => ":{night.clock(frame).minute.zero_pad(2)}")
  "<g fill='{ink}' font-size='38' font-weight='bold'><g text-anchor='end'>{hours}</g>{minutes}</g>"
}

expect tide_text(-0.04) == "0.0 m" and tide_text(-0.26) == "-0.3 m"
expect direction("to", toward(230.0)) == "to SW"
expect direction("to", toward(350.0)) == "to N"
expect direction("to", Vector.zero()) is none
