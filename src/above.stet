// The anchorage from above.
import markup
import ./camera { Camera }
import ./drawing { Actor, Area, close_color, dragging_color, ink, paper, placed, round_step, xy }
import ./label
import ./outcome { Outcome }
import ./position { Position, Vector }
import ./reel { Reel, points }
import ./report
import ./search { Trial }
import ./chart

const anchor_shape = "M0 -4V5M-2.5 -2H2.5M-5 1Q-4 5 0 5Q4 5 5 1M0 -4a1.3 1.3 0 1 1 .01 0"

// One unit long and one wide, with the bow at the origin.
const hull_shape = "M0 0C.42 .16 .5 .4 .5 .6C.5 .8 .42 .93 .3 .98Q0 1.02 -.3 .98C-.42 .93 -.5 .8 -.5 .6C-.5 .4 -.42 .16 0 0"

type View { outcome: read Outcome, reel: Reel, camera: Camera }

pub fn draw(outcome: Outcome, actors: [Actor], reel: Reel, area: Area) -> Html {
  view = View { outcome, reel, camera: Camera(outcome, actors, xy(area.width, area.height)) }
  var layers: List<Html> = [chart.draw(outcome.logbook.night, view.camera, reel)]
  if outcome.search is some(search) {
    for trial in search.trials { layers.push(view.spot(trial)) }
  }

  for actor in actors { layers.push(view.trails(actor)) }
  for actor in actors { layers.push(view.ground_tackle(actor)) }
  for actor in actors { layers.push(view.boat(actor)) }
  for actor in actors { layers.push(view.label(actor)) }
  layers.push(view.scale_bar())
  layers.push(
    "<g fill='{ink}'><path d='M22 12l6 18l-6 -4l-6 4Z'/><text x='22' y='44' text-anchor='middle'>N</text></g>"
  )
  area.frame(Html.join(layers))
}

fn View.spot(self, trial: Trial) -> Html {
  tip: Html =
    "<title>{report.place_text(trial.anchor)}: {report.verdict_text(@outcome, trial)}</title>"
  mark: Html = match trial.verdict {
    :clear(_) => drawing.clear_mark()
    :refused(_, _) if trial.night > 0 => drawing.doubtful_mark()
    // It's ashore. Going by the forecast keeps the marks the same whichever night is shown.
    :refused(_, _) if @outcome.forecast.depth_over(trial.anchor, 0) == 0 => return ""
    :refused(_, _) => drawing.refused_mark()
  }

  placed(@camera.pixel(trial.anchor.point()), "{tip}{mark}")
}

// Where her bow goes, and the furrow that her anchor leaves.
fn View.trails(self, actor: Actor) -> Html {
  bow = @trail(frame => actor.track.poses[frame].bow)
  anchor = @trail(frame => actor.track.poses[frame].anchor)
  """
    <polyline points='{bow}' fill='none' stroke='{actor.color}' opacity='.3'/>
    <polyline points='{anchor}' fill='none' stroke='{dragging_color}' stroke-width='2' stroke-dasharray='1 5' opacity='.6'/>

    """
}

fn View.trail(self, position_at: fn(Int) -> Position) -> Text {
  var pixels = List<Vector>()
  for frame in 0..@outcome.logbook.night.frames.size {
    pixel = @camera.pixel(position_at(frame).point())
    if pixels.last() is some(last) and (pixel - last).length() < 3.0 { continue }
    pixels.push(pixel)
  }

  points(pixels)
}

fn View.ground_tackle(self, actor: Actor) -> Html {
  poses = actor.track.poses
  anchor =
    @reel.moved("<path d='{anchor_shape}'/>", frame => @camera.pixel(poses[frame].anchor.point()))
  chain = @reel.line(
    frame => [poses[frame].anchor, poses[frame].bow].map(end => @camera.pixel(end.point()))
  )
  "<g fill='none' stroke='{actor.color}' stroke-width='1.4'>{anchor}<g stroke-dasharray='2 3'>{chain}</g></g>\n"
}

fn View.boat(self, actor: Actor) -> Html {
  track = actor.track
  beam = track.boat.beam_m * @camera.scale
  length = track.boat.length_m * @camera.scale

  // Each halo is half the limit wide, so two of them meet just when the boats are close.
  margin = @outcome.logbook.close_m * @camera.scale / 2.0
  radius = beam / 2.0 + margin
  halo = @reel.shown_in(
    """
      <rect x='{-radius}' y='{-margin}' width='{2.0 * radius}' height='{length + 2.0 * margin}' rx='{radius}'
       fill='{close_color}' fill-opacity='.5' stroke='{close_color}' stroke-width='1.5'/>
      """,
    actor.close,
  )
  deck: Html = """
    {halo}<g transform='scale({beam} {length})'>
    <path d='{hull_shape}' fill='{actor.color}' fill-opacity='{if actor.is_newcomer { 0.6 } else { 1.0 }}'/>
    <path d='M-.16 .3H.16L.26 .66H-.26ZM-.2 .72H.2L.17 .92H-.17Z' fill='{paper}' opacity='.45'/></g>
    """
  turned = @reel.turned(deck, frame => track.poses[frame].heading)
  @reel.moved(turned, frame => @camera.pixel(track.poses[frame].bow.point()))
}

// Her name, and any trouble that she's in.
fn View.label(self, actor: Actor) -> Html {
  track = actor.track
  half = track.boat.length_m / 2.0
  words = label.draw(actor, @reel, offset: (half * @camera.scale).round())
  @reel.moved(words, frame => @camera.pixel(track.poses[frame].aft(half)))
}

fn View.scale_bar(self) -> Html {
  meters = round_step(60.0 / @camera.scale)
  placed(xy(16.0, @camera.size.y - 16.0), """
    <path d='M0 -5V0H{(meters * @camera.scale).round()}v-5' fill='none' stroke='{ink}' stroke-width='1.5'/>
    <text x='6' y='-6' fill='{ink}'>{meters} m</text>
    """)
}
