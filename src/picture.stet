// Lays out the whole SVG.
import markup
import parallel
import ./above
import ./drawing { Area, faint, ink, paper, placed, xy }
import ./outcome { Outcome }
import ./reel { Reel }
import ./report
import ./side
import ./timeline
import ./instruments

const width = 1440.0
const margin = 16.0
const gap = 8.0
const above_area = Area { x: margin, y: 72.0, width: 832.0, height: 576.0 }
const side_left = above_area.x + above_area.width + gap

pub fn draw(outcome: Outcome, reel: Reel) -> Text {
  night = outcome.logbook.night
  actors = drawing.cast(outcome)
  timeline_area = Area {
    ..above_area,
    y: above_area.bottom() + gap,
    height: timeline.height(outcome.logbook.fleet.size),
  }

  areas = side_areas(actors.size, timeline_area.bottom())
  sides = parallel.filled_by(actors.size, i => side.draw(night, actors[i], reel, areas[i]))
  height = max(timeline_area.bottom(), areas.last()?.bottom() else 0.0) + margin
  svg: Html = """
    <svg xmlns='http://www.w3.org/2000/svg' viewBox='0 0 {width} {height}' style='background: #0b1220'
     font-family='Helvetica, Arial, sans-serif' font-size='12' stroke-linecap='round' stroke-linejoin='round'>
    <title>{outcome.title}</title>
    <rect width='{width}' height='{height}' fill='{paper}'/>
    {heading(outcome)}
    {placed(xy(side_left, 38.0), instruments.draw(night, reel))}
    {above.draw(outcome, actors, reel, above_area)}
    {sides}
    {timeline.draw(outcome, actors, reel, timeline_area)}
    </svg>

    """
  svg.xml()
}

// The views from the side fill the right of the picture: a few large ones, or many small ones.
fn side_areas(count: Int, bottom: F64) -> List<Area> {
  columns = if count <= 4 { 1 } else { 2 }
  rows = count.ceil_div(columns).clamp(2, 5)  // Any more rows run on below.
  across = ((width - margin - side_left + gap) / F64(columns)).floor()
  down = ((bottom - above_area.y + gap) / F64(rows)).floor()
  List.filled_by(count, i => Area {
    x: side_left + across * F64(i % columns),
    y: above_area.y + down * F64(i / columns),
    width: across - gap,
    height: down - gap,
  })
}

fn heading(outcome: Outcome) -> Html {
  var facts: List<Text> = [
    outcome.logbook.fleet.size.with_noun("boat", "boats"),
    outcome.logbook.approaches.size.with_noun("close approach", "close approaches"),
  ]
  if outcome.search is some(search) {
    facts.push(match search.suggestion {
      some(track) => "{search.boat.name} could anchor at {report.place_text(track.poses[0].anchor)}"
      none => "no clear spot for {search.boat.name}"
    })
  }

  """
    <text x='{margin}' y='36' font-size='24' font-weight='bold' fill='{ink}'>{outcome.title}</text>
    <text x='{margin}' y='58' font-size='14' fill='{faint}'>{facts.join(" · ")}</text>
    """
}
