// Lays out the whole SVG.
import markup
import ./above
import ./drawing { Area, faint, ink, paper }
import ./outcome { Outcome }
import ./reel { Reel }
import ./report

const width = 1440.0
const margin = 16.0
const above_area = Area { x: margin, y: 72.0, width: 832.0, height: 576.0 }

pub fn draw(outcome: Outcome, reel: Reel) -> Text {
  actors = drawing.cast(outcome)
  height = above_area.y + above_area.height + margin
  svg: Html = """
    <svg xmlns='http://www.w3.org/2000/svg' viewBox='0 0 {width} {height}' style='background: #0b1220'
     font-family='Helvetica, Arial, sans-serif' font-size='12' stroke-linecap='round' stroke-linejoin='round'>
    <title>{outcome.title}</title>
    <rect width='{width}' height='{height}' fill='{paper}'/>
    {heading(outcome)}
    {above.draw(outcome, actors, reel, above_area)}
    </svg>

    """
  svg.xml()
}

fn heading(outcome: Outcome) -> Html {
  var facts: List<Text> = [
    outcome.fleet.size.with_noun("boat", "boats"),
    outcome.approaches.size.with_noun("close approach", "close approaches"),
  ]
  if outcome.search is some(search) {
    facts.push(match search.suggestion {
      some(track) => "{search.boat.name} could anchor at {report.place_text(track.poses[0].anchor)}"
      none => "no clear spot for {search.boat.name}"
    })
  }

  """
    <text x='{margin}' y='36' font-size='24' font-weight='bold' fill='{ink}'>{outcome.title}</text>
    <text x='{margin}' y='58' font-size='14' fill='{faint}'>{facts.join(" · ")}</text>
    """
}
