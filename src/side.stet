// One boat from the side, to the same scale across and down. The view is unfolded at her bow: it
// follows the chain from the anchor, and then her hull, whichever way that points.
import markup
import ./drape { chain_at }
import ./drawing { Actor, Area, faint, xy }
import ./night { Night }
import ./position { Vector }
import ./profile { anchor_at, bow_at, floor_line, lowest_in_sight }
import ./reel { Reel }

const caption_pixels = 46.0

// `origin` is the pixel of chart datum above the anchor, and `scale` is in pixels per meter.
type View { night: read Night, actor: Actor, reel: Reel, area: Area, origin: Vector, scale: F64 }

pub fn draw(night: Night, actor: Actor, reel: Reel, area: Area) -> Html {
  boat = actor.track.boat
  poses = actor.track.poses
  (_, highest) = night.range(frame => bow_at(night, boat, poses[frame], frame).y)
  (bottom, _) = night.range(frame => lowest_in_sight(night, boat, poses[frame], frame))
  top = highest + boat.length_m

  room = xy(area.width - 32.0, area.height - caption_pixels - 24.0)
  scale = min(room.x / (boat.chain_m + boat.length_m), room.y / (top - bottom))
  origin = xy(22.0, area.height - 24.0 + bottom * scale)
  view = View { night, actor, reel, area, origin, scale }
  area.frame("{view.boat()}{view.water()}{view.floor()}{view.ground_tackle()}{view.captions()}")
}

fn View.pixel(self, point: Vector) -> Vector { @origin + point * xy(@scale, -@scale) }

// A shape that fills the panel below these pixels, and runs level from them to each side.
fn View.below(self, pixels: [Vector]) -> List<Vector> {
  var shape: List<Vector> = [xy(0.0, @area.height), xy(0.0, pixels[0].y)]
  shape.extend(pixels)
  shape + [xy(@area.width, pixels[pixels.size - 1].y), xy(@area.width, @area.height)]
}

fn View.water(self) -> Html {
  shape = @reel.line(frame => @below([@pixel(xy(0.0, @night.frames[frame].tide))]))
  "<g fill='#2a6f97' opacity='.6'>{shape}</g>\n"
}

fn View.floor(self) -> Html {
  edge = (@area.width - @origin.x) / @scale
  shape = @reel.line(frame => {
    floor = floor_line(@night, @actor.track.boat, @actor.track.poses[frame], edge)
    @below(floor.map(point => @pixel(point)))
  })

  "<g fill='#4d4636'>{shape}</g>\n"
}

fn View.ground_tackle(self) -> Html {
  track = @actor.track
  chain = @reel.line(
    frame => chain_at(@night, track.boat, track.poses[frame], frame).map(link => @pixel(link))
  )
  anchor = @reel.moved(
    "<path d='M0 0L-11 -2M-8 -8Q-15 -2 -7 5l-.5 -3' stroke-width='2'/>",
    frame => @pixel(anchor_at(@night, track.boat, track.poses[frame], frame)),
  )
  "<g fill='none' stroke='{@actor.color}' stroke-width='1.6'>{chain}{anchor}</g>\n"
}

// A sloop with her sails down and her anchor light on.
fn View.boat(self) -> Html {
  track = @actor.track
  length = track.boat.length_m * @scale
  draft = track.boat.draft_m * @scale
  sloop: Html = """
    <g fill='{@actor.color}'>
    <path transform='scale({length} {draft})' d='M0 0Q.15 .35 .4 .4L.45 1H.6L.61 .4L.85 .22L.87 .75H.92L.96 0Z'/>
    <g transform='scale({length / 100.0})'>
    <path d='M0 1L-4 -12Q50 -8 100 -9L96 1ZM28 -9L35 -15H66L68 -8Z'/>
    <path d='M40 -15V-95M40 -22H82' stroke='{@actor.color}' stroke-width='2'/>
    <path d='M-3 -12L40 -93L99 -9' fill='none' stroke='{faint}' stroke-width='.7'/>
    <circle cx='40' cy='-96' r='7' fill='#fff6cc' opacity='.2'/><circle cx='40' cy='-96' r='2.5' fill='#fff6cc'/>
    </g></g>
    """
  @reel.moved(sloop, frame => @pixel(bow_at(@night, track.boat, track.poses[frame], frame)))
}

// Her name, a gauge of the pull against the anchor's hold, and any trouble that she's in.
fn View.captions(self) -> Html {
  boat = @actor.track.boat
  right = @area.width - 10.0
  gauge = @reel.line(frame => [
    xy(10.0, 33.0),
    xy(10.0 + 80.0 * @actor.track.poses[frame].pull / boat.hold(), 33.0),
  ])
  dragging = @actor.warning(:dragging, @reel, y: 56.0, x: 10.0)
  aground = @actor.warning(:aground, @reel, y: 71.0, x: 10.0)
  """
    <text x='10' y='20' font-size='14' font-weight='bold' fill='{@actor.color}'>{boat.name}</text>
    <text x='{right}' y='20' text-anchor='end' fill='{faint}'>{boat.chain_m} m of chain</text>
    <g stroke-width='6' stroke-linecap='butt' stroke='{@actor.color}'><path d='M10 33h80' opacity='.2'/>{gauge}</g>
    <text x='96' y='37' font-size='11' fill='{faint}'>pull, of a {boat.hold_kg} kg hold</text>
    <g font-weight='bold'>{dragging}{aground}</g>

    """
}
