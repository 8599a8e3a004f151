import ./motion { Track }
import ./position { Position, toward }
import ./samples { Berth, among_rocks, at, level, yacht }
import ./seabed { Seabed, Sounding }
import ./spells { Spell }
import ./viewer { Picture }

type Knots = Int where 1 <= it <= 50
type Depth = Int where 2 <= it <= 40

test "the drawn chain is as long as the real one, and joins the anchor to the bow" (
  knots: Knots,
  depth: Depth,
) {
  wind = (F64(knots), 45.0)
  night = Night(level(F64(depth - 1)), [at("20:00", wind, tide: 1.0), at("20:01", wind, tide: 1.0)])
  pose = motion.simulate(night, yacht(), Position { east: 200_000, north: 200_000 }).poses[0]
  links = chain_at(night, yacht(), pose, 0)
  expect links.size == floor_steps + sag_steps + 1
  expect links[0] == xy(0.0, F64(1 - min(depth, 30)))
  expect links.last() == xy(pose.span(), 1.0)

  var length = 0.0
  for i in 1..links.size { length += (links[i] - links[i - 1]).length() }
  expect length.is_near(30.0, 0.02)
}

// Draws the bottom in a still, and reads back its least depth between her bow and her stern.
fn least_drawn_depth(night: Night, boat: Boat, pose: Pose) -> F64 {
  scale = 1e6
  bow = pose.span() * scale
  stern = bow + boat.length_m * scale
  track = Track { boat, poses: [pose] }
  view = View {
    night,
    actor: Actor { track, color: ink },
    reel: Reel { frames: Spell { first: 0, last: 0 }, length: 1s },
    area: Area { x: 0.0, y: 0.0, width: 1.5 * stern, height: 10.0 * scale },
    origin: Vector.zero(),
    scale,
  }

  svg = view.floor().xml()
  numbers = svg.split_in(ascii_set(`'" `)).filter_map(word => word.to_float())
  pixels = numbers.chunks(2).map(pair => xy(pair[0], pair[1]))
  var least = F64.infinity()
  for i in 1..pixels.size {
    (from, to) = (pixels[i - 1], pixels[i])
    if bow - 0.1 <= to.x <= stern { least = min(least, to.y) }
    if from.x <= stern < to.x {
      least = min(least, mix(from.y, to.y, (stern - from.x) / (to.x - from.x)))
    }
  }

  least / scale
}

test "a narrow rock that she's aground on is drawn under her" {
  var depths: List<List<Sounding>> = List.filled(2, List.filled(20, 8.0))
  for edit row in depths { row[8] = 1.0 }
  night = Night(Seabed { spacing_m: 1.0, depths_m: depths }, [at("20:00"), at("20:01")])
  pose = Pose {
    anchor: Position { east: 0, north: 0 },
    bow: Position { east: 5000, north: 0 },
    heading: toward(270.0),
    pull: 0.0,
    grip: :holding,
  }

  expect least_drawn_depth(night, yacht(), pose).is_near(1.0, 1e-5)
}

test "the water drawn under her keel is the water that's reported" (seed: u64, span_mm: u16) {
  Berth { night, boat, pose } = among_rocks(seed)
  anchored = Pose { ..pose, anchor: Position { ..pose.bow, east: pose.bow.east + Int(span_mm) } }
  drawn = least_drawn_depth(night, boat, anchored) + night.frames[0].tide - boat.draft_m
  expect drawn.is_near(motion.clearance(night, boat, anchored, 0), 1e-5)
}

test "a boat that lies off a drying bank still has her keel in sight at low water" {
  bank: List<List<Sounding>> = List.filled(4, List.filled(9, -1.5))
  channel: List<List<Sounding>> = List.filled(6, List.filled(9, 4.0))
  wind = (15.0, 0.0)
  night = Night(Seabed { spacing_m: 10.0, depths_m: bank + channel }, [
    at("22:00", wind, tide: 6.0),
    at("22:10", wind),
  ])
  track = motion.simulate(night, yacht(), Position { east: 40_000, north: 62_000 })
  low_water = Reel { frames: Spell { first: 300, last: 300 }, length: 1s }
  area = Area { x: 0.0, y: 0.0, width: 568.0, height: 250.0 }
  still = Picture(draw(night, Actor { track, color: ink }, low_water, area).xml())
  hull = still.at(none).first_where(shape => shape.attribute("d").starts_with("M0 0Q"))
    else panic("no hull is drawn")
  expect hull.transform.place(xy(0.5, 1.0)).y < area.height
}
