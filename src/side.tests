import ./boat { Boat }
import ./drawing { ink }
import ./model_picture { side_hull }
import ./motion
import ./position { Position, mix, toward }
import ./samples { Berth, among_rocks, at, bank_and_channel, ridge, steady, yacht }
import ./spells { Spell }
import ./track { Pose, Track, clearance }
import ./viewer { Picture }

// Draws the bottom in a still, and reads back its least depth between her bow and her stern.
fn least_drawn_depth(night: Night, boat: Boat, pose: Pose) -> F64 {
  scale = 1e6
  bow = pose.span() * scale
  stern = bow + boat.length_m * scale
  track = Track { boat, poses: [pose] }
  view = View {
    night,
    actor: Actor { track, color: ink },
    reel: Reel { frames: Spell { first: 0, last: 0 }, length: 1s },
    area: Area { x: 0.0, y: 0.0, width: 1.5 * stern, height: 10.0 * scale },
    origin: Vector.zero(),
    scale,
  }

  svg = view.floor().xml()
  numbers = svg.split_in(ascii_set(`'" `)).filter_map(word => word.to_float())
  pixels = numbers.chunks(2).map(pair => xy(pair[0], pair[1]))
  var least = F64.infinity()
  for i in 1..pixels.size {
    (from, to) = (pixels[i - 1], pixels[i])
    if bow - 0.1 <= to.x <= stern { least = min(least, to.y) }
    if from.x <= stern < to.x {
      least = min(least, mix(from.y, to.y, (stern - from.x) / (to.x - from.x)))
    }
  }

  least / scale
}

test "a narrow rock that she's aground on is drawn under her" {
  night = Night(ridge(20, 8.0, east: 8, top: 1.0), steady(1m))
  pose = Pose {
    anchor: Position { east: 0, north: 0 },
    bow: Position { east: 5000, north: 0 },
    heading: toward(270.0),
    pull: 0.0,
    grip: :holding,
  }

  expect least_drawn_depth(night, yacht(), pose).is_near(1.0, 1e-5)
}

test "the water drawn under her keel is the water that's reported" (seed: u64, span_mm: u16) {
  Berth { night, boat, pose } = among_rocks(seed)
  anchored = Pose { ..pose, anchor: Position { ..pose.bow, east: pose.bow.east + Int(span_mm) } }
  drawn = least_drawn_depth(night, boat, anchored) + night.frames[0].tide - boat.draft_m
  expect drawn.is_near(clearance(night, boat, anchored, 0), 1e-5)
}

test "a boat that lies off a drying bank still has her keel in sight at low water" {
  wind = (15.0, 0.0)
  night =
    Night(bank_and_channel(-1.5, 4.0, rows: 6), [at("22:00", wind, tide: 6.0), at("22:10", wind)])
  track = motion.simulate(night, yacht(), Position { east: 40_000, north: 62_000 })
  low_water = Reel { frames: Spell { first: 300, last: 300 }, length: 1s }
  area = Area { x: 0.0, y: 0.0, width: 568.0, height: 250.0 }
  still = Picture(draw(night, Actor { track, color: ink }, low_water, area).xml())
  hull = side_hull(still.at(none))
  expect hull.transform.place(xy(0.5, 1.0)).y < area.height
}
