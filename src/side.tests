import ./position { Position }
import ./samples { at, level, yacht }

type Knots = Int where 1 <= it <= 50
type Depth = Int where 2 <= it <= 40

test "the drawn chain is as long as the real one, and joins the anchor to the bow" (
  knots: Knots,
  depth: Depth,
) {
  wind = (F64(knots), 45.0)
  night = Night(level(F64(depth - 1)), [at("20:00", wind, tide: 1.0), at("20:01", wind, tide: 1.0)])
  pose = motion.simulate(night, yacht(), Position { east: 200_000, north: 200_000 }).poses[0]
  links = chain_at(night, yacht(), pose, 0)
  expect links.size == floor_steps + sag_steps + 1
  expect links[0] == xy(0.0, F64(1 - min(depth, 30)))
  expect links.last() == xy(pose.span(), 1.0)

  var length = 0.0
  for i in 1..links.size { length += (links[i] - links[i - 1]).length() }
  expect length.is_near(30.0, 0.02)
}
