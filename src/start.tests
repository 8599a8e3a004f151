import random
import ./model
import ./model_motion { expect_no_leap }
import ./motion { simulate }
import ./samples { any_boat, at, level, ridge, rocky, rough_weather, steady, yacht }

test "after a lull of any length, she starts lying back from her own first push" (seed: u64) {
  var rng = random.new(seed), weather = rough_weather(edit rng)
  boat = any_boat("Tern", edit rng)

  // The lull is a flat calm, or a wind and a current that cancel for this boat alone.
  knots = each(0.0, 1.0) * rng.float()
  bearing = 360.0 * rng.float()
  wind = (knots * 24.0 / F64(4).pow(boat.follows_wind), bearing)
  for edit reading in weather[..each(1..=3)] {
    reading = at("{reading.time}", wind, (knots, bearing), reading.tide_m)
  }

  var night = Night(each(level(4.0), rocky(20.0, edit rng)), weather)
  night.delay_wind(each(0, 2))
  anchor = Position { east: rng.below(160_000), north: rng.below(160_000) }
  for given in [boat, any_boat("Auk", edit rng)] {
    start = simulate(night, given, anchor).poses[0]
    pushes = night.frames.filter_map(conditions => model.push(given, conditions))
    astern = pushes.first() else Vector { x: 0.0, y: -1.0 }
    expect (start.heading + astern).length() < 1e-6
    expect (start.bow.point() - anchor.point() - astern * start.span()).length() < 0.003
    expect_no_leap(night, given, Pose { ..start, bow: anchor }, start, 0)
    if model.push(given, night.frames[0]) is not none { continue }

    slack = model.span(given, model.water(night, anchor.point(), 0), 0.0)
    expect start.pull == 0.0 and start.span() <= slack + 0.003
    expect start.span() >= slack - 0.003 or model.clearance(night, given, start, 0) < 0.0
  }
}

test "a dinghy on a very long chain doesn't fall back through a pinnacle" {
  east = each(100..106)
  night = Night(ridge(200, 20.0, east: east, top: 0.0), steady(10m, wind: (15.0, 270.0)))
  dinghy = Boat { ..yacht(), length_m: 1.0, beam_m: 0.5, draft_m: 0.3, chain_m: 2000.0 }
  track = simulate(night, dinghy, Position { east: 0, north: 0 })
  expect track.is_aground(night, 0) and track.poses[0].bow.east < 1000 * east
}
