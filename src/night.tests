import ./samples { at, level }

test "a night runs past midnight, with a frame at each end" {
  night = Night(level(5.0), [at("23:30"), at("00:00", tide: 2.0), at("00:30", tide: -6.0)])
  expect night.frames.size == 1801
  expect "{night.clock(901)}" == "00:00:02"

  anchor = Position { east: 0, north: 0 }
  expect [0, 450, 900, 1350, 1800].map(frame => night.depth_over(anchor, frame))
    == [5000, 6000, 7000, 3000, 0]
}

test "the wind turns the shorter way, or clockwise in a tie" {
  (from, to) = each((350.0, 10.0), (10.0, 350.0), (270.0, 90.0))
  night = Night(level(5.0), [at("20:00", wind: (10.0, from)), at("20:02", wind: (20.0, to))])
  expect (night.frames[30].wind - Vector { x: 0.0, y: -15.0 * knot }).length() < 1e-9
}

test "a current goes slack as it reverses" {
  night = Night(level(5.0), [at("20:00", current: (1.0, 90.0)), at("20:02", current: (1.0, 270.0))])
  expect night.frames[0].current.x == knot
  expect night.frames[30].current.length() < 1e-9
}

test "times that repeat or go backward are refused" {
  expect is_one_night([at("18:00"), at("06:00"), at("18:00")])
  expect not is_one_night([])
  expect not is_one_night([at("20:00")])
  expect not is_one_night([at("20:00"), at("20:00"), at("21:00")])
  expect not is_one_night([at("20:00"), at("22:00"), at("21:00")])
}
