import random
import ./model
import ./samples { at, level }
import ./seabed { Sounding }

test "a night runs past midnight, with a frame at each end" {
  night = Night(level(5.0), [at("23:30"), at("00:00", tide: 2.0), at("00:30", tide: -6.0)])
  expect night.frames.size == 1801
  expect "{night.clock(901)}" == "00:00:02"

  anchor = Position { east: 0, north: 0 }
  expect [0, 450, 900, 1350, 1800].map(frame => night.depth_over(anchor, frame))
    == [5000, 6000, 7000, 3000, 0]
}

test "the highest reading is the tide to expect, even between two frames or after the last" {
  var readings: List<Reading> = ["20:00", "20:00:01", "20:00:03"].map(time => at(time, tide: -3.0))
  readings[each(0..3)].tide_m = -0.5
  expect Night(level(5.0), readings).expected_high_tide == -0.5
}

test "the wind turns the shorter way, or clockwise in a tie" {
  (from, to) = each((350.0, 10.0), (10.0, 350.0), (270.0, 90.0))
  night = Night(level(5.0), [at("20:00", wind: (10.0, from)), at("20:02", wind: (20.0, to))])
  expect (night.frames[30].wind - Vector { x: 0.0, y: -15.0 * knot }).length() < 1e-9
}

type Degrees = Int where 0 <= it <= 360
type Knots = Int where 1 <= it <= 200

test "out of a calm and into one, the wind keeps its direction, and only its speed changes" (
  bearings: [Degrees; 5],
  knots: [Knots; 2],
) {
  // A breath of wind is still a wind.
  scale = each(1.0, 1e-12)
  speeds = [0.0, scale * F64(knots[0]), 0.0, 0.0, scale * F64(knots[1])]
  readings = List.filled_by(5, i => at("20:0{i}", wind: (speeds[i], F64(bearings[i]))))
  for frame, conditions in Night(level(5.0), readings).frames {
    (peak, from) = if frame < 75 { (1, bearings[1]) } else { (4, bearings[4]) }
    speed = speeds[peak] * knot * max(1.0 - F64((frame - 30 * peak).abs()) / 30.0, 0.0)
    expect (conditions.wind + toward(F64(from)) * speed).length() <= 1e-9 * speed
  }
}

test "a current goes slack as it reverses" {
  night = Night(level(5.0), [at("20:00", current: (1.0, 90.0)), at("20:02", current: (1.0, 270.0))])
  expect night.frames[0].current.x == knot
  expect night.frames[30].current.length() < 1e-9
}

test "times that repeat or go backward are refused" {
  expect is_one_night([at("18:00"), at("06:00"), at("18:00")])
  expect not is_one_night([])
  expect not is_one_night([at("20:00")])
  expect not is_one_night([at("20:00"), at("20:00"), at("21:00")])
  expect not is_one_night([at("20:00"), at("22:00"), at("21:00")])
}

test "the depth over an anchor is right anywhere on or off a chart of any shape" (seed: u64) {
  var rng = random.new(seed)
  var depths: List<List<Sounding>> =
    List.filled(2 + rng.below(5), List.filled(2 + rng.below(5), 0.0))
  for edit row in depths {
    for edit depth in row { depth = mix(-10.0, 30.0, rng.float()) }
  }

  seabed = Seabed { spacing_m: F64(10_000).pow(rng.float()), depths_m: depths }
  night = Night(seabed, [at("20:00", tide: -3.0), at("20:01", tide: 3.0)])
  for frame in 0..=30 {
    cells = Vector { x: mix(-1.0, 6.0, rng.float()), y: mix(-1.0, 6.0, rng.float()) }
    anchor = Position.nearest(cells * seabed.spacing_m)
    water = model.depth(seabed, model.point(anchor)) + F64(frame - 15) / 5.0
    expect F64(night.depth_over(anchor, frame)).is_near(1000.0 * max(water, 0.0), 0.5001)
  }
}

type Interval = Int where 1 <= it <= 99
type Decimeters = Int where -200 <= it <= 200

test "each frame has the tide of its own time, even if readings fall between frames" (
  intervals: [Interval; 3],
  tides: [Decimeters; 4],
) {
  start = at("23:59")
  seconds = List.filled_by(4, i => intervals[..i].sum(interval => Int(interval)))
  readings = List.filled_by(4, i => {
    Reading { ..start, time: start.time.plus(1s * seconds[i]), tide_m: F64(tides[i]) / 10.0 }
  })

  night = Night(level(5.0), readings)
  expect night.frames.size == seconds[3] / 2 + 1
  for frame, conditions in night.frames {
    i = seconds[1..].count(second => second < 2 * frame)
    rise = F64((tides[i + 1] - tides[i]) * (2 * frame - seconds[i])) / F64(intervals[i])
    expect conditions.tide.is_near((F64(tides[i]) + rise) / 10.0, 1e-9)
  }
}
