// The wind, current and tide in each frame, filled in between the times that the instructor gives.
import json { Json }
import time { TimeOfDay }
import ./position { Position, Vector, millimeters, mix, tidy, toward }
import ./seabed { Seabed }
import ./spells { Spell }

// Every step of the simulation is a frame, so nothing is simulated that isn't also checked.
pub const frame_length = 2s
pub const knot = 1852.0 / 3600.0

type Bearing = F64 where 0.0 <= it <= 360.0, "must be 0 to 360"
pub type WindSpeed = F64 where 0.0 <= it <= 200.0, "must be 0 to 200"
pub type CurrentSpeed = F64 where 0.0 <= it <= 20.0, "must be 0 to 20"
pub type Tide = F64 where -20.0 <= it <= 20.0, "must be -20 to 20"

pub data Reading {
  time: TimeOfDay,
  wind_knots: WindSpeed,
  wind_from: Bearing,
  current_knots: CurrentSpeed,
  current_to: Bearing,
  tide_m: Tide,
}

pub Reading is Json

// Times have no dates, so one that's out of order shows up as a night of more than a day.
pub type Weather = List<Reading>
  where is_one_night(it), "needs at least 2 times, in order and within 24 hours"

fn is_one_night(readings: [Reading]) -> Bool {
  var total = 0s
  for i in 1..readings.size { total += time_between(readings[i - 1], readings[i]) }
  readings.size >= 2 and total <= 24h
}

// How long it is until the clock next shows the later reading's time.
fn time_between(earlier: Reading, later: Reading) -> Duration {
  difference = Duration.from_ms(later.time.ms_since_midnight() - earlier.time.ms_since_midnight())
  if difference > 0s { difference } else { difference + 24h }
}

// The wind and the current are velocities, in meters per second.
pub data Conditions { wind: Vector, current: Vector, tide: F64 }

// North may be written as 360, which wouldn't round quite as 0 does.
pub fn north_as_zero(bearing: F64) -> F64 {
  if bearing == 360.0 { 0.0 } else { bearing }
}

fn Reading.current(self) -> Vector { toward(north_as_zero(@current_to)) * (@current_knots * knot) }

// A calm has no direction.
fn Reading.wind_bearing(self) -> F64? {
  if @wind_knots == 0.0 { none } else { north_as_zero(@wind_from) }
}

// The wind keeps blowing as it turns the shorter way, but a current that reverses goes slack.
fn blend(earlier: Reading, later: Reading, share: F64) -> Conditions {
  from = earlier.wind_bearing() else later.wind_bearing() else 0.0
  to = later.wind_bearing() else from
  veer = 180.0 - tidy(180.0 + from - to).floor_mod(360.0)
  wind_speed = mix(earlier.wind_knots, later.wind_knots, share) * knot
  current = earlier.current().mix(later.current(), share)
  Conditions {
    wind: -toward(from + veer * share) * wind_speed,
    current: if tidy(current.length()) == 0.0 { Vector.zero() } else { current },
    tide: mix(earlier.tide_m, later.tide_m, share),
  }
}

// A calm's `wind_from` changes nothing, not even the sign of a zero.
pub proof fn calm_has_no_direction(calm: Reading, other: Reading, bearing: Bearing, share: F64) {
  require calm.wind_knots == 0.0

  spec turned = Reading { ..calm, wind_from: bearing }
  claim identical(blend(turned, other, share), blend(calm, other, share))
  claim identical(blend(other, turned, share), blend(other, calm, share))
}

// North is the same whether it's written as 0 or as 360, to the last bit.
pub proof fn north_is_0_or_360(reading: Reading, other: Reading, is_wind: Bool, share: F64) {
  spec low = if is_wind {
    Reading { ..reading, wind_from: 0.0 }
  } else {
    Reading { ..reading, current_to: 0.0 }
  }

  spec high = if is_wind {
    Reading { ..reading, wind_from: 360.0 }
  } else {
    Reading { ..reading, current_to: 360.0 }
  }

  claim identical(blend(low, other, share), blend(high, other, share))
  claim identical(blend(other, low, share), blend(other, high, share))
}

pub fn highest_tide(weather: Weather) -> Tide {
  claim every reading in weather { reading.tide_m <= result }
  claim any reading in weather { reading.tide_m == result }

  weather.map(reading => reading.tide_m).max() else panic("there are always two readings")
}

pub data Night {
  seabed: Seabed,
  start: TimeOfDay,
  frames: List<Conditions>,
  expected_high_tide: Tide,  // The forecast's highest, even in a what-if's night.
} where frames.size > 0

pub fn Night.new(seabed: Seabed, weather: Weather) -> Night {
  claim identical(result.seabed, seabed) and result.start == weather[0].time
  claim identical(result.expected_high_tide, highest_tide(weather))

  var frames = List<Conditions>(), since_reading = 0s
  for i in 1..weather.size {
    interval = time_between(weather[i - 1], weather[i])
    while since_reading <= interval {
      share = since_reading.float_seconds() / interval.float_seconds()
      frames.push(blend(weather[i - 1], weather[i], share))
      since_reading += frame_length
    }

    since_reading -= interval
  }

  Night { seabed, start: weather[0].time, frames, expected_high_tide: highest_tide(weather) }
}

// Each frame gets the wind of so many minutes earlier. Beyond the night's ends, that's the first or
// the last frame's.
pub fn Night.delay_wind(edit self, minutes: Int) {
  spec last = (old @frames).size - 1
  claim identical(@seabed, (old self).seabed) and @start == (old self).start
  claim @frames.size == (old self).frames.size
  claim every frame, conditions in @frames {
    identical(conditions, Conditions {
      ..(old self).frames[frame],
      wind: (old self).frames[(frame - 30 * minutes).clamp(0, last)].wind,
    })
  }

  delay = minutes * (1m.ms() / frame_length.ms())
  @frames = List.filled_by(@frames.size, frame => {
    Conditions { ..@frames[frame], wind: @frames[(frame - delay).clamp(0, @frames.size - 1)].wind }
  })
}

// The depth of water in meters, which is negative on dry land.
pub fn Night.water(self, point: Vector, frame: Int) -> F64 {
  @seabed.depth(point) + @frames[frame].tide
}

// The height that a chain has to climb from its anchor, in millimeters.
pub fn Night.depth_over(self, anchor: Position, frame: Int) -> Int {
  spec place = Vector { x: F64(anchor.east) / 1000.0, y: F64(anchor.north) / 1000.0 }
  spec water = @seabed.depth(place) + @frames[frame].tide
  claim if 0.0 <= water <= 1e6 { (F64(result) - 1000.0 * water).abs() <= 0.501 }
  claim if -1e6 <= water < 0.0 { result == 0 }

  max(millimeters(@water(anchor.point(), frame)), 0)
}

// The least of those heights on the straight way between two places.
pub fn Night.least_depth_between(self, from: Position, to: Position, frame: Int) -> Int {
  max(millimeters(@seabed.least_along(from.point(), to.point()) + @frames[frame].tide), 0)
}

// The most water that a boat can expect over an anchor, in millimeters. It's negative on dry land.
pub fn Night.expected_depth(self, anchor: Position) -> Int {
  spec place = Vector { x: F64(anchor.east) / 1000.0, y: F64(anchor.north) / 1000.0 }
  spec water = @seabed.depth(place) + @expected_high_tide
  claim if water.abs() <= 1e6 { (F64(result) - 1000.0 * water).abs() <= 0.502 }

  // The nudge rounds up a depth that's a tie on paper, even if its float falls just short.
  millimeters(@seabed.depth(anchor.point()) + @expected_high_tide + 1e-10)
}

pub fn Night.clock(self, frame: Int) -> TimeOfDay { @start.plus(frame_length * frame) }

pub fn Night.when(self, is_so: fn(Int) -> Bool) -> List<Spell> {
  spells.find(List.filled_by(@frames.size, frame => is_so(frame)))
}

// The least and the most that something comes to in the night.
pub fn Night.range(self, value_at: fn(Int) -> F64) -> (F64, F64) {
  claim every frame in 0..@frames.size { not (value_at(frame) < result.0) }
  claim if result.0 < F64.infinity() {
    any frame in 0..@frames.size { value_at(frame) == result.0 }
  }

  var least = F64.infinity(), most = -F64.infinity()
  for frame in 0..@frames.size {
    invariant every at in 0..frame { not (value_at(at) < least) }
    invariant if least < F64.infinity() {
      any at in 0..frame { value_at(at) == least }
    }

    value = value_at(frame)
    least = min(least, value)
    most = max(most, value)
  }

  (least, most)
}
