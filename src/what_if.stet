// A way in which the forecast may be wrong.
import json { Json }
import ./boat { Name }
import ./night {
  CurrentSpeed, Night, Reading, Tide, Weather, WindSpeed, highest_tide, north_as_zero,
}
import ./seabed { Seabed }

type Veer = F64 where -180.0 <= it <= 180.0, "must be -180 to 180"
type Factor = F64 where 0.0 <= it <= 3.0, "must be 0 to 3"
type Minutes = Int where -360 <= it <= 360, "must be -360 to 360"
type TideChange = F64 where -5.0 <= it <= 5.0, "must be -5 to 5"

pub data WhatIf is Json {
  name: Name,
  wind_veer: Veer = 0.0,
  wind_factor: Factor = 1.0,
  wind_late_minutes: Minutes = 0,
  current_factor: Factor = 1.0,
  tide_change_m: TideChange = 0.0,
}

// A what-if would take this field out of its range, in the reading at this index.
pub data OutOfRange { index: Int, field: Text }

// Changing every reading changes every frame between them in the same way. It also gives just the
// night that an instructor would get by writing those readings, with no other rounding to decide
// which way a boat swings in a tie.
pub fn WhatIf.night(self, seabed: Seabed, forecast: Weather) -> Night {
  var night = Night(seabed, @readings(forecast))
  night.delay_wind(@wind_late_minutes)

  // The boats anchor by the forecast, and only then find that it was wrong.
  night.expected_high_tide = highest_tide(forecast)
  night
}

pub fn WhatIf.readings(self, forecast: Weather) -> List<Reading> {
  var changed = List<Reading>()
  for index, reading in forecast {
    wind_knots = WindSpeed.of(reading.wind_knots * @wind_factor)
      else fail OutOfRange { index, field: "wind_knots" }
    current_knots = CurrentSpeed.of(reading.current_knots * @current_factor)
      else fail OutOfRange { index, field: "current_knots" }
    tide_m = Tide.of(reading.tide_m + @tide_change_m)
      else fail OutOfRange { index, field: "tide_m" }
    wind_from = veered(reading.wind_from, @wind_veer)
    changed.push(Reading { ..reading, wind_knots, wind_from, current_knots, tide_m })
  }

  changed
}

fn veered(bearing: F64, veer: F64) -> F64 { (north_as_zero(bearing) + veer).floor_mod(360.0) }

// However north is written, a what-if turns it to the very same bearing.
claim every veer: Veer { identical(veered(360.0, veer), veered(0.0, veer)) }
