// Small anchorages for the other modules' tests.
import time { TimeOfDay }
import ./night { Reading }
import ./seabed { Seabed }

pub fn level(depth: F64) -> Seabed {
  Seabed { spacing_m: 400.0, depths_m: [[depth, depth], [depth, depth]] }
}

// The wind and the current are each a speed in knots and a bearing.
pub fn at(
  clock: Str,
  wind: (F64, F64) = (0.0, 0.0),
  current: (F64, F64) = (0.0, 0.0),
  tide: F64 = 0.0,
) -> Reading {
  Reading {
    time: TimeOfDay.parse(clock) else panic("not a time"),
    wind_knots: wind.0,
    wind_from: wind.1,
    current_knots: current.0,
    current_to: current.1,
    tide_m: tide,
  }
}
