// Small anchorages for the other modules' tests.
import time { TimeOfDay }
import ./boat { Boat }
import ./night { Reading }
import ./seabed { Seabed }

pub fn level(depth: F64) -> Seabed {
  Seabed { spacing_m: 400.0, depths_m: [[depth, depth], [depth, depth]] }
}

// The wind and the current are each a speed in knots and a bearing.
pub fn at(
  clock: Str,
  wind: (F64, F64) = (0.0, 0.0),
  current: (F64, F64) = (0.0, 0.0),
  tide: F64 = 0.0,
) -> Reading {
  Reading {
    time: TimeOfDay.parse(clock) else panic("not a time"),
    wind_knots: wind.0,
    wind_from: wind.1,
    current_knots: current.0,
    current_to: current.1,
    tide_m: tide,
  }
}

pub fn yacht(name: Str = "Tern") -> Boat {
  Boat {
    name,
    length_m: 10.0,
    beam_m: 3.0,
    draft_m: 1.5,
    weight_kg: 5000.0,
    follows_wind: 0.5,
    chain_m: 30.0,
    chain_kg_per_m: 1.4,
    hold_kg: 500.0,
  }
}
