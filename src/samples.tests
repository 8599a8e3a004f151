// Small anchorages for the other modules' tests.
import format
import random
import time { TimeOfDay }
import ./boat { Boat }
import ./night { Night, Reading }
import ./position { Position, Vector, mix, toward }
import ./scenario { AnchoredBoat, Newcomer, Place, Scenario }
import ./seabed { Seabed, Sounding }
import ./track { Pose }
import ./what_if { WhatIf }

// The middle of a chart that's 400 m square.
pub const middle = Position { east: 200_000, north: 200_000 }

pub fn level(depth: F64, width: F64 = 400.0) -> Seabed {
  Seabed { spacing_m: width, depths_m: [[depth, depth], [depth, depth]] }
}

// A level chart, `cells` each way, with one shallower sounding that's so many cells east and north.
pub fn pinnacle(spacing: F64, cells: Int, depth: F64, rock: (Int, Int), top: F64) -> Seabed {
  var depths: List<List<Sounding>> = List.filled(cells + 1, List.filled(cells + 1, depth))
  depths[cells - rock.1][rock.0] = top
  Seabed { spacing_m: spacing, depths_m: depths }
}

// Soundings a meter apart, all level but for a ridge that runs north, `east` meters from the
// corner.
pub fn ridge(columns: Int, depth: F64, east: Int, top: F64) -> Seabed {
  var row: List<Sounding> = List.filled(columns, depth)
  row[east] = top
  Seabed { spacing_m: 1.0, depths_m: [row, row] }
}

// Soundings a meter apart, of one depth as far as `edge` meters east, and of another beyond that.
pub fn ledge(columns: Int, depth: F64, edge: Int, beyond: F64, rows: Int = 2) -> Seabed {
  row: List<Sounding> = List.filled_by(columns, east => if east <= edge { depth } else { beyond })
  Seabed { spacing_m: 1.0, depths_m: List.filled(rows, row) }
}

// Four rows of bank along the north, and `rows` of channel south of it. Soundings are 10 m apart.
pub fn bank_and_channel(bank: F64, channel: F64, rows: Int) -> Seabed {
  north: List<List<Sounding>> = List.filled(4, List.filled(9, bank))
  south: List<List<Sounding>> = List.filled(rows, List.filled(9, channel))
  Seabed { spacing_m: 10.0, depths_m: north + south }
}

// The wind and the current are each a speed in knots and a bearing.
pub fn at(
  clock: Str,
  wind: (F64, F64) = (0.0, 0.0),
  current: (F64, F64) = (0.0, 0.0),
  tide: F64 = 0.0,
) -> Reading {
  Reading {
    time: TimeOfDay.parse(clock) else panic("not a time"),
    wind_knots: wind.0,
    wind_from: wind.1,
    current_knots: current.0,
    current_to: current.1,
    tide_m: tide,
  }
}

// Weather that doesn't change, from 22:00 on.
pub fn steady(
  length: Duration,
  wind: (F64, F64) = (0.0, 0.0),
  current: (F64, F64) = (0.0, 0.0),
  tide: F64 = 0.0,
) -> List<Reading> {
  first = at("22:00", wind, current, tide)
  [first, Reading { ..first, time: first.time.plus(length) }]
}

// The wind veers 120° in two minutes.
pub fn wind_shift() -> List<Reading> {
  [
    at("22:00", wind: (35.0, 0.0)),
    at("22:02", wind: (24.0, 0.0)),
    at("22:04", wind: (24.0, 120.0)),
    at("22:20", wind: (24.0, 120.0)),
  ]
}

pub fn yacht(name: Str = "Tern") -> Boat {
  Boat {
    name,
    length_m: 10.0,
    beam_m: 3.0,
    draft_m: 1.5,
    weight_kg: 5000.0,
    follows_wind: 0.5,
    chain_m: 30.0,
    chain_kg_per_m: 1.4,
    hold_kg: 500.0,
  }
}

// The boat that most worked examples use.
pub fn sloop(name: Str) -> Boat { Boat { ..yacht(name), hold_kg: 400.0 } }

pub fn place(east: F64, north: F64) -> Place { Place { east, north } }

pub fn anchored(boat: Boat, anchor: Place) -> AnchoredBoat {
  AnchoredBoat { boat: format.Flat { value: boat }, anchor }
}

// With no spots, she tries the grid.
pub fn trying(boat: Boat, spots: List<Place> = []) -> Newcomer {
  Newcomer { boat: format.Flat { value: boat }, spots }
}

pub fn anchorage(
  seabed: Seabed,
  weather: List<Reading>,
  boats: List<AnchoredBoat> = [],
  newcomer: Newcomer? = none,
  what_ifs: List<WhatIf> = [],
  title: Str = "A Night at Anchor",
) -> Scenario {
  Scenario { title, seabed, weather, boats, newcomer, what_ifs }
}

// Nine soundings each way, from 1 m above datum to 9 m below it. About a quarter are rocks.
pub fn rocky(spacing: F64, edit rng: random.Rng) -> Seabed {
  var depths: List<List<Sounding>> = List.filled(9, List.filled(9, 0.0))
  for edit row in depths {
    for edit depth in row {
      depth = 3.0 * rng.float() + if rng.below(4) == 0 { -1.0 } else { 6.0 }
    }
  }

  Seabed { spacing_m: spacing, depths_m: depths }
}

// A rocky chart, with up to 29 of its soundings changed to any depth in a range.
pub fn pitted(spacing: F64, least: F64, most: F64, edit rng: random.Rng) -> Seabed {
  var seabed = rocky(spacing, edit rng)
  for _ in 0..rng.below(30) {
    seabed.depths_m[rng.below(9)][rng.below(9)] = mix(least, most, rng.float())
  }

  seabed
}

pub data Berth { night: Night, boat: Boat, pose: Pose }

// A boat from a tenth of a cell to ten cells long, on or near a rocky chart of any spacing. Her
// bow is often right over a sounding, and she often lies along a row, a column or a diagonal.
pub fn among_rocks(seed: u64) -> Berth {
  var rng = random.new(seed)
  spacing = [1.0, 2.7, 20.0, 333.3, 10_000.0][rng.below(5)]
  length = (spacing * F64(10).pow(mix(-1.0, 1.0, rng.float()))).clamp(1.0, 500.0)
  cells = Vector { x: mix(-1.0, 9.0, rng.float()), y: mix(-1.0, 9.0, rng.float()) }
  bow = Position.nearest(
    (if rng.below(4) == 0 { cells.map(n => n.round()) } else { cells }) * spacing
  )
  bearing = if rng.below(4) == 0 { 45.0 * F64(rng.below(8)) } else { 360.0 * rng.float() }
  Berth {
    night: Night(rocky(spacing, edit rng), [at("20:00", tide: rng.float()), at("20:01")]),
    boat: Boat { ..yacht(), length_m: length, beam_m: 1.0 },
    pose: Pose { anchor: bow, bow, heading: toward(bearing), pull: 0.0, grip: :holding },
  }
}

// The most that `model.sounded` can miss on a rocky chart, whose slopes are under 15 m in a cell's
// width.
pub fn sounding_error(night: Night, boat: Boat, steps: Int) -> F64 {
  15.0 / night.seabed.spacing_m * boat.length_m / F64(steps) / 2.0
}

// A hard five minutes. The wind and the current change twice, and the tide
// may be enough to strand a boat or to float her off.
pub fn rough_weather(edit rng: random.Rng) -> List<Reading> {
  var readings = List<Reading>()
  for clock in ["23:58", "00:00:31", "00:03"] {
    wind = (50.0 * rng.float(), 360.0 * rng.float())
    current = (2.0 * rng.float(), 360.0 * rng.float())
    readings.push(at(clock, wind, current, tide: mix(-1.5, 1.5, rng.float())))
  }

  readings
}

// A boat whose anchor may hold in any weather, or in hardly any.
pub fn any_boat(name: Str, edit rng: random.Rng) -> Boat {
  length = mix(4.0, 20.0, rng.float())
  Boat {
    name,
    length_m: length,
    beam_m: length * mix(0.2, 0.6, rng.float()),
    draft_m: mix(0.3, 2.5, rng.float()),
    weight_kg: 100.0 * F64(300).pow(rng.float()),
    follows_wind: rng.float(),
    chain_m: F64(6 + rng.below(35)),
    chain_kg_per_m: mix(0.5, 3.0, rng.float()),
    hold_kg: 20.0 * F64(500).pow(rng.float()),
  }
}

fn any_place(edit rng: random.Rng) -> Place {
  Place { east: F64(100 + rng.below(1400)) / 10.0, north: F64(100 + rng.below(1400)) / 10.0 }
}

// Up to four boats in rough weather, on a chart 160 m square whose rocks may be well covered. Most
// have a newcomer, with up to five spots.
pub fn any_scenario(seed: u64) -> Scenario {
  var rng = random.new(seed)
  var seabed = rocky(20.0, edit rng)
  cover = F64(rng.below(3))
  for edit row in seabed.depths_m {
    for edit depth in row { depth += cover }
  }

  var boats = List<AnchoredBoat>(), spots = List<Place>()
  for name in ["Auk", "Brant", "Coot", "Dunlin"].first_items(1 + rng.below(4)) {
    boat = any_boat(name, edit rng)
    boats.push(anchored(boat, any_place(edit rng)))
  }

  for _ in 0..rng.below(6) { spots.push(any_place(edit rng)) }
  newcomer = trying(any_boat("Eider", edit rng), spots)
  Scenario {
    close_m: F64(1 + rng.below(40)) / 2.0,
    seabed,
    weather: rough_weather(edit rng),
    boats,
    newcomer: if spots.is_empty() { none } else { newcomer },
  }
}

// It makes about half of the changes that it could, by amounts that suit rough weather.
pub fn any_what_if(name: Str, edit rng: random.Rng) -> WhatIf {
  var what_if = WhatIf { name }
  if rng.below(2) == 0 { what_if.wind_veer = mix(-180.0, 180.0, rng.float()) }
  if rng.below(2) == 0 { what_if.wind_factor = F64(rng.below(13)) / 4.0 }
  if rng.below(2) == 0 { what_if.wind_late_minutes = rng.below(13) - 6 }
  if rng.below(2) == 0 { what_if.current_factor = F64(rng.below(13)) / 4.0 }
  if rng.below(2) == 0 { what_if.tide_change_m = mix(-2.0, 2.0, rng.float()) }
  what_if
}

// `any_scenario`, with one to three what-ifs.
pub fn doubtful_scenario(seed: u64) -> Scenario {
  var rng = random.new(~seed)
  var what_ifs = List<WhatIf>()
  for name in ["odd", "Odder", "oddest"].first_items(1 + rng.below(3)) {
    what_ifs.push(any_what_if(name, edit rng))
  }

  Scenario { ..any_scenario(seed), what_ifs }
}

// Most get a scope of 1 to 6, in whole hundredths, and may carry plenty of chain or too little.
fn with_any_scope(boat: Boat, edit rng: random.Rng) -> Boat {
  if rng.below(4) == 0 { return boat }

  Boat { ..boat, scope: F64(100 + rng.below(501)) / 100.0, chain_m: F64(40 + rng.below(200)) / 4.0 }
}

// `doubtful_scenario`, with scopes.
pub fn scoped_scenario(seed: u64) -> Scenario {
  var rng = random.new(seed +% 1), given = doubtful_scenario(seed)
  for edit listed in given.boats {
    listed.boat = format.Flat { value: with_any_scope(listed.boat.value, edit rng) }
  }

  if edit given.newcomer is some(newcomer) {
    newcomer.boat = format.Flat { value: with_any_scope(newcomer.boat.value, edit rng) }
  }

  given
}
