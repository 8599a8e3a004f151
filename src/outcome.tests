// Mostly ties. An instructor writes round numbers, so they come up often, and a float holds few of
// those numbers exactly.
import format
import random
import ./boat { Boat }
import ./report
import ./samples { any_what_if, at, doubtful_scenario, level, scoped_scenario, yacht }
import ./scenario { AnchoredBoat, Newcomer, Place }
import ./seabed { Seabed }
import ./what_if { WhatIf }

fn anchored(boat: Boat, anchor: Place) -> AnchoredBoat {
  AnchoredBoat { boat: format.Flat { value: boat }, anchor }
}

fn trying(spots: List<Place>) -> Newcomer {
  Newcomer { boat: format.Flat { value: yacht("Eider") }, spots }
}

// A minute of steady wind, with nobody in it yet.
fn steady(seabed: Seabed, wind_from: F64 = 0.0, tide: F64 = 0.0) -> Scenario {
  wind = (15.0, wind_from)
  Scenario {
    seabed,
    weather: [at("22:00", wind, tide: tide), at("22:01", wind, tide: tide)],
    boats: [],
    newcomer: none,
  }
}

test "a boat that draws 1.6 m floats in 1.4 m and a tide of 0.2" {
  boats: List<AnchoredBoat> = [
    anchored(Boat { ..yacht(), draft_m: 1.6 }, Place { east: 100.0, north: 100.0 }),
  ]
  printed = report.write(Outcome(Scenario { ..steady(level(1.4), tide: 0.2), boats }))
  expect printed.contains(" 0.00 m") and not printed.contains("aground")
}

test "hulls that are just 5 m apart aren't close" {
  boats: List<AnchoredBoat> = [
    anchored(yacht("Auk"), Place { east: 56.1, north: 100.0 }),
    anchored(yacht("Brant"), Place { east: 64.1, north: 100.0 }),
  ]
  expect Outcome(Scenario { ..steady(level(6.0)), boats }).approaches.is_empty()
}

test "of two spots with 27 m of room, the first is suggested" {
  boats: List<AnchoredBoat> = [anchored(yacht(), Place { east: 100.0, north: 100.0 })]
  newcomer = trying([Place { east: 130.0, north: 100.0 }, Place { east: 70.0, north: 100.0 }])
  printed = report.write(Outcome(Scenario { ..steady(level(6.0)), boats, newcomer }))
  expect printed.count("with 27.0 m") == 2 and printed.contains("Suggested spot: 130 m east")
}

test "of two spots whose least room is the same, but in different nights, the first is suggested" {
  boats: List<AnchoredBoat> = [
    anchored(Boat { ..yacht(), chain_m: 60.0 }, Place { east: 200.0, north: 200.0 }),
  ]
  (first, second) = each((260.0, 140.0), (140.0, 260.0))
  newcomer = trying([Place { east: first, north: 200.0 }, Place { east: second, north: 200.0 }])
  what_ifs: List<WhatIf> = [
    WhatIf { name: "east", wind_veer: 90.0 },
    WhatIf { name: "west", wind_veer: -90.0 },
  ]
  outcome = Outcome(Scenario { ..steady(level(6.0)), boats, newcomer, what_ifs })
  expect outcome.search is some(found) and found.trials[0].night + found.trials[1].night == 3
  expect report.write(outcome).contains("Suggested spot: {first} m east")
}

test "a refusal is from the first night that has one, though a later night's is sooner" {
  what_ifs: List<WhatIf> = [
    WhatIf { name: "neaps", tide_change_m: 1.0 },
    WhatIf { name: "low", tide_change_m: -0.75 },
    WhatIf { name: "dry", tide_change_m: -5.0 },
  ]
  printed = report.write(Outcome(Scenario {
    ..steady(level(2.0)),
    weather: [at("22:00", wind: (15.0, 0.0), tide: 0.5), at("22:01", wind: (15.0, 0.0))],
    newcomer: trying([Place { east: 200.0, north: 200.0 }]),
    what_ifs,
  }))

  // In frame 15, she has exactly her draft.
  expect printed.contains("aground in frame 16, at 22:00:32 (low)\n")
}

test "a boat that lies along the chart's edge is on the chart" {
  newcomer = trying([Place { east: 0.0, north: 200.0 }])
  printed = report.write(Outcome(Scenario { ..steady(level(6.0), wind_from: 180.0), newcomer }))
  expect printed.contains("1 clear of 1")
}

test "three cells of 33.3 m reach to 99.9 m" {
  seabed = Seabed { spacing_m: 33.3, depths_m: List.filled(4, List.filled(4, 6.0)) }
  expect seabed.covers(Place { east: 99.9, north: 99.9 }.position().point())
}

test "a wind that goes from 332.3 to 152.3 turns clockwise" {
  night = Night(level(6.0), [at("22:00", wind: (15.0, 332.3)), at("22:01", wind: (15.0, 152.3))])
  expect night.frames[15].wind.x < 0.0
}

// The rest are drawn in whole tenths, so the right answer comes from exact arithmetic. Each tie is
// also missed by a millimeter either way.
type Tenths = Int where 1 <= it <= 99
type Quarter = Int where 0 <= it <= 3

fn tenths(count: Int, millimeters: Int = 0) -> F64 { F64(100 * count + millimeters) / 1000.0 }

test "she's aground just when her draft is more than the depth and the tide" (
  draft: Tenths,
  tide: Tenths,
) {
  excess = each(-1, 0, 1)
  boat = Boat { ..yacht(), draft_m: tenths(draft, excess) }
  outcome = Outcome(Scenario {
    ..steady(level(tenths(draft - tide)), tide: tenths(tide)),
    boats: [anchored(boat, Place { east: 100.0, north: 100.0 })],
  })

  expect outcome.fleet[0].groundings(outcome.night).is_empty() == (excess <= 0)
  expect report.write(outcome).contains(" 0.00 m") == (excess <= 0)
}

test "a least under keel reads below zero just when she's aground, and else rounds to the nearest" (
  tide: Tenths,
) {
  // These are tenths of a millimeter, and none is halfway between two centimeters.
  spare = each(-1051, -151, -149, -51, -49, -1, 0, 1, 49, 51, 149, 151)
  printed = report.write(Outcome(Scenario {
    ..steady(level(1.5 - tenths(tide) + F64(spare) / 10_000.0), tide: tenths(tide)),
    boats: [anchored(yacht(), Place { east: 100.0, north: 100.0 })],
  }))

  centimeters = (spare.abs() + 50) / 100
  figure: Text = if spare < 0 { "-0.{max(centimeters, 1).zero_pad(2)}" } else { "0.0{centimeters}" }
  expect printed.contains(" {figure} m\n") and printed.contains("aground") == (spare < 0)
}

// A place that's `across` the wind from the chart's corner, and well in from its other edges.
fn abeam(wind: Quarter, across: F64) -> Place {
  if wind % 2 == 0 {
    Place { east: across, north: 200.0 }
  } else {
    Place { east: 200.0, north: across }
  }
}

test "two boats abreast are close just when the gap is under the limit" (
  wind: Quarter,
  start: Tenths,
  beam: Tenths,
  limit: Tenths,
) {
  excess = each(-1, 0, 1)
  boat = Boat { ..yacht(), beam_m: tenths(beam) }
  outcome = Outcome(Scenario {
    ..steady(level(6.0), wind_from: 90.0 * F64(wind)),
    close_m: tenths(limit),
    boats: [
      anchored(boat, abeam(wind, tenths(500 + start))),
      anchored(boat, abeam(wind, tenths(500 + start + beam + limit, excess))),
    ],
  })

  expect outcome.approaches.is_empty() == (excess >= 0)
}

test "of a spot on each side of a boat, the second is suggested just when it has more room" (
  wind: Quarter,
  start: Tenths,
  spare: Tenths,
) {
  excess = each(-1, 0, 1)
  (middle, room) = (1000 + start, 50 + spare)
  spots: List<Place> = [
    abeam(wind, tenths(middle - 30 - room)),
    abeam(wind, tenths(middle + 30 + room, excess)),
  ]
  printed = report.write(Outcome(Scenario {
    ..steady(level(6.0), wind_from: 90.0 * F64(wind)),
    boats: [anchored(yacht(), abeam(wind, tenths(middle)))],
    newcomer: trying(spots),
  }))

  best = spots[if excess > 0 { 1 } else { 0 }]
  expect printed.contains("Suggested spot: {best.east} m east, {best.north} m north")
  expect printed.count("with {room / 10}.{room % 10} m") == if excess < 0 { 1 } else { 2 }
}

test "a boat along any edge is off the chart just when she's beyond it" (
  wind: Quarter,
  cells: Tenths,
  spacing: Tenths,
) {
  (excess, is_far_edge) = (each(-1, 0, 1), each(false, true))
  rows = 6 + cells / 10
  seabed = Seabed {
    spacing_m: tenths(500 + spacing),
    depths_m: List.filled(rows + 1, List.filled(rows + 1, 6.0)),
  }

  edge = if is_far_edge { tenths(rows * (500 + spacing), excess) } else { tenths(0, -excess) }
  outcome = Outcome(Scenario {
    ..steady(seabed, wind_from: 90.0 * F64(wind)),
    boats: [anchored(yacht(), abeam(wind, edge))],
  })

  expect report.write(outcome).contains("off the chart") == (excess > 0)
}

test "a wind that reverses turns clockwise, from every bearing" {
  for from in 0..=3600 {
    night = Night(level(6.0), [
      at("22:00:00", wind: (15.0, tenths(from))),
      at("22:00:04", wind: (15.0, tenths((from + 1800) % 3600))),
    ])
    expect night.frames[0].wind.cross(night.frames[1].wind) < 0.0
  }
}

test "a what-if swings the boats just as its readings would, even where wind and tide tie" (
  wind: Quarter,
) {
  readings = [90.0 * F64(wind), 0.0].map(from => [
    at("22:00", wind: (0.0, 0.0)),
    at("22:01", wind: (15.0, from), current: (1.0, 180.0)),
    at("22:05", wind: (15.0, from), current: (2.0, 0.0)),
  ])
  boats: List<AnchoredBoat> = [anchored(yacht(), Place { east: 200.0, north: 200.0 })]
  what_if = WhatIf { name: "veered", wind_veer: [0.0, 90.0, 180.0, -90.0][wind] }
  written = Scenario { ..steady(level(6.0)), weather: readings[0], boats }
  asked = Scenario { ..written, weather: readings[1], what_ifs: [what_if] }
  expect Outcome(asked, 1).fleet == Outcome(written).fleet
}

test "a what-if that's added anywhere never clears a spot, adds room or changes another log" (
  seed: u64,
) {
  var rng = random.new(seed)
  fewer = if each(false, true) { scoped_scenario(seed) } else { doubtful_scenario(seed) }
  var more = copy fewer
  place = rng.below(fewer.what_ifs.size + 1)
  more.what_ifs.insert(place, any_what_if("new", edit rng))

  shown = rng.below(fewer.what_ifs.size + 1)
  (before, after) =
    (Outcome(fewer, shown), Outcome(more, if shown > place { shown + 1 } else { shown }))
  expect after.title == before.title
    and after.fleet == before.fleet
    and after.approaches == before.approaches
  expect after.summaries.filter(summary => summary.name != "new") == before.summaries

  (some(earlier), some(later)) = (before.search, after.search) else return
  expect later.forecast_spot == earlier.forecast_spot
  for i, trial in later.trials {
    if trial.verdict is :clear(left) {
      expect earlier.trials[i].verdict is :clear(room) and left <= room
    }
  }
}

test "a newcomer who takes the suggested spot is in no trouble in any night" {
  seed = u64(each(0..100))
  given = if each(false, true) { scoped_scenario(seed) } else { doubtful_scenario(seed) }
  search = Outcome(given).search else return
  spot = (search.suggestion else return).poses[0].anchor.point()
  boats = given.boats + [anchored(search.boat, Place { east: spot.x, north: spot.y })]
  for summary in Outcome(Scenario { ..given, boats, newcomer: none }).summaries {
    expect summary.troubles[given.boats.size].is_empty()
    expect not summary.troubles.any(troubles => troubles.has(:close_to(given.boats.size)))
  }
}
