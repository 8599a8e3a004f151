// An instructor writes round numbers, so ties come up often, and a float holds few of those numbers
// exactly.
import ./boat { Boat }
import ./night { Night }
import ./outcome { Outcome }
import ./report
import ./samples { anchorage, anchored, at, level, place, steady, trying, yacht }
import ./scenario { AnchoredBoat, Place, Scenario }
import ./seabed { Seabed }
import ./what_if { WhatIf }

const northerly = (15.0, 0.0)

test "a boat that draws 1.6 m floats in 1.4 m and a tide of 0.2" {
  boats: List<AnchoredBoat> = [anchored(Boat { ..yacht(), draft_m: 1.6 }, place(100.0, 100.0))]
  printed = report.write(Outcome(anchorage(level(1.4), steady(1m, northerly, tide: 0.2), boats)))
  expect printed.contains(" 0.00 m") and not printed.contains("aground")
}

test "hulls that are just 5 m apart aren't close" {
  boats: List<AnchoredBoat> = [
    anchored(yacht("Auk"), place(56.1, 100.0)),
    anchored(yacht("Brant"), place(64.1, 100.0)),
  ]
  expect Outcome(anchorage(level(6.0), steady(1m, northerly), boats)).logbook.approaches.is_empty()
}

test "of two spots with 27 m of room, the first is suggested" {
  boats: List<AnchoredBoat> = [anchored(yacht(), place(100.0, 100.0))]
  newcomer = trying(yacht("Eider"), [place(130.0, 100.0), place(70.0, 100.0)])
  printed = report.write(Outcome(anchorage(level(6.0), steady(1m, northerly), boats, newcomer)))
  expect printed.count("with 27.0 m") == 2 and printed.contains("Suggested spot: 130 m east")
}

test "of two spots whose least room is the same, but in different nights, the first is suggested" {
  boats: List<AnchoredBoat> = [anchored(Boat { ..yacht(), chain_m: 60.0 }, place(200.0, 200.0))]
  (first, second) = each((260.0, 140.0), (140.0, 260.0))
  newcomer = trying(yacht("Eider"), [place(first, 200.0), place(second, 200.0)])
  what_ifs: List<WhatIf> = [
    WhatIf { name: "east", wind_veer: 90.0 },
    WhatIf { name: "west", wind_veer: -90.0 },
  ]
  outcome = Outcome(anchorage(level(6.0), steady(1m, northerly), boats, newcomer, what_ifs))
  expect outcome.search is some(found) and found.trials[0].night + found.trials[1].night == 3
  expect report.write(outcome).contains("Suggested spot: {first} m east")
}

test "a boat that lies along the chart's edge is on the chart" {
  newcomer = trying(yacht("Eider"), [place(0.0, 200.0)])
  given = anchorage(level(6.0), steady(1m, wind: (15.0, 180.0)), newcomer: newcomer)
  printed = report.write(Outcome(given))
  expect printed.contains("1 clear of 1")
}

test "three cells of 33.3 m reach to 99.9 m" {
  seabed = Seabed { spacing_m: 33.3, depths_m: List.filled(4, List.filled(4, 6.0)) }
  expect seabed.covers(place(99.9, 99.9).position().point())
}

test "a wind that goes from 332.3 to 152.3 turns clockwise" {
  night = Night(level(6.0), [at("22:00", wind: (15.0, 332.3)), at("22:01", wind: (15.0, 152.3))])
  expect night.frames[15].wind.x < 0.0
}

type Quarter = Int where 0 <= it <= 3

test "a what-if swings the boats just as its readings would, even where wind and tide tie" (
  wind: Quarter,
) {
  readings = [90.0 * F64(wind), 0.0].map(from => [
    at("22:00", wind: (0.0, 0.0)),
    at("22:01", wind: (15.0, from), current: (1.0, 180.0)),
    at("22:05", wind: (15.0, from), current: (2.0, 0.0)),
  ])
  boats: List<AnchoredBoat> = [anchored(yacht(), place(200.0, 200.0))]
  what_if = WhatIf { name: "veered", wind_veer: [0.0, 90.0, 180.0, -90.0][wind] }
  written = anchorage(level(6.0), readings[0], boats)
  asked = Scenario { ..written, weather: readings[1], what_ifs: [what_if] }
  expect Outcome(asked, 1).logbook.fleet == Outcome(written).logbook.fleet
}

// These tests draw their numbers in whole tenths, so the right answer comes from exact arithmetic.
// Most also miss each tie by a millimeter either way.
type Tenths = Int where 1 <= it <= 99

fn tenths(count: Int, millimeters: Int = 0) -> F64 { F64(100 * count + millimeters) / 1000.0 }

test "she's aground just when her draft is more than the depth and the tide" (
  draft: Tenths,
  tide: Tenths,
) {
  excess = each(-1, 0, 1)
  boat = Boat { ..yacht(), draft_m: tenths(draft, excess) }
  weather = steady(1m, northerly, tide: tenths(tide))
  boats: List<AnchoredBoat> = [anchored(boat, place(100.0, 100.0))]
  outcome = Outcome(anchorage(level(tenths(draft - tide)), weather, boats))
  expect outcome.logbook.fleet[0].groundings(outcome.logbook.night).is_empty() == (excess <= 0)
  expect report.write(outcome).contains(" 0.00 m") == (excess <= 0)
}

test "a least under keel reads below zero just when she's aground, and else rounds to the nearest" (
  tide: Tenths,
) {
  // These are tenths of a millimeter, and none is halfway between two centimeters.
  spare = each(-1051, -151, -149, -51, -49, -1, 0, 1, 49, 51, 149, 151)
  seabed = level(1.5 - tenths(tide) + F64(spare) / 10_000.0)
  weather = steady(1m, northerly, tide: tenths(tide))
  boats: List<AnchoredBoat> = [anchored(yacht(), place(100.0, 100.0))]
  printed = report.write(Outcome(anchorage(seabed, weather, boats)))

  centimeters = (spare.abs() + 50) / 100
  figure: Text = if spare < 0 { "-0.{max(centimeters, 1).zero_pad(2)}" } else { "0.0{centimeters}" }
  expect printed.contains(" {figure} m\n") and printed.contains("aground") == (spare < 0)
}

// A place that's `across` the wind from the chart's corner, and well in from its other edges.
fn abeam(wind: Quarter, across: F64) -> Place {
  if wind % 2 == 0 { place(across, 200.0) } else { place(200.0, across) }
}

test "two boats abreast are close just when the gap is under the limit" (
  wind: Quarter,
  start: Tenths,
  beam: Tenths,
  limit: Tenths,
) {
  excess = each(-1, 0, 1)
  boat = Boat { ..yacht(), beam_m: tenths(beam) }
  outcome = Outcome(Scenario {
    ..anchorage(level(6.0), steady(1m, wind: (15.0, 90.0 * F64(wind))), [
      anchored(boat, abeam(wind, tenths(500 + start))),
      anchored(boat, abeam(wind, tenths(500 + start + beam + limit, excess))),
    ]),
    close_m: tenths(limit),
  })

  expect outcome.logbook.approaches.is_empty() == (excess >= 0)
}

test "of a spot on each side of a boat, the second is suggested just when it has more room" (
  wind: Quarter,
  start: Tenths,
  spare: Tenths,
) {
  excess = each(-1, 0, 1)
  (middle, room) = (1000 + start, 50 + spare)
  spots: List<Place> = [
    abeam(wind, tenths(middle - 30 - room)),
    abeam(wind, tenths(middle + 30 + room, excess)),
  ]
  weather = steady(1m, wind: (15.0, 90.0 * F64(wind)))
  boats: List<AnchoredBoat> = [anchored(yacht(), abeam(wind, tenths(middle)))]
  printed =
    report.write(Outcome(anchorage(level(6.0), weather, boats, trying(yacht("Eider"), spots))))

  best = spots[if excess > 0 { 1 } else { 0 }]
  expect printed.contains("Suggested spot: {best.east} m east, {best.north} m north")
  expect printed.count("with {room / 10}.{room % 10} m") == if excess < 0 { 1 } else { 2 }
}

test "a boat along any edge is off the chart just when she's beyond it" (
  wind: Quarter,
  cells: Tenths,
  spacing: Tenths,
) {
  (excess, is_far_edge) = (each(-1, 0, 1), each(false, true))
  rows = 6 + cells / 10
  seabed = Seabed {
    spacing_m: tenths(500 + spacing),
    depths_m: List.filled(rows + 1, List.filled(rows + 1, 6.0)),
  }

  edge = if is_far_edge { tenths(rows * (500 + spacing), excess) } else { tenths(0, -excess) }
  outcome = Outcome(anchorage(seabed, steady(1m, wind: (15.0, 90.0 * F64(wind))), [
    anchored(yacht(), abeam(wind, edge)),
  ]))

  expect report.write(outcome).contains("off the chart") == (excess > 0)
}

test "a wind that reverses turns clockwise, from every bearing" {
  for from in 0..=3600 {
    night = Night(level(6.0), [
      at("22:00:00", wind: (15.0, tenths(from))),
      at("22:00:04", wind: (15.0, tenths((from + 1800) % 3600))),
    ])
    expect night.frames[0].wind.cross(night.frames[1].wind) < 0.0
  }
}
