// Ties. An instructor writes round numbers, so they come up often, and a float holds few of those
// numbers exactly.
import format
import ./boat { Boat }
import ./report
import ./samples { at, level, yacht }
import ./scenario { AnchoredBoat, Newcomer, Place }
import ./seabed { Seabed }

fn anchored(boat: Boat, anchor: Place) -> AnchoredBoat {
  AnchoredBoat { boat: format.Flat { value: boat }, anchor }
}

fn trying(spots: List<Place>) -> Newcomer {
  Newcomer { boat: format.Flat { value: yacht("Eider") }, spots }
}

// A minute of steady wind, with nobody in it yet.
fn steady(seabed: Seabed, wind_from: F64 = 0.0, tide: F64 = 0.0) -> Scenario {
  wind = (15.0, wind_from)
  Scenario {
    seabed,
    weather: [at("22:00", wind, tide: tide), at("22:01", wind, tide: tide)],
    boats: [],
    newcomer: none,
  }
}

test "a boat that draws 1.6 m floats in 1.4 m and a tide of 0.2" {
  boats: List<AnchoredBoat> = [
    anchored(Boat { ..yacht(), draft_m: 1.6 }, Place { east: 100.0, north: 100.0 }),
  ]
  printed = report.write(Outcome(Scenario { ..steady(level(1.4), tide: 0.2), boats }))
  expect printed.contains(" 0.00 m") and not printed.contains("aground")
}

test "hulls that are just 5 m apart aren't close" {
  boats: List<AnchoredBoat> = [
    anchored(yacht("Auk"), Place { east: 56.1, north: 100.0 }),
    anchored(yacht("Brant"), Place { east: 64.1, north: 100.0 }),
  ]
  expect Outcome(Scenario { ..steady(level(6.0)), boats }).approaches.is_empty()
}

test "of two spots with 27 m of room, the first is suggested" {
  boats: List<AnchoredBoat> = [anchored(yacht(), Place { east: 100.0, north: 100.0 })]
  newcomer = trying([Place { east: 130.0, north: 100.0 }, Place { east: 70.0, north: 100.0 }])
  printed = report.write(Outcome(Scenario { ..steady(level(6.0)), boats, newcomer }))
  expect printed.count("with 27.0 m") == 2 and printed.contains("Suggested spot: 130 m east")
}

test "a boat that lies along the chart's edge is on the chart" {
  newcomer = trying([Place { east: 0.0, north: 200.0 }])
  printed = report.write(Outcome(Scenario { ..steady(level(6.0), wind_from: 180.0), newcomer }))
  expect printed.contains("1 clear of 1")
}

test "three cells of 33.3 m reach to 99.9 m" {
  seabed = Seabed { spacing_m: 33.3, depths_m: List.filled(4, List.filled(4, 6.0)) }
  expect seabed.covers(Place { east: 99.9, north: 99.9 }.position().point())
}

test "a wind that goes from 332.3 to 152.3 turns clockwise" {
  night = Night(level(6.0), [at("22:00", wind: (15.0, 332.3)), at("22:01", wind: (15.0, 152.3))])
  expect night.frames[15].wind.x < 0.0
}
