// The file that an instructor writes.
import format
import json { Json }
import unicode
import ./boat { Boat, Name }
import ./night { Weather }
import ./position { Position, Vector, millimeters }
import ./seabed { Seabed }

type Gap = F64 where 0.0 < it <= 1000.0, "must be more than 0, and at most 1000"

// Meters east and north of the chart's southwest corner.
pub data Place is Json { east: F64, north: F64 }

pub data AnchoredBoat is Json { boat: format.Flat<Boat>, anchor: Place }

// With no `spots`, a grid over the chart is tried.
pub data Newcomer is Json { boat: format.Flat<Boat>, spots: List<Place> = [] }

pub data Scenario is Json {
  title: Name = "A Night at Anchor",
  close_m: Gap = 5.0,
  seabed: Seabed,
  weather: Weather,
  boats: List<AnchoredBoat>,
  newcomer: Newcomer?,
}

pub data Invalid { message: Text }

fn Place.point(self) -> Vector { Vector { x: @east, y: @north } }

pub fn Place.position(self) -> Position {
  claim result.east == millimeters(@east) and result.north == millimeters(@north)

  Position.nearest(@point())
}

pub fn parse(source: [u8]) -> Scenario {
  scenario = json.decode_strict<Scenario>(source) catch e { fail Invalid { message: "{e}" } }

  var names = Set<Text>()
  for anchored in scenario.boats {
    name = anchored.boat.value.name
    add_name(edit names, name)
    check_charted(scenario.seabed, anchored.anchor, "the anchor of {name}")
  }

  if scenario.newcomer is some(newcomer) {
    add_name(edit names, newcomer.boat.value.name)
    for spot in newcomer.spots {
      check_charted(scenario.seabed, spot, "the spot at {spot.east} m east, {spot.north} m north")
    }
  }

  scenario
}

// The log tells boats apart by their names alone.
fn add_name(edit names: Set<Text>, name: Str) {
  key = unicode.name_key(name)
  if names.has(key) { fail Invalid { message: "two boats are named {name}" } }
  names.add(key)
}

fn check_charted(seabed: Seabed, place: Place, what: Str) {
  if seabed.covers(place.point()) { return }

  chart = "0 to {seabed.extent().x} m east and 0 to {seabed.extent().y} m north"
  fail Invalid { message: "{what} is off the chart, which covers {chart}" }
}
