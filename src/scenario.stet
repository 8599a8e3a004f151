// The file that an instructor writes.
import format
import json { Json }
import unicode
import ./boat { Boat, Name }
import ./night { Night, Weather, highest_tide }
import ./position { Position, Vector, millimeters }
import ./seabed { Seabed }
import ./what_if { WhatIf }

pub const forecast_name = "forecast"

type Gap = F64 where 0.0 < it <= 1000.0, "must be more than 0, and at most 1000"
pub type WhatIfs = List<WhatIf> where it.size <= 12, "can't be more than 12"

// Meters east and north of the chart's southwest corner.
pub data Place is Json { east: F64, north: F64 }

pub data AnchoredBoat is Json { boat: format.Flat<Boat>, anchor: Place }

// With no `spots`, a grid over the chart is tried.
pub data Newcomer is Json { boat: format.Flat<Boat>, spots: List<Place> = [] }

pub data Scenario is Json {
  title: Name = "A Night at Anchor",
  close_m: Gap = 5.0,
  seabed: Seabed,
  weather: Weather,
  boats: List<AnchoredBoat>,
  newcomer: Newcomer?,
  what_ifs: WhatIfs = [],
}

pub data Invalid { message: Text }

fn Place.point(self) -> Vector { Vector { x: @east, y: @north } }

pub fn Place.position(self) -> Position {
  claim result.east == millimeters(@east) and result.north == millimeters(@north)

  Position.nearest(@point())
}

// The nights are the forecast, and then the what-ifs as listed. An index is a place in that order.
pub fn Scenario.night_names(self) -> List<Text> {
  claim result.size == 1 + @what_ifs.size

  var names: List<Text> = [forecast_name]
  for what_if in @what_ifs { names.push(what_if.name) }
  names
}

pub fn Scenario.find_night(self, name: Str) -> Int? {
  @night_names().find_where(known => unicode.name_key(known) == unicode.name_key(name))
}

pub fn Scenario.night(self, index: Int) -> Night {
  claim identical(result.seabed, @seabed)
  claim identical(result.expected_high_tide, highest_tide(@weather))
  claim if index == 0 { identical(result, Night(@seabed, @weather)) }
  claim if index != 0 {
    identical(result, @what_ifs[index - 1].night(@seabed, @weather))
  }

  if index == 0 { return Night(@seabed, @weather) }

  @what_ifs[index - 1].night(@seabed, @weather) catch _ { panic("parse refuses such a what-if") }
}

// A boat lets out the same length at a place, whichever night it turns out to be.
pub proof fn same_length_in_every_night(
  scenario: Scenario,
  index: Int,
  boat: Boat,
  anchor: Position,
) {
  require 0 <= index <= scenario.what_ifs.size
  require scenario.night(index) returns _, scenario.night(0) returns _
  require boat.anchored_at(scenario.night(index), anchor) returns _
  require boat.anchored_at(scenario.night(0), anchor) returns _

  claim identical(
    boat.anchored_at(scenario.night(index), anchor),
    boat.anchored_at(scenario.night(0), anchor),
  )
}

pub fn parse(source: [u8]) -> Scenario {
  scenario = json.decode_strict<Scenario>(source) catch e {
    owner = what_if_at(source, e.path) else fail Invalid { message: "{e}" }
    fail Invalid { message: "{e} (in the what-if {owner})" }
  }

  var names = Set<Text>()
  for anchored in scenario.boats {
    name = anchored.boat.value.name
    add_name(edit names, name, "boats")
    check_charted(scenario.seabed, anchored.anchor, "the anchor of {name}")
  }

  if scenario.newcomer is some(newcomer) {
    add_name(edit names, newcomer.boat.value.name, "boats")
    for spot in newcomer.spots {
      check_charted(scenario.seabed, spot, "the spot at {spot.east} m east, {spot.north} m north")
    }
  }

  var nights = Set.of([unicode.name_key(forecast_name)])
  for what_if in scenario.what_ifs {
    add_name(edit nights, what_if.name, "nights")
    _ = what_if.readings(scenario.weather) catch e {
      reading = "weather[{e.index}].{e.field}"
      fail Invalid { message: "the what-if {what_if.name} would take {reading} out of its range" }
    }
  }

  scenario
}

// The name of the what-if that a path such as what_ifs[2].wind_veer is in, if it has a good one.
fn what_if_at(source: [u8], path: Str) -> Name? {
  index = try (try path.strip_prefix("what_ifs[")).cut(']').0.to_int()
  document = json.parse(source) catch _ { return none }
  document.at("what_ifs").item(index).at("name").decode<Name>() catch _ { return none }
}

// The log tells boats apart by their names alone, and nights too.
fn add_name(edit names: Set<Text>, name: Str, kind: Str) {
  key = unicode.name_key(name)
  if names.has(key) { fail Invalid { message: "two {kind} are named {name}" } }
  names.add(key)
}

fn check_charted(seabed: Seabed, place: Place, what: Str) {
  if seabed.covers(place.point()) { return }

  chart = "0 to {seabed.extent().x} m east and 0 to {seabed.extent().y} m north"
  fail Invalid { message: "{what} is off the chart, which covers {chart}" }
}
