import random
import unicode
import ./boat { Boat }
import ./model_picture { expect_whole, view_from_above }
import ./position { toward }
import ./samples { anchorage, anchored, any_boat, level, place, steady, trying, yacht }
import ./scenario { Scenario }
import ./seabed { Seabed }
import ./spells { Spell }
import ./viewer { Picture }

// Each number in a scenario is at one end of its range, or ordinary.
type Extreme = least | usual | most

fn Extreme.of(self, least: F64, usual: F64, most: F64) -> F64 {
  match self {
    :least => least
    :usual => usual
    :most => most
  }
}

fn boat_fields(name: Str, picks: [Extreme; 8], scope: Extreme?) -> Text {
  length = picks[0].of(1.0, 10.0, 500.0)
  """
    "name": "{name}", "length_m": {length}, "beam_m": {min(picks[1].of(0.1, 3.0, 100.0), length)},
    "draft_m": {picks[2].of(0.01, 1.5, 50.0)}, "weight_kg": {picks[3].of(1.0, 5000.0, 1e9)},
    "follows_wind": {picks[4].of(0.0, 0.5, 1.0)}, "chain_m": {picks[5].of(1.0, 30.0, 2000.0)},
    "scope": {scope.map(pick => "{pick.of(1.0, 4.0, 20.0)}") else "null"},
    "chain_kg_per_m": {picks[6].of(0.01, 1.4, 1000.0)}, "hold_kg": {picks[7].of(1.0, 300.0, 1e9)}
    """
}

fn reading(clock: Str, picks: [Extreme; 5]) -> Text {
  """
    \{"time": "{clock}", "tide_m": {picks[0].of(-20.0, 1.0, 20.0)},
    "wind_knots": {picks[1].of(0.0, 15.0, 200.0)}, "wind_from": {picks[2].of(0.0, 180.0, 360.0)},
    "current_knots": {picks[3].of(0.0, 1.0, 20.0)}, "current_to": {picks[4].of(0.0, 100.0, 360.0)}}
    """
}

// It leaves alone whatever a reading already has at the end of its range.
fn what_if(picks: [Extreme; 5], weather: [[Extreme; 5]; 2]) -> Text {
  wind = if weather.any(given => given[1] == :most) { 1.0 } else { 3.0 }
  current = if weather.any(given => given[3] == :most) { 1.0 } else { 3.0 }
  fall = if weather.any(given => given[0] == :least) { 0.0 } else { -5.0 }
  rise = if weather.any(given => given[0] == :most) { 0.0 } else { 5.0 }
  """
    \{"name": "C", "wind_veer": {picks[0].of(-180.0, 0.0, 180.0)},
    "wind_factor": {picks[1].of(0.0, 1.0, wind)}, "current_factor": {picks[2].of(0.0, 1.0, current)},
    "wind_late_minutes": {picks[3].of(-360.0, 1.0, 360.0)}, "tide_change_m": {picks[4].of(fall, 0.0, rise)}}
    """
}

test "any scenario that's accepted can be reported and drawn" (
  boats: [[Extreme; 8]; 2],
  scopes: [Extreme?; 2],
  weather: [[Extreme; 5]; 2],
  corners: [Extreme; 4],
  spacing: Extreme,
  changes: [Extreme; 5]?,
) {
  depths = corners.map(corner => corner.of(-1000.0, 6.0, 1000.0))
  size = spacing.of(1.0, 200.0, 10_000.0)
  source = """
    \{"seabed": \{"spacing_m": {size}, "depths_m": [{depths[..2]}, {depths[2..]}]},
    "weather": [{reading("23:59", weather[0])}, {reading(each("23:59:01", "00:01"), weather[1])}],
    "what_ifs": [{changes.map(picks => what_if(picks, weather)) else ""}],
    "boats": [\{{boat_fields("A", boats[0], scopes[0])}, "anchor": \{"east": 0, "north": 0}}],
    "newcomer": \{{boat_fields("B", boats[1], scopes[1])}, "spots": [\{"east": {size / 2.0}, "north": {size / 2.0}}]}}
    """
  outcome = Outcome(scenario.parse(source), shown: if changes is none { 0 } else { 1 })
  reel = Reel {
    frames: Spell { first: 0, last: outcome.logbook.night.frames.size - 1 },
    length: 1s,
  }

  output = (report.write(outcome) + draw(outcome, reel)).lower_ascii()
  expect not output.contains("nan") and not output.contains("inf")
}

// The names and warnings that show from above at the end of a night, which all have to be whole.
fn last_labels(given: Scenario, is_still: Bool) -> List<Text> {
  outcome = Outcome(given)
  last = outcome.logbook.night.frames.size - 1
  frames = Spell { first: if is_still { last } else { 0 }, last }
  picture = Picture(draw(outcome, Reel { frames, length: 1s }))
  view = view_from_above(picture.at(1.0))
  labels = view.filter(shape => shape.name == "text" and shape.stroke == paper)
  for label in labels { expect_whole(view, label) }
  labels.map(label => "{label.words}")
}

type Role = newcomer | dragging | aground

test "at every edge of the view from above, any name and any warning is whole" (seed: u64) {
  set_time_limit(120s)
  var rng = random.new(seed)
  for bearing in [0.0, 90.0, 180.0, 270.0] {
    letters = [1, 8, 30, 31, 300][rng.below(5)]
    name = ["W", "Œ", "e\u{301}", "Ш", "海", "⛵", "\u{fdfd}"][rng.below(7)].repeat(letters)
    role = Role.all[rng.below(3)]
    boat = Boat { ..any_boat(name, edit rng), hold_kg: if role is :dragging { 1.0 } else { 1e6 } }

    // She's blown away from Auk, as near to the chart's edge as a newcomer may be.
    offset = toward(bearing) * (200.0 - boat.chain_m - boat.length_m)
    spot = place(200.0 - offset.x, 200.0 - offset.y)
    var given = anchorage(level(3.0), steady(4s, wind: (30.0, bearing)), [
      anchored(yacht("Auk"), place(200.0, 200.0)),
    ])

    if role is :aground { given.weather[1].tide_m = -3.0 }
    if role is :newcomer {
      given.newcomer = trying(boat, [spot])
    } else {
      given.boats.push(anchored(boat, spot))
    }

    labels = last_labels(given, is_still: rng.below(2) == 0)
    expect labels.has(if letters <= 30 { name } else { "{unicode.first_graphemes(name, 29)}…" })
    expect labels.count(words => words == "DRAGGING") == if role is :dragging { 1 } else { 0 }
    expect labels.count(words => words == "AGROUND") == if role is :aground { 2 } else { 0 }
  }
}

test "a boat that anchors on the chart's very edge is named, though a millimeter rounds her off it" {
  given = anchorage(Seabed { ..level(3.0), spacing_m: 399.9996 }, steady(4s), [
    anchored(yacht("Auk"), place(0.0, 0.0)),
    anchored(yacht("Brant"), place(399.9996, 0.0)),
  ])

  expect last_labels(given, is_still: true) == ["Auk", "Brant"]
}
