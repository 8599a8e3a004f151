// These tests run the real main on a simulated machine.
import format
import json
import random
import server/scenarios { CommandResult, check_all_or_nothing, read_file, run_command, write_file }
import ./boat { Boat }
import ./drawing
import ./model
import ./model_chart { Background, expect_seabed }
import ./model_picture {
  expect_frame, expect_whole, only, read_chart, read_dial, read_mark, side_hull, view_from_above,
}
import ./model_report
import ./night { Reading }
import ./position
import ./samples {
  anchorage, anchored, any_scenario, at, doubtful_scenario, level, pinnacle, place, scoped_scenario,
  sloop, steady, trying, wind_shift, yacht,
}
import ./scenario { AnchoredBoat, Newcomer, Scenario }
import ./seabed { Seabed, Sounding }
import ./viewer { Picture }
import ./what_if { WhatIf }

const two_boats_file: Str = embed "../examples/two-boats.json"

fn two_boats() -> Scenario { scenario.parse(two_boats_file) }

// The same, but over in a minute.
fn two_boats_briefly() -> Scenario {
  var given = two_boats()
  given.weather[1].time = given.weather[0].time.plus(1m)
  given
}

// Runs the scene on a machine where night.json holds this text.
fn with_file(source: Str, scene: fn()) {
  scenarios.run(main, autostart: false, files: [("night.json", source)], scene)
}

fn with_scenario(given: Scenario, scene: fn()) { with_file(json.encode(given), scene) }

fn expect_report(given: Scenario, wanted: Str, options: Str = "") {
  with_scenario(given, () => {
    expect run_command("night.json {options}") == CommandResult { stdout: "{wanted}\n" }
  })
}

const two_boats_report = """
  Wind against tide
  22:00:00 to 02:00:00, in frames 0 to 7200, 2s apart

  Boats:
    boat       chain  farthest out  most pull    hold  least under keel
    Meringue  30.0 m        28.9 m      64 kg  700 kg            4.94 m
    Petrel    30.0 m        28.8 m      69 kg  600 kg            3.84 m

  Close approaches (hulls under 5 m apart):
    boat      neighbor     frames               time   closest
    Meringue  Petrel    6108-7200  01:23:36-02:00:00  touching

  Dragging and grounding: none

  Spots for Latecomer (1 clear of 3 tried):
    spot                    verdict
    80 m east, 55 m north   close to Meringue in frame 6844, at 01:48:08
    150 m east, 45 m north  clear, with 28.0 m to the nearest boat
    190 m east, 50 m north  swings off the chart in frame 0, at 22:00:00
  Suggested spot: 150 m east, 45 m north

  """

test "the report names both boats of a close approach, and its frames" with scenarios {
  with_file(two_boats_file, () => {
    expect run_command("night.json") == CommandResult { stdout: two_boats_report }
  })
}

test "the report tells of dragging, drifting and grounding" with scenarios {
  var given = two_boats()
  given.boats[0].boat.value.chain_m = 2.0
  given.boats[1].boat.value.draft_m = 9.0
  with_scenario(given, () => {
    printed = run_command("night.json").stdout.words().list().join(" ")
    expect printed.contains("Meringue drags ") and printed.contains("Meringue off the chart ")
    expect printed.contains("Meringue anchor off the bottom 0-7200 22:00:00-02:00:00")
    expect printed.contains("Petrel aground 0-7200 22:00:00-02:00:00")
  })
}

test "with no spots listed, a grid is tried and its roomiest five are printed" with scenarios {
  var given = two_boats_briefly()
  if edit given.newcomer is some(newcomer) { newcomer.spots = [] }
  with_scenario(given, () => {
    printed = run_command("night.json").stdout
    expect printed.contains("of 300 tried") and printed.count("clear, with") == 5
  })
}

test "no spot is suggested when none is clear" with scenarios {
  var given = two_boats()
  if edit given.newcomer is some(newcomer) { newcomer.boat.value.draft_m = 9.0 }
  with_scenario(given, () => {
    expect run_command("night.json").stdout
      .ends_with("aground in frame 0, at 22:00:00\nNo spot can be suggested.\n")
  })
}

// Water 8 m deep and 80 m square, with a rock at 40 m east, 20 m north.
fn rock(top: F64) -> Seabed { pinnacle(20.0, 4, 8.0, rock: (2, 1), top: top) }

// In a steady wind, the tide falls from 0.7 m to nothing in an hour.
fn falling_tide(wind_from: F64 = 0.0) -> List<Reading> {
  wind = (15.0, wind_from)
  [at("22:00", wind, tide: 0.7), at("23:00", wind)]
}

fn wren_on_a_rock() -> Scenario {
  anchorage(rock(1.0), falling_tide(), [anchored(sloop("Wren"), place(40.0, 51.0))])
}

const empty_anchorage = """
  Boats: none

  Close approaches (hulls under 5 m apart): none

  Dragging and grounding: none
  """

test "a spot isn't suggested where she'd sit on a rock" with scenarios {
  newcomer = trying(sloop("Latecomer"), [place(40.0, 51.0)])
  given = anchorage(rock(1.0), falling_tide(), [], newcomer)
  expect_report(given, """
    A Night at Anchor
    22:00:00 to 23:00:00, in frames 0 to 1800, 2s apart

    {empty_anchorage}

    Spots for Latecomer (0 clear of 1 tried):
      spot                   verdict
      40 m east, 51 m north  aground in frame 515, at 22:17:10
    No spot can be suggested.
    """)
}

test "a boat over a rock is logged aground once the tide leaves her short" with scenarios {
  expect_report(wren_on_a_rock(), """
    A Night at Anchor
    22:00:00 to 23:00:00, in frames 0 to 1800, 2s apart

    Boats:
      boat   chain  farthest out  most pull    hold  least under keel
      Wren  30.0 m        28.0 m      37 kg  400 kg           -0.50 m

    Close approaches (hulls under 5 m apart): none

    Dragging and grounding:
      boat  what       frames               time
      Wren  aground  515-1800  22:17:10-23:00:00
    """)
}

test "a rock refuses a spot whichever part of her centerline is over it" with scenarios {
  newcomer = trying(sloop("Latecomer"), [
    place(40.0, 50.0),
    place(40.0, 52.0),
    place(40.0, 56.0),
    place(43.0, 51.0),
  ])
  given = anchorage(rock(1.0), falling_tide(), [], newcomer)
  expect_report(given, """
    A Night at Anchor
    22:00:00 to 23:00:00, in frames 0 to 1800, 2s apart

    {empty_anchorage}

    Spots for Latecomer (1 clear of 4 tried):
      spot                   verdict
      40 m east, 50 m north  aground in frame 515, at 22:17:10
      40 m east, 52 m north  aground in frame 515, at 22:17:10
      40 m east, 56 m north  aground in frame 515, at 22:17:10
      43 m east, 51 m north  clear
    Suggested spot: 43 m east, 51 m north
    """)
}

test "a rock that's deep enough, or beside her centerline, doesn't ground her" with scenarios {
  (top, east, least) = each((1.6, 40.0, "0.10"), (1.0, 43.0, "0.55"))
  given = anchorage(rock(top), falling_tide(), [anchored(sloop("Wren"), place(east, 51.0))])
  expect_report(given, """
    A Night at Anchor
    22:00:00 to 23:00:00, in frames 0 to 1800, 2s apart

    Boats:
      boat   chain  farthest out  most pull    hold  least under keel
      Wren  30.0 m        28.1 m      37 kg  400 kg            {least} m

    Close approaches (hulls under 5 m apart): none

    Dragging and grounding: none
    """)
}

test "a bar between two islets grounds her, though no sounding is on it" with scenarios {
  // The second islet is a cell to the northwest of the first.
  var islets = rock(-5.3)
  islets.depths_m[2][1] = -5.3
  newcomer = trying(sloop("Latecomer"), [place(51.5, 51.5)])
  given = anchorage(islets, falling_tide(wind_from: 45.0), [], newcomer)
  expect_report(given, """
    A Night at Anchor
    22:00:00 to 23:00:00, in frames 0 to 1800, 2s apart

    {empty_anchorage}

    Spots for Latecomer (0 clear of 1 tried):
      spot                       verdict
      51.5 m east, 51.5 m north  aground in frame 1415, at 22:47:10
    No spot can be suggested.
    """)
}

test "a southwesterly that dies away and comes back doesn't blow her south" with scenarios {
  water: List<List<Sounding>> = List.filled(3, List.filled(5, 6.0))
  beach: List<List<Sounding>> = [List.filled(5, -1.0)]
  given = anchorage(
    Seabed { spacing_m: 40.0, depths_m: water + beach },
    [at("21:00", wind: (12.0, 225.0)), at("23:00"), at("01:00", wind: (12.0, 225.0))],
    newcomer: trying(sloop("Latecomer"), [place(80.0, 40.0)]),
  )
  expect_report(given, """
    A Night at Anchor
    21:00:00 to 01:00:00, in frames 0 to 7200, 2s apart

    {empty_anchorage}

    Spots for Latecomer (1 clear of 1 tried):
      spot                   verdict
      80 m east, 40 m north  clear
    Suggested spot: 80 m east, 40 m north
    """)
}

test "calms before and after a wind don't bring two boats together" with scenarios {
  weather: List<Reading> = [
    at("21:00", wind: (14.0, 270.0)),
    at("22:00"),
    at("22:30"),
    at("23:30", wind: (16.0, 150.0)),
    at("00:30"),
  ]
  given = anchorage(level(5.0, width: 200.0), weather, [
    anchored(Boat { ..sloop("Wren"), follows_wind: 0.9, chain_m: 20.0 }, place(80.0, 100.0)),
    anchored(Boat { ..sloop("Petrel"), chain_m: 40.0 }, place(100.0, 88.0)),
  ])
  expect_report(given, """
    A Night at Anchor
    21:00:00 to 00:30:00, in frames 0 to 6300, 2s apart

    Boats:
      boat     chain  farthest out  most pull    hold  least under keel
      Wren    20.0 m        19.2 m      59 kg  400 kg            3.50 m
      Petrel  40.0 m        39.1 m      42 kg  400 kg            3.50 m

    Close approaches (hulls under 5 m apart): none

    Dragging and grounding: none
    """)
}

test "a calm start doesn't put her on a shore that nothing pushes her toward" with scenarios {
  given = anchorage(
    Seabed { spacing_m: 100.0, depths_m: [[8.0, 8.0], [-2.0, -2.0]] },
    [at("22:00", tide: 1.0), at("23:00", tide: 0.6), at("04:00", wind: (15.0, 180.0), tide: -1.0)],
    [anchored(sloop("Petrel"), place(50.0, 50.0))],
  )
  expect_report(given, """
    A Night at Anchor
    22:00:00 to 04:00:00, in frames 0 to 10800, 2s apart

    Boats:
      boat     chain  farthest out  most pull    hold  least under keel
      Petrel  30.0 m        29.8 m      37 kg  400 kg            3.48 m

    Close approaches (hulls under 5 m apart): none

    Dragging and grounding: none
    """)
}

test "two boats start alike where wind and current just cancel" with scenarios {
  weather = steady(1h, wind: (12.0, 90.0), current: (1.0, 90.0))
  given = anchorage(level(5.0, width: 200.0), weather, [
    anchored(sloop("Petrel"), place(100.0, 130.0)),
    anchored(Boat { ..sloop("Wren"), length_m: 11.0 }, place(100.0, 60.0)),
  ])
  expect_report(given, """
    A Night at Anchor
    22:00:00 to 23:00:00, in frames 0 to 1800, 2s apart

    Boats:
      boat     chain  farthest out  most pull    hold  least under keel
      Petrel  30.0 m        25.0 m       0 kg  400 kg            3.50 m
      Wren    30.0 m        25.0 m       0 kg  400 kg            3.50 m

    Close approaches (hulls under 5 m apart): none

    Dragging and grounding: none
    """)
}

test "after a calm start, each what-if goes by its own first push" with scenarios {
  given = anchorage(
    Seabed { spacing_m: 100.0, depths_m: [[-3.0, 6.0, 6.0], [-3.0, 6.0, 6.0], [-3.0, -3.0, -3.0]] },
    [at("22:00"), at("22:20"), at("22:40", wind: (15.0, 270.0))],
    [anchored(sloop("Petrel"), place(150.0, 160.0))],
    trying(Boat { ..sloop("Latecomer"), beam_m: 3.5 }, [place(143.0, 75.0), place(70.0, 140.0)]),
    [WhatIf { name: "easterly", wind_veer: 180.0 }],
  )
  expect_report(given, """
    A Night at Anchor
    22:00:00 to 22:40:00, in frames 0 to 1200, 2s apart

    Boats:
      boat     chain  farthest out  most pull    hold  least under keel
      Petrel  30.0 m        28.8 m      37 kg  400 kg            4.50 m

    Close approaches (hulls under 5 m apart): none

    Dragging and grounding: none

    Trouble in any night: none

    Spots for Latecomer (1 clear of 2 tried, in 2 nights):
      spot                    verdict
      143 m east, 75 m north  clear, with 81.7 m to the nearest boat
      70 m east, 140 m north  aground in frame 0, at 22:00:00 (easterly)
    Suggested spot: 143 m east, 75 m north
    On the forecast alone: 143 m east, 75 m north
    """)
}

test "a tide that turns right round gives the same spot, however north is written" with scenarios {
  dinghy = Boat {
    ..sloop("Wren"),
    length_m: 4.0,
    beam_m: 2.0,
    draft_m: 0.5,
    weight_kg: 300.0,
    chain_m: 8.0,
  }

  given = anchorage(
    Seabed { spacing_m: 100.0, depths_m: List.filled(3, List.filled(3, 5.0)) },
    [at("22:00", current: (1.0, each(0.0, 360.0))), at("23:00", current: (1.0, 180.0))],
    [anchored(dinghy, place(100.0, 100.0))],
    trying(sloop("Latecomer"), [place(88.0, 100.0), place(112.0, 100.0)]),
  )
  expect_report(given, """
    A Night at Anchor
    22:00:00 to 23:00:00, in frames 0 to 1800, 2s apart

    Boats:
      boat  chain  farthest out  most pull    hold  least under keel
      Wren  8.0 m         5.5 m       4 kg  400 kg            4.50 m

    Close approaches (hulls under 5 m apart): none

    Dragging and grounding: none

    Spots for Latecomer (2 clear of 2 tried):
      spot                     verdict
      88 m east, 100 m north   clear, with 8.7 m to the nearest boat
      112 m east, 100 m north  clear, with 9.5 m to the nearest boat
    Suggested spot: 112 m east, 100 m north
    """)
}

test "a dragging anchor stops on the far wall of a gully" with scenarios {
  row: List<Sounding> = List.filled_by(14, column => if column == 2 { 35.0 } else { 4.0 })
  gully = Seabed { spacing_m: 5.0, depths_m: [row, row] }
  given = anchorage(gully, steady(20s, wind: (25.0, 270.0)), [
    anchored(Boat { ..sloop("Petrel"), hold_kg: 90.0 }, place(2.0, 2.0)),
  ])
  expect_report(given, """
    A Night at Anchor
    22:00:00 to 22:00:20, in frames 0 to 10, 2s apart

    Boats:
      boat     chain  farthest out  most pull   hold  least under keel
      Petrel  30.0 m        29.6 m      90 kg  90 kg            2.50 m

    Close approaches (hulls under 5 m apart): none

    Dragging and grounding:
      boat    what          frames               time
      Petrel  drags 10.5 m    0-10  22:00:00-22:00:20
    """)
}

// A pinnacle at 16 m east, 20 m north, with 0.5 m over it.
fn needle() -> Seabed { pinnacle(2.0, 40, 6.0, rock: (8, 10), top: 0.5) }

test "a spot isn't suggested where she'd swing through a pinnacle" with scenarios {
  boat = Boat { ..sloop("Latecomer"), chain_m: 24.0 }
  given =
    anchorage(needle(), wind_shift(), [], trying(boat, [place(40.0, 40.0), place(60.0, 44.0)]))
  expect_report(given, """
    A Night at Anchor
    22:00:00 to 22:20:00, in frames 0 to 600, 2s apart

    {empty_anchorage}

    Spots for Latecomer (1 clear of 2 tried):
      spot                   verdict
      40 m east, 40 m north  aground in frame 91, at 22:03:02
      60 m east, 44 m north  clear
    Suggested spot: 60 m east, 44 m north
    """)
}

test "a boat that swings onto a pinnacle between two frames sticks on it" with scenarios {
  boat = Boat { ..sloop("Wren"), chain_m: 24.0 }
  given = anchorage(needle(), wind_shift(), [anchored(boat, place(40.0, 40.0))])
  expect_report(given, """
    A Night at Anchor
    22:00:00 to 22:20:00, in frames 0 to 600, 2s apart

    Boats:
      boat   chain  farthest out  most pull    hold  least under keel
      Wren  24.0 m        23.2 m     202 kg  400 kg           -0.10 m

    Close approaches (hulls under 5 m apart): none

    Dragging and grounding:
      boat  what     frames               time
      Wren  aground  91-600  22:03:02-22:20:00
    """)
}

test "a grounding of 3 mm prints as -0.01 m" with scenarios {
  given = anchorage(level(1.5, width: 200.0), steady(1h, wind: (15.0, 0.0)), [
    anchored(Boat { ..sloop("Wren"), draft_m: 1.503 }, place(50.0, 100.0)),
    anchored(Boat { ..sloop("Petrel"), draft_m: 1.5 }, place(100.0, 100.0)),
    anchored(Boat { ..sloop("Tern"), draft_m: 1.497 }, place(150.0, 100.0)),
  ])
  expect_report(given, """
    A Night at Anchor
    22:00:00 to 23:00:00, in frames 0 to 1800, 2s apart

    Boats:
      boat     chain  farthest out  most pull    hold  least under keel
      Wren    30.0 m        29.9 m     137 kg  400 kg           -0.01 m
      Petrel  30.0 m        29.8 m      37 kg  400 kg            0.00 m
      Tern    30.0 m        29.8 m      37 kg  400 kg            0.00 m

    Close approaches (hulls under 5 m apart): none

    Dragging and grounding:
      boat  what     frames               time
      Wren  aground  0-1800  22:00:00-23:00:00
    """)
}

// A report's lines, without the blank ones or the padding of their columns.
fn unpadded(printed: Str) -> List<Text> {
  printed.lines().map(line => line.words().list().join(" ")).filter(line => line != "")
}

fn expect_model_report(given: Scenario, shown: Int = 0) {
  options: Text = if shown == 0 { "" } else { "--night {given.what_ifs[shown - 1].name}" }
  with_scenario(given, () => {
    expect unpadded(run_command("night.json {options}").stdout) == model_report.lines(given, shown)
  })
}

// Each kind of drawn scenario adds something to the one before.
type Kind = plain | with_what_ifs | with_scopes

fn Kind.scenario(self, seed: u64) -> Scenario {
  match self {
    :plain => any_scenario(seed)
    :with_what_ifs => doubtful_scenario(seed)
    :with_scopes => scoped_scenario(seed)
  }
}

test "every line of the report is what a plain reading of the night gives" (seed: u64, shown: u8)
    with scenarios {
  given = each(Kind.all).scenario(seed)
  expect_model_report(given, Int(shown) % (1 + given.what_ifs.size))
}

// A quick run draws only a few seeds, so these are always tried.
const steady_seeds = 30

test "the report is right for scenarios that have every kind of line" with scenarios {
  seed = each(0..steady_seeds)
  given = each(Kind.all).scenario(u64(seed))
  expect_model_report(given, seed % (1 + given.what_ifs.size))
}

// Words that some line has. Any after a * are the end of that line.
fn Kind.wanted_words(self) -> List<Str> {
  match self {
    :plain => [
      "touching",
      "Auk drags",
      "Auk aground",
      "Auk anchor off the bottom",
      "Auk off the chart",
      "north aground",
      "north close to Brant",
      "north drags",
      "north swings off",
      "(2 clear",
      "No spot",
    ]
    :with_what_ifs => [
      "Auk close to Brant forecast, odd",
      "drags odd",
      "aground odd",
      "off the chart odd",
      "odd, Odder, oddest",
      "(forecast)",
      "(odd)",
      "(Odder)",
      "Suggested spot",
      "alone: none",
    ]
    :with_scopes => [
      "Suggested spot*m north",
      "Suggested spot*m of chain",
      "On the forecast alone*m north",
      "On the forecast alone*m of chain",
      "On the forecast alone*: none",
    ]
  }
}

test "those scenarios do have every kind of line" {
  kind = each(Kind.all)
  reports =
    List.filled_by(steady_seeds, seed => unpadded(report.write(Outcome(kind.scenario(u64(seed))))))
  for wanted in kind.wanted_words() {
    (words, end) = wanted.cut('*')
    expect reports.any(
      lines => lines.any(line => line.contains(words) and line.ends_with(end else ""))
    )
  }

  // One has floated off, and grounded again.
  if kind is :plain {
    expect reports.any(
      lines => ["Auk", "Brant", "Coot"].any(
        name => lines.count(line => line.starts_with("{name} aground")) > 1
      )
    )
  }
}

test "the five spots that are printed of a grid are its roomiest" with scenarios {
  given = any_scenario(1)
  newcomer = trying(yacht())
  brief = Scenario { ..given, weather: [given.weather[0], at("23:58:20")], newcomer }
  expect model_report.lines(brief).count(line => line.contains("clear, with")) == 5
  expect_model_report(brief)
}

// She lies mostly to the current.
fn petrel() -> Boat {
  Boat { ..sloop("Petrel"), length_m: 11.0, draft_m: 1.9, weight_kg: 11_000.0, follows_wind: 0.1 }
}

// She lies mostly to the wind.
fn meringue() -> Boat {
  Boat { ..sloop("Meringue"), length_m: 12.0, beam_m: 6.0, draft_m: 1.1, follows_wind: 0.9 }
}

fn backed_or_veered() -> Scenario {
  current = (0.6, 180.0)
  anchorage(
    level(6.0, width: 200.0),
    [
      at("22:00", wind: (14.0, 270.0), current, tide: 1.0),
      at("22:10", wind: (14.0, 270.0), current, tide: 1.0),
      at("22:30", wind: (16.0, 320.0), current, tide: 1.0),
    ],
    [anchored(petrel(), place(70.0, 140.0)), anchored(meringue(), place(50.0, 124.0))],
    trying(sloop("Latecomer"), [
      place(100.0, 110.0),
      place(95.0, 150.0),
      place(130.0, 37.0),
      place(60.0, 125.0),
    ]),
    [WhatIf { name: "backed", wind_veer: -40.0 }, WhatIf { name: "Veered", wind_veer: 30.0 }],
    title: "A wind shift",
  )
}

// This much is the same whichever night is shown.
const backed_or_veered_ending = """
  Trouble in any night:
    boat    what               nights
    Petrel  close to Meringue  forecast, backed

  Spots for Latecomer (2 clear of 4 tried, in 3 nights):
    spot                     verdict
    100 m east, 110 m north  clear, with 19.0 m to the nearest boat
    95 m east, 150 m north   clear, with 24.1 m to the nearest boat
    130 m east, 37 m north   swings off the chart in frame 786, at 22:26:12 (Veered)
    60 m east, 125 m north   close to Petrel in frame 0, at 22:00:00 (forecast)
  Suggested spot: 95 m east, 150 m north
  On the forecast alone: 130 m east, 37 m north
  """

test "the suggested spot is the roomiest that's clear in every night" with scenarios {
  expect_report(backed_or_veered(), """
    A wind shift
    22:00:00 to 22:30:00, in frames 0 to 900, 2s apart

    Boats:
      boat       chain  farthest out  most pull    hold  least under keel
      Petrel    30.0 m        28.6 m      46 kg  400 kg            5.10 m
      Meringue  30.0 m        29.0 m      90 kg  400 kg            5.90 m

    Close approaches (hulls under 5 m apart):
      boat    neighbor  frames               time  closest
      Petrel  Meringue   0-499  22:00:00-22:16:38    1.1 m

    Dragging and grounding: none

    {backed_or_veered_ending}
    """)
}

test "--night ignores case, and changes only the title and the first three tables" with scenarios {
  expect_report(
    backed_or_veered(),
    """
      A wind shift (Veered)
      22:00:00 to 22:30:00, in frames 0 to 900, 2s apart

      Boats:
        boat       chain  farthest out  most pull    hold  least under keel
        Petrel    30.0 m        28.7 m      49 kg  400 kg            5.10 m
        Meringue  30.0 m        29.0 m      91 kg  400 kg            5.90 m

      Close approaches (hulls under 5 m apart): none

      Dragging and grounding: none

      {backed_or_veered_ending}
      """,
    options: "--night VEERED -o veered.svg",
  )
}

test "the forecast may be asked for by name, even with no what-ifs" with scenarios {
  with_file(two_boats_file, () => {
    expect run_command("night.json --night Forecast") == CommandResult { stdout: two_boats_report }
  })
}

test "an unknown night is a wrong option, and nothing is saved" with scenarios {
  with_scenario(gale([WhatIf { name: "veered", wind_veer: 10.0 }]), () => {
    message = "anchorage: no night is named backed (the scenario has forecast, veered)\n"
    expect run_command("night.json --night backed -o night.svg")
      == CommandResult { exit_code: 2, stderr: message }
    expect read_file("night.svg") is none
  })
}

test "a boat's troubles are listed with their nights, and the forecast's spot may be the only one"
    with scenarios {
  given = anchorage(
    Seabed { spacing_m: 100.0, depths_m: [[7.0, 7.0, 7.0], [4.0, 4.0, 4.0], [0.0, 0.0, 0.0]] },
    [
      at("01:00", wind: (15.0, 0.0), tide: 1.0),
      at("01:20", wind: (24.0, 0.0), tide: 0.2),
      at("01:30", wind: (12.0, 0.0), tide: 0.2),
    ],
    [
      anchored(Boat { ..sloop("Kittiwake"), hold_kg: 150.0 }, place(30.0, 180.0)),
      anchored(sloop("Wren"), place(33.0, 84.0)),
    ],
    trying(Boat { ..sloop("Latecomer"), hold_kg: 160.0 }, [
      place(120.0, 85.0),
      place(150.0, 150.0),
      place(180.0, 70.0),
    ]),
    [
      WhatIf { name: "windier", wind_factor: 1.3 },
      WhatIf { name: "lower tide", tide_change_m: -0.7 },
      WhatIf { name: "both", wind_factor: 1.4, tide_change_m: -0.7 },
    ],
    title: "A blow at low water",
  )
  expect_report(
    given,
    """
      A blow at low water (windier)
      01:00:00 to 01:30:00, in frames 0 to 900, 2s apart

      Boats:
        boat        chain  farthest out  most pull    hold  least under keel
        Kittiwake  30.0 m        29.3 m     150 kg  150 kg            3.26 m
        Wren       30.0 m        29.7 m     161 kg  400 kg            0.47 m

      Close approaches (hulls under 5 m apart): none

      Dragging and grounding:
        boat       what           frames               time
        Kittiwake  drags 21.9 m  546-628  01:18:12-01:20:56

      Trouble in any night:
        boat       what           nights
        Kittiwake  close to Wren  both
        Kittiwake  drags          windier, both
        Kittiwake  aground        both
        Wren       aground        lower tide, both

      Spots for Latecomer (0 clear of 3 tried, in 4 nights):
        spot                     verdict
        120 m east, 85 m north   drags in frame 596, at 01:19:52 (windier)
        150 m east, 150 m north  drags in frame 596, at 01:19:52 (windier)
        180 m east, 70 m north   aground in frame 535, at 01:17:50 (forecast)
      No spot can be suggested.
      On the forecast alone: 150 m east, 150 m north
      """,
    options: "--night windier",
  )
}

test "a wind that's late meets a tide that isn't" with scenarios {
  given = anchorage(
    level(6.0, width: 200.0),
    [
      at("22:00", current: (1.0, 90.0), tide: 1.0),
      at("22:10", wind: (14.0, 270.0), current: (1.0, 90.0), tide: 1.0),
      at("22:20", wind: (14.0, 270.0), current: (1.0, 270.0), tide: 1.0),
      at("22:30", wind: (14.0, 90.0), current: (1.0, 270.0), tide: 1.0),
    ],
    [anchored(meringue(), place(65.0, 100.0)), anchored(petrel(), place(135.0, 103.0))],
    what_ifs: [
      WhatIf { name: "late", wind_late_minutes: 12 },
      WhatIf { name: "early", wind_late_minutes: -12 },
      WhatIf { name: "late at neaps", wind_late_minutes: 12, current_factor: 0.4 },
    ],
    title: "Wind against tide",
  )
  expect_report(
    given,
    """
      Wind against tide (late)
      22:00:00 to 22:30:00, in frames 0 to 900, 2s apart

      Boats:
        boat       chain  farthest out  most pull    hold  least under keel
        Meringue  30.0 m        28.7 m      50 kg  400 kg            5.90 m
        Petrel    30.0 m        28.7 m      52 kg  400 kg            5.10 m

      Close approaches (hulls under 5 m apart):
        boat      neighbor   frames               time   closest
        Meringue  Petrel    641-900  22:21:22-22:30:00  touching

      Dragging and grounding: none

      Trouble in any night:
        boat      what             nights
        Meringue  close to Petrel  late
      """,
    options: "--night late",
  )
}

test "a grid's five roomiest go by their least room in any night" with scenarios {
  given = anchorage(
    Seabed { spacing_m: 40.0, depths_m: [[5.0, 5.0, 5.0], [5.0, 5.0, 5.0], [5.0, 5.0, 0.0]] },
    [at("22:00", wind: (12.0, 10.0)), at("22:04", wind: (15.0, 20.0))],
    [anchored(Boat { ..sloop("Wren"), length_m: 7.5, chain_m: 18.0 }, place(22.0, 70.0))],
    trying(Boat { ..sloop("Latecomer"), chain_m: 20.0 }),
    [
      WhatIf { name: "backed", wind_veer: -30.0 },
      WhatIf { name: "veered and low", wind_veer: 25.0, tide_change_m: -1.0 },
    ],
    title: "A small pool",
  )
  expect_report(given, """
    A small pool
    22:00:00 to 22:04:00, in frames 0 to 120, 2s apart

    Boats:
      boat   chain  farthest out  most pull    hold  least under keel
      Wren  18.0 m        16.8 m      21 kg  400 kg            3.50 m

    Close approaches (hulls under 5 m apart): none

    Dragging and grounding: none

    Trouble in any night: none

    Spots for Latecomer (147 clear of 400 tried, in 3 nights):
      spot                   verdict
      70 m east, 42 m north  clear, with 50.8 m to the nearest boat
      66 m east, 38 m north  clear, with 49.6 m to the nearest boat
      62 m east, 34 m north  clear, with 48.9 m to the nearest boat
      58 m east, 30 m north  clear, with 48.9 m to the nearest boat
      70 m east, 46 m north  clear, with 48.6 m to the nearest boat
    Suggested spot: 70 m east, 42 m north
    On the forecast alone: 78 m east, 38 m north
    """)
}

test "an empty list of what-ifs changes nothing" with scenarios {
  with_file(two_boats_file, () => {
    plain = drawn("--to 0")
    write_file("night.json", with_what_ifs_written(two_boats(), ""))
    expect run_command("night.json") == CommandResult { stdout: two_boats_report }
    expect drawn("--to 0") == plain
  })
}

fn northerly(clock: Str, tide: F64) -> Reading { at(clock, wind: (15.0, 0.0), tide: tide) }

const slope = Seabed { spacing_m: 200.0, depths_m: [[2.0, 10.0], [2.0, 10.0]] }

test "each boat lets out her scope at high water, or else all that she carries" with scenarios {
  weather: List<Reading> = [
    northerly("22:00", 0.5),
    northerly("22:30", 1.3),
    northerly("23:00", 0.2),
  ]
  given = anchorage(slope, weather, [
    anchored(Boat { ..sloop("Wren"), chain_m: 60.0, scope: 4.0 }, place(30.0, 150.0)),
    anchored(Boat { ..sloop("Petrel"), chain_m: 60.0, scope: 4.0 }, place(100.0, 150.0)),
    anchored(Boat { ..sloop("Halcyon"), chain_m: 32.5, scope: 4.0 }, place(170.0, 150.0)),
    anchored(Boat { ..sloop("Old Salt"), chain_m: 45.0 }, place(135.0, 150.0)),
  ])
  expect_report(given, """
    A Night at Anchor
    22:00:00 to 23:00:00, in frames 0 to 1800, 2s apart

    Boats:
      boat       chain  farthest out  most pull    hold  least under keel
      Wren      18.0 m        17.5 m      37 kg  400 kg            1.90 m
      Petrel    30.0 m        28.7 m      37 kg  400 kg            4.70 m
      Halcyon   32.5 m        30.3 m      37 kg  400 kg            7.50 m
      Old Salt  45.0 m        43.3 m      37 kg  400 kg            6.10 m

    Close approaches (hulls under 5 m apart): none

    Dragging and grounding: none
    """)
}

test "a length is rounded up to a meter, unless it's whole on paper" with scenarios {
  given = anchorage(level(11.3, width: 200.0), steady(20m, wind: (15.0, 0.0), tide: 1.2), [
    anchored(Boat { ..sloop("Wren"), chain_m: 80.0, scope: 4.4 }, place(40.0, 150.0)),
    anchored(Boat { ..sloop("Petrel"), chain_m: 80.0, scope: 4.41 }, place(100.0, 150.0)),
    anchored(Boat { ..sloop("Halcyon"), chain_m: 80.0, scope: 4.0 }, place(160.0, 150.0)),
  ])
  expect_report(given, """
    A Night at Anchor
    22:00:00 to 22:20:00, in frames 0 to 600, 2s apart

    Boats:
      boat      chain  farthest out  most pull    hold  least under keel
      Wren     55.0 m        51.4 m      37 kg  400 kg           11.00 m
      Petrel   56.0 m        52.4 m      37 kg  400 kg           11.00 m
      Halcyon  50.0 m        46.4 m      37 kg  400 kg           11.00 m

    Close approaches (hulls under 5 m apart): none

    Dragging and grounding: none
    """)
}

test "she keeps what she let out, though she drags into deeper water" with scenarios {
  weather: List<Reading> = [
    at("22:00", wind: (15.0, 270.0)),
    at("22:10", wind: (27.0, 270.0)),
    at("22:20", wind: (15.0, 270.0)),
  ]
  boat = Boat { ..sloop("Kittiwake"), chain_m: 60.0, scope: 4.0, hold_kg: 108.0 }
  given = anchorage(slope, weather, [anchored(boat, place(50.0, 100.0))])
  expect_report(given, """
    A Night at Anchor
    22:00:00 to 22:20:00, in frames 0 to 600, 2s apart

    Boats:
      boat        chain  farthest out  most pull    hold  least under keel
      Kittiwake  16.0 m        15.5 m     108 kg  108 kg            3.11 m

    Close approaches (hulls under 5 m apart): none

    Dragging and grounding:
      boat       what           frames               time
      Kittiwake  drags 24.9 m  265-344  22:08:50-22:11:28
    """)
}

test "she lets out a meter where it's dry" with scenarios {
  given = anchorage(
    level(-2.0, width: 200.0),
    [northerly("22:00", 1.0), northerly("22:10", 1.5)],
    [anchored(Boat { ..sloop("Wren"), scope: 5.0 }, place(100.0, 100.0))],
  )
  expect_report(given, """
    A Night at Anchor
    22:00:00 to 22:10:00, in frames 0 to 300, 2s apart

    Boats:
      boat  chain  farthest out  most pull    hold  least under keel
      Wren  1.0 m         0.0 m       0 kg  400 kg           -2.50 m

    Close approaches (hulls under 5 m apart): none

    Dragging and grounding:
      boat  what     frames               time
      Wren  aground   0-300  22:00:00-22:10:00
    """)
}

fn each_spot_its_own_chain() -> Scenario {
  anchorage(
    slope,
    steady(20m, wind: (15.0, 0.0), tide: 1.0),
    [anchored(sloop("Petrel"), place(120.0, 150.0))],
    trying(Boat { ..sloop("Latecomer"), chain_m: 60.0, scope: 5.0 }, [
      place(180.0, 50.0),
      place(25.0, 40.0),
      place(75.0, 100.0),
    ]),
  )
}

test "the newcomer lets out the length for each spot, and the suggestion gives it" with scenarios {
  expect_report(each_spot_its_own_chain(), """
    A Night at Anchor
    22:00:00 to 22:20:00, in frames 0 to 600, 2s apart

    Boats:
      boat     chain  farthest out  most pull    hold  least under keel
      Petrel  30.0 m        28.2 m      37 kg  400 kg            6.30 m

    Close approaches (hulls under 5 m apart): none

    Dragging and grounding: none

    Spots for Latecomer (2 clear of 3 tried):
      spot                    verdict
      180 m east, 50 m north  swings off the chart in frame 0, at 22:00:00
      25 m east, 40 m north   clear, with 130.7 m to the nearest boat
      75 m east, 100 m north  clear, with 59.6 m to the nearest boat
    Suggested spot: 25 m east, 40 m north, on 20.0 m of chain
    """)
}

test "the forecast's spot has its own length" with scenarios {
  given = Scenario {
    ..backed_or_veered(),
    seabed: Seabed { spacing_m: 200.0, depths_m: [[4.0, 4.0], [6.5, 6.5]] },
    newcomer: trying(Boat { ..sloop("Latecomer"), chain_m: 50.0, scope: 4.2 }, [
      place(95.0, 150.0),
      place(130.0, 37.0),
      place(60.0, 125.0),
    ]),
    what_ifs: [
      WhatIf { name: "backed", wind_veer: -40.0 },
      WhatIf { name: "veered", wind_veer: 30.0 },
    ],
  }

  expect_report(given, """
    A wind shift
    22:00:00 to 22:30:00, in frames 0 to 900, 2s apart

    Boats:
      boat       chain  farthest out  most pull    hold  least under keel
      Petrel    30.0 m        29.0 m      46 kg  400 kg            4.07 m
      Meringue  30.0 m        29.2 m      90 kg  400 kg            4.88 m

    Close approaches (hulls under 5 m apart):
      boat    neighbor  frames               time  closest
      Petrel  Meringue   0-503  22:00:00-22:16:46    1.1 m

    Dragging and grounding: none

    Trouble in any night:
      boat    what               nights
      Petrel  close to Meringue  forecast, backed

    Spots for Latecomer (1 clear of 3 tried, in 3 nights):
      spot                    verdict
      95 m east, 150 m north  clear, with 24.5 m to the nearest boat
      130 m east, 37 m north  swings off the chart in frame 787, at 22:26:14 (veered)
      60 m east, 125 m north  close to Petrel in frame 0, at 22:00:00 (forecast)
    Suggested spot: 95 m east, 150 m north, on 24.0 m of chain
    On the forecast alone: 130 m east, 37 m north, on 30.0 m of chain
    """)
}

test "a what-if's tide changes nobody's length" with scenarios {
  var given = each_spot_its_own_chain()
  given.boats[0].boat.value.scope = 3.0
  given.what_ifs = [
    WhatIf { name: "surge", tide_change_m: 2.0 },
    WhatIf { name: "low", tide_change_m: -1.0 },
  ]
  with_scenario(given, () => {
    printed = run_command("night.json --night {each("forecast", "surge", "low")}").stdout
    expect printed.contains("Petrel  24.0 m")
    expect printed.count("25 m east, 40 m north, on 20.0 m of chain\n") == 2
  })
}

// The other tests' files are written by `json.encode`, which leaves nothing out.
test "a field that's left out has its default" {
  needed = """
    "seabed": {json.encode(level(6.0))}, "weather": {json.encode(steady(1m))}, "boats": []
    """
  least = scenario.parse("\{{needed}}")
  expect least.title == "A Night at Anchor" and least.close_m == 5.0
  expect least.newcomer is none and least.what_ifs.is_empty()

  more = scenario.parse("""
    \{{needed}, "newcomer": {json.encode(sloop("Latecomer"))}, "what_ifs": [\{"name": "same"}]}
    """)
  expect more.newcomer == trying(sloop("Latecomer"), spots: [])
  expect more.what_ifs == [WhatIf { name: "same" }]
}

test "a mistake in the scenario is named" with scenarios {
  (right, wrong, message) = each(
    (`"chain_m": 30`, `"chain_m": -3`, `"boats[0].chain_m": must be 1 to 2000`),
    (`"chain_m": 30`, `"chain_m": "NaN"`, `"boats[0].chain_m": must be 1 to 2000`),
    (`"chain_m": 30`, `"chain_m": 30, "scope": 0.9`, `"boats[0].scope": must be 1 to 20`),
    (`"chain_m": 30`, `"chain_m": 30, "scope": 20.01`, `"boats[0].scope": must be 1 to 20`),
    (`"chain_m": 30`, `"chain_m": 30, "scope": "NaN"`, `"boats[0].scope": must be 1 to 20`),
    (`"Latecomer"`, `"Latecomer", "scope": 0`, `"newcomer.scope": must be 1 to 20`),
    (`"draft_m": 1.1,`, "", `"boats[0].draft_m": is needed`),
    (`"wind_knots": 12, "wind_from": 270`, `"wind_knots": 0`, `"weather[0].wind_from": is needed`),
    (
      `"wind_knots": 12, "wind_from": 270`,
      `"wind_knots": 0, "wind_from": 361`,
      `"weather[0].wind_from": must be 0 to 360`,
    ),
    (`"beam_m": 6.5`, `"beam_m": 16.5`, `"boats[0]": beam_m can't be more than length_m`),
    ("02:00", "25:00", `"weather[1].time": must be a time of day, such as 09:30`),
    ("Petrel", " ", `"boats[1].name": must be one line that isn't blank`),
    ("Petrel", `Pet\nrel`, `"boats[1].name": must be one line that isn't blank`),
    ("Latecomer", "Petrel", "two boats are named Petrel"),
    (
      `"east": 190`,
      `"east": -1`,
      "the spot at -1 m east, 50 m north is off the chart, which covers 0 to 200 m east and 0 to 100 m north",
    ),
    ("Petrel", "meringue", "two boats are named meringue"),
    (
      `"east": 110`,
      `"east": 210`,
      "the anchor of Petrel is off the chart, which covers 0 to 200 m east and 0 to 100 m north",
    ),
  )
  expect_refusal(two_boats_file.replace(right, wrong), message)
}

// The wind rises from 15 to 70 knots, in a current of 8 and then on a tide of -16 m.
fn gale(what_ifs: List<WhatIf> = []) -> Scenario {
  anchorage(
    level(25.0),
    [
      at("22:00", wind: (15.0, 0.0), current: (8.0, 0.0)),
      at("22:10", wind: (70.0, 0.0), tide: -16.0),
    ],
    [anchored(sloop("Wren"), place(100.0, 100.0))],
    what_ifs: what_ifs,
  )
}

// The scenario's file, with its what-ifs written by hand, so that they can be wrong.
fn with_what_ifs_written(given: Scenario, what_ifs: Str) -> Text {
  source = json.encode(given)
  start = source.strip_suffix(`"what_ifs":[]}`) else panic("it already has what-ifs")
  "{start}\"what_ifs\": [{what_ifs}]}"
}

fn expect_refusal(source: Str, message: Str) {
  with_file(source, () => {
    expect run_command("night.json")
      == CommandResult { exit_code: 1, stderr: "anchorage: {message}\n" }
  })
}

test "a what-if's name follows the rules for a boat's" with scenarios {
  (what_ifs, message) = each(
    (`{"name": "Forecast", "wind_veer": 10}`, "two nights are named Forecast"),
    (`{"name": "late"}, {"name": "LATE"}`, "two nights are named LATE"),
    (`{"name": " "}`, `"what_ifs[0].name": must be one line that isn't blank`),
    (`{"name": "a\nb"}`, `"what_ifs[0].name": must be one line that isn't blank`),
    (`{"wind_veer": 10}`, `"what_ifs[0].name": is needed`),
  )
  expect_refusal(with_what_ifs_written(gale(), what_ifs), message)
}

test "a what-if with a bad field is refused by name" with scenarios {
  (field, value, reason) = each(
    ("wind_veer", "180.1", "must be -180 to 180"),
    ("wind_veer", "-180.1", "must be -180 to 180"),
    ("wind_factor", "3.01", "must be 0 to 3"),
    ("current_factor", "-0.01", "must be 0 to 3"),
    ("wind_late_minutes", "361", "must be -360 to 360"),
    ("wind_late_minutes", "-361", "must be -360 to 360"),
    ("wind_late_minutes", "1.5", "must be a whole number"),
    ("tide_change_m", "5.01", "must be -5 to 5"),
    ("tide_change_m", "-5.01", "must be -5 to 5"),
  )
  what_ifs = `{"name": "good"}, {"` + "{field}\": {value}" + `, "name": "odd"}`
  expect_refusal(
    with_what_ifs_written(gale(), what_ifs),
    "\"what_ifs[1].{field}\": {reason} (in the what-if odd)",
  )
}

test "a what-if that would take a reading out of its range is refused by name" with scenarios {
  (hurricane, reading) = each(
    (WhatIf { name: "hurricane", wind_factor: 3.0 }, "weather[1].wind_knots"),
    (
      WhatIf { name: "hurricane", wind_factor: 3.0, wind_late_minutes: 60 },
      "weather[1].wind_knots",
    ),
    (WhatIf { name: "hurricane", current_factor: 2.51 }, "weather[0].current_knots"),
    (WhatIf { name: "hurricane", tide_change_m: -4.01 }, "weather[1].tide_m"),
  )
  expect_refusal(
    json.encode(gale([WhatIf { name: "veered", wind_veer: 10.0 }, hurricane])),
    "the what-if hurricane would take {reading} out of its range",
  )
}

test "there may be 12 what-ifs, and one may have a boat's name" with scenarios {
  dozen = `{"name": "Wren"}` + List.filled_by(11, i => ", \{\"name\": \"{i}\"}").join("")
  expect scenario.parse(with_what_ifs_written(gale(), dozen)).what_ifs.size == 12
  expect_refusal(
    with_what_ifs_written(gale(), dozen + `, {"name": "one more"}`),
    `"what_ifs": can't be more than 12`,
  )
}

fn drawn(options: Str) -> Text {
  expect run_command("night.json -o night.svg {options}").exit_code == 0
  read_file("night.svg") else panic("no picture was saved")
}

type Degrees = Int where 0 <= it <= 360

test "a calm's wind_from changes nothing in the report or the picture" (
  seed: u64,
  bearings: [Degrees; 3],
) {
  var given = doubtful_scenario(seed)
  if each(false, true) { given.what_ifs = [] }
  calms = each("0", "1", "2", "01", "12")
  var outputs = List<Text>()
  for is_turned in [false, true] {
    for i, edit reading in given.weather {
      if not calms.contains("{i}") { continue }
      reading.wind_knots = 0.0
      if is_turned { reading.wind_from = F64(bearings[i]) }
    }

    outcome = Outcome(given, shown: given.what_ifs.size)
    reel = Reel { frames: Spell { first: 0, last: 150 }, length: 20s }
    outputs.push(report.write(outcome) + picture.draw(outcome, reel))
  }

  expect outputs[0] == outputs[1]
}

test "writing north as 0 or as 360 gives the same night, report and picture" (seed: u64) {
  var rng = random.new(seed), given = doubtful_scenario(seed)
  for edit reading in given.weather {
    reading.wind_from = [0.0, 0.0, 180.0, reading.wind_from][rng.below(4)]
    reading.current_to = [0.0, 0.0, 180.0, reading.current_to][rng.below(4)]
    if rng.below(3) == 0 { reading.wind_knots = 0.0 }
  }

  var respelled = copy given
  for edit reading in respelled.weather {
    if reading.wind_from == 0.0 and rng.below(4) > 0 { reading.wind_from = 360.0 }
    if reading.current_to == 0.0 and rng.below(4) > 0 { reading.current_to = 360.0 }
  }

  shown = each(0, 1)
  (one, other) = (Outcome(given, shown), Outcome(respelled, shown))
  reel = Reel { frames: Spell { first: 0, last: 150 }, length: 20s }
  expect one.night.frames == other.night.frames
  expect report.write(one) == report.write(other)
  expect picture.draw(one, reel) == picture.draw(other, reel)
}

type Frame = Int where 0 <= it <= 150

test "a still shows its frame of the night" (seed: u64, frame: Frame) with scenarios {
  given = any_scenario(seed)
  with_scenario(given, () => {
    still = still_at(frame)
    outcome = Outcome(given)
    expect_frame(still.at(none), outcome, frame)
    expect_seabed(still.at(none), outcome, frame)
  })
}

test "a still of a what-if shows that night, with the newcomer swinging in it" (
  seed: u64,
  frame: Frame,
) with scenarios {
  given = doubtful_scenario(seed)
  with_scenario(given, () => {
    still = Picture(drawn("--night odd --from {frame} --to {frame}"))
    outcome = Outcome(given, 1)
    expect_frame(still.at(none), outcome, frame)
    expect_seabed(still.at(none), outcome, frame)
  })
}

// `wanted` has the legend's words for each spot's mark, in the first frame of one of the nights.
fn expect_marks(given: Scenario, shown: Int, wanted: List<Text>) {
  newcomer = given.newcomer else panic("no newcomer")
  with_scenario(given, () => {
    still = Picture(drawn("--night {given.night_names()[shown]} --to 0"))
    shapes = still.at(none)
    chart = read_chart(view_from_above(shapes), Outcome(given, shown))
    marks =
      newcomer.spots.map(spot => read_mark(shapes, chart, spot.position().point()) else "no mark")
    expect marks == wanted
  })
}

test "a spot that only a what-if refuses has the third mark, whichever night is shown"
    with scenarios {
  expect_marks(backed_or_veered(), each(0..3), [
    "clear spot",
    "clear spot",
    "refused by a what-if",
    "refused spot",
  ])
}

test "a what-if's tide neither hides a mark nor shows one ashore" with scenarios {
  // The spots are in 8 m, in 3 m, in 1 m and on the beach.
  given = anchorage(
    Seabed { spacing_m: 400.0, depths_m: [[-2.0, -2.0], [14.0, 14.0]] },
    steady(1m, wind: (15.0, 270.0)),
    [anchored(sloop("Wren"), place(100.0, 100.0))],
    trying(sloop("Latecomer"), [150.0, 275.0, 325.0, 375.0].map(north => place(200.0, north))),
    [WhatIf { name: "low", tide_change_m: -5.0 }, WhatIf { name: "high", tide_change_m: 5.0 }],
  )
  expect_marks(given, each(0..3), ["clear spot", "refused by a what-if", "refused spot", "no mark"])
}

test "the veered night's picture has its name, a wind from 300° and no close approach"
    with scenarios {
  with_scenario(backed_or_veered(), () => {
    svg = drawn("--night VEERED")
    animation = Picture(svg)
    expect read_dial(animation.at(0.0), "wind from NW", "calm") is some(wind)
      and wind.dot(position.toward(120.0)) > 0.9999
    expect svg.count(">A wind shift (Veered)<") == 2 and svg.contains("0 close approaches")
    expect not svg.contains("Petrel and Meringue") and svg.contains("at 22:26:12 (Veered)</title>")

    outcome = Outcome(backed_or_veered(), 2)
    for frame in 0..=900 by 100 {
      expect_frame(animation.at(60.0 * (F64(frame) / 900.0 + 1e-6)), outcome, frame)
    }
  })
}

test "the picture has the chain that's let out, however much more she carries" with scenarios {
  given = each_spot_its_own_chain()
  var carrying_more = copy given
  if edit carrying_more.newcomer is some(newcomer) { newcomer.boat.value.chain_m = 2000.0 }
  with_scenario(given, () => {
    svg = drawn("--to 0")
    expect svg.contains(">20 m of chain<") and svg.contains(">30 m of chain<")
    expect_frame(Picture(svg).at(none), Outcome(given), 0)

    write_file("night.json", json.encode(carrying_more))
    expect drawn("--to 0") == svg
  })
}

test "with one spot, the picture is that of boats who carry just what they let out" (
  seed: u64,
  frame: Frame,
) {
  var scoped = scoped_scenario(seed)
  if edit scoped.newcomer is some(newcomer) { newcomer.spots.truncate(1) }

  var fixed = copy scoped
  for edit listed in fixed.boats {
    boat = model.with_fixed_chain(scoped, listed.boat.value, listed.anchor.position())
    listed.boat = format.Flat { value: boat }
  }

  if edit fixed.newcomer is some(newcomer) {
    boat = model.with_fixed_chain(scoped, newcomer.boat.value, newcomer.spots[0].position())
    newcomer.boat = format.Flat { value: boat }
  }

  (one, other) = (Outcome(scoped, shown: 1), Outcome(fixed, shown: 1))
  reel = Reel { frames: Spell { first: frame, last: frame }, length: 1s }
  expect one.fleet == other.fleet and picture.draw(one, reel) == picture.draw(other, reel)
}

test "a what-if's name can't add markup to the picture" with scenarios {
  var given = backed_or_veered()
  given.what_ifs[1].name = "<script>&"
  with_scenario(given, () => {
    svg = drawn("--night <script>& --to 0")
    expect svg.count("(&lt;script&gt;&amp;)") == 3 and not svg.contains("<script")
  })
}

// Plays the frames from `first` to `last` in 20 seconds, and looks at every `stride`th. The seabed
// is slow to read, so that's only done in those that are a multiple of 30 from the first.
fn expect_animation(given: Scenario, first: Int, last: Int, stride: Int = 1) {
  outcome = Outcome(given)
  with_scenario(given, () => {
    animation = Picture(drawn("--from {first} --to {last} --seconds 20"))
    expect_frame(animation.at(none), outcome, first)
    for frame in first..=last by stride {
      // Key times are rounded to a millionth, so it looks that much later.
      progress = F64(frame - first) / F64(last - first) + 1e-6
      shapes = animation.at(20.0 * progress)
      expect_frame(shapes, outcome, frame)
      if (frame - first) % 30 == 0 { expect_seabed(shapes, outcome, frame) }
    }
  })
}

test "an animation shows each frame of the night in its turn" (seed: u64, ends: [Frame; 2])
    with scenarios {
  (first, last) = if ends[0] < ends[1] { (ends[0], ends[1]) } else { (0, 150) }
  expect_animation(any_scenario(seed), first, last)
}

test "with a big tide over deep holes, every boat stays in sight" (seed: u64) with scenarios {
  var given = any_scenario(seed)
  for edit reading in given.weather { reading.tide_m *= 4.0 }
  given.seabed = Seabed {
    ..given.seabed,
    depths_m: given.seabed.depths_m.map(row => row.map(depth => deepened(depth))),
  }

  expect_animation(given, 0, 150, stride: 30)
}

fn deepened(depth: F64) -> Sounding { 3.0 * depth }

test "the arrows follow a wind that dies away, and a current that reverses on any bearing" (
  seed: u64,
  bearing: Degrees,
) with scenarios {
  current = (1.5, F64(bearing))
  weather: List<Reading> = [
    at("22:00", wind: (20.0, F64(bearing)), current),
    at("22:01", current: (1.5, F64((bearing + 180) % 360))),
    at("22:02", wind: (10.0, 0.0), current),
  ]
  expect_animation(Scenario { ..any_scenario(seed), weather }, 0, 60, stride: 5)
}

test "a long night's animation keeps time to its end" with scenarios {
  expect_animation(two_boats(), 0, 7200, stride: 48)
}

test "both boats have a halo from the first logged frame, and not before" with scenarios {
  with_file(two_boats_file, () => {
    halo = "fill='{drawing.close_color}' fill-opacity"
    expect drawn("--from 6107 --to 6107").count(halo) == 0
    expect drawn("--from 6108 --to 6108").count(halo) == 2
  })
}

test "the timeline has the log's frames, and the instruments have the frame's weather"
    with scenarios {
  with_file(two_boats_file, () => {
    svg = drawn("--from 7200")
    expect svg.count("Meringue and Petrel: frames 6108-7200") == 2
    for words in ["wind from W", "10 kn", "current to W", "1.0 kn", "0.5 m", "02", ":00"] {
      expect svg.contains("<text>{words}</text>")
    }
  })
}

test "a boat on a rock is marked aground in both views, from the first logged frame"
    with scenarios {
  with_scenario(wren_on_a_rock(), () => {
    expect drawn("--from 514 --to 514").count("AGROUND") == 0

    svg = drawn("--from 515 --to 515")
    expect svg.count("AGROUND") == 2 and svg.contains("aground: frames 515-1800")
  })
}

test "a boat at the top edge of the view from above keeps her name and her warning" with scenarios {
  given = anchorage(level(5.0, width: 200.0), steady(1m, wind: (30.0, 180.0)), [
    anchored(Boat { ..sloop("Petrel"), hold_kg: 140.0 }, place(100.0, 130.0)),
    anchored(Boat { ..sloop("Wren"), length_m: 11.0 }, place(100.0, 60.0)),
  ])
  with_scenario(given, () => {
    expect run_command("night.json").stdout == """
      A Night at Anchor
      22:00:00 to 22:01:00, in frames 0 to 30, 2s apart

      Boats:
        boat     chain  farthest out  most pull    hold  least under keel
        Petrel  30.0 m        29.5 m     140 kg  140 kg            3.50 m
        Wren    30.0 m        29.5 m     180 kg  400 kg            3.50 m

      Close approaches (hulls under 5 m apart): none

      Dragging and grounding:
        boat    what          frames               time
        Petrel  drags 11.1 m    0-30  22:00:00-22:01:00

      """

    still = still_at(30)
    above = view_from_above(still.at(none))
    labels = above.filter(shape => shape.words == "Petrel" or shape.words == "DRAGGING")
    expect labels.size == 2
    for label in labels { expect_whole(above, label) }
  })
}

test "over a bottom that falls away, 20 m of chain is drawn 20 m long, and sags" with scenarios {
  given = anchorage(
    Seabed { spacing_m: 20.0, depths_m: List.filled(2, [1.0, 2.0, 4.0, 20.0, 30.0, 30.0, 30.0]) },
    steady(10m, wind: (4.0, 270.0)),
    [anchored(Boat { ..sloop("Petrel"), chain_m: 20.0 }, place(40.0, 10.0))],
  )
  with_scenario(given, () => {
    still = still_at(10)
    expect run_command("night.json").stdout == """
      A Night at Anchor
      22:00:00 to 22:10:00, in frames 0 to 300, 2s apart

      Boats:
        boat     chain  farthest out  most pull    hold  least under keel
        Petrel  20.0 m        17.9 m       3 kg  400 kg           16.84 m

      Close approaches (hulls under 5 m apart): none

      Dragging and grounding: none

      """

    shapes = still.at(none)
    hull = side_hull(shapes)
    chain = only(shapes, shape => {
      shape.panel == hull.panel and shape.name == "polyline" and shape.fill == "none"
    }).line

    scale = hull.transform.right.x / 10.0
    expect (model.line_length(chain) / scale).is_near(20.0, 0.2)

    straight = (hull.transform.origin - chain[0]).normalize_or_zero()
    expect chain.all(link => straight.cross(link - chain[0]) >= -0.1)
  })
}

// In a west wind and a current that sets north, the ebb uncovers a bank at 40 m east, 20 m north.
fn drying_bank() -> Scenario {
  seabed = Seabed {
    spacing_m: 20.0,
    depths_m: [
      [9.0, 9.0, 8.0, 8.0, 7.0],
      [7.0, 6.0, 6.0, 5.0, 5.0],
      [4.0, 3.0, -1.0, 2.0, 3.0],
      [2.0, 1.0, -0.5, 1.0, 2.0],
    ],
  }

  wind = (12.0, 270.0)
  current = (0.5, 0.0)
  weather: List<Reading> = [at("22:00", wind, current, tide: 2.0), at("23:00", wind, current)]
  anchorage(seabed, weather, [anchored(Boat { ..sloop("Wren"), chain_m: 25.0 }, place(25.0, 42.0))])
}

fn still_at(frame: Int) -> Picture { Picture(drawn("--from {frame} --to {frame}")) }

test "she lies clear of the drying bank" with scenarios {
  expect_report(drying_bank(), """
    A Night at Anchor
    22:00:00 to 23:00:00, in frames 0 to 1800, 2s apart

    Boats:
      boat   chain  farthest out  most pull    hold  least under keel
      Wren  25.0 m        23.4 m      25 kg  400 kg            5.03 m

    Close approaches (hulls under 5 m apart): none

    Dragging and grounding: none
    """)
}

test "a west wind's arrow points east, and a north-going current's points north" with scenarios {
  with_scenario(drying_bank(), () => {
    still = still_at(each(0, 1800))
    expect read_dial(still.at(none), "wind from W", "calm") is some(wind) and wind.x > 0.9999
    expect read_dial(still.at(none), "current to N", "slack") is some(current)
      and current.y > 0.9999
  })
}

test "a bank is under water at high tide, and sand at low" with scenarios {
  outcome = Outcome(drying_bank())
  with_scenario(drying_bank(), () => {
    frame = each(0, 1800)
    still = still_at(frame)
    surface = Background(still.at(none), outcome).at(drawing.xy(40.0, 20.0))
    expect if frame == 0 { surface is :water(_) } else { surface is :bank }
    expect_seabed(still.at(none), outcome, frame)
  })
}

test "6.0 is printed north of 3.0, in darker water" with scenarios {
  outcome = Outcome(drying_bank())
  with_scenario(drying_bank(), () => {
    still = still_at(each(0, 1800))
    background = Background(still.at(none), outcome)
    (north, south) = (drawing.xy(20.0, 40.0), drawing.xy(20.0, 20.0))
    for (place, words) in [(north, "6.0"), (south, "3.0")] {
      figures = background.figures.filter(figure => (figure.place - place).length() < 0.05)
      expect figures.size == 1 and figures[0].words == words
    }

    expect background.at(north) is :water(darker)
      and background.at(south) is :water(lighter)
      and darker < lighter
  })
}

test "an animation uncovers that bank as the tide falls" with scenarios {
  expect_animation(drying_bank(), 0, 1800, stride: 90)
}

test "at slack water, the current has no arrow" with scenarios {
  with_file(two_boats_file, () => {
    expect read_dial(still_at(3600).at(none), "current to", "slack") is none
  })
}

test "several frames are animated, and one is a still" with scenarios {
  with_file(two_boats_file, () => {
    expect drawn("--from 6000 --to 6200 --seconds 7").contains("dur='7s'")
    expect not drawn("--to 0").contains("<animate")
  })
}

test "a name can't add markup to the picture" with scenarios {
  var given = two_boats()
  given.boats[1].boat.value.name = "<script>&"
  with_scenario(given, () => {
    svg = drawn("--to 0")
    expect svg.contains("&lt;script&gt;&amp;") and not svg.contains("<script")
  })
}

test "bad options leave the files alone" with scenarios {
  options = each("-o night.json", "-o night.svg --to 7201", "-o night.svg --from 5 --to 4")
  with_file(two_boats_file, () => {
    expect run_command("night.json {options}").exit_code == 2
    expect read_file("night.json") == two_boats_file and read_file("night.svg") is none
  })
}

test "whatever fails, the picture is saved whole or not at all" with scenarios {
  with_scenario(two_boats_briefly(), () => { check_all_or_nothing("night.json -o night.svg") })
}

test "a missing file, and help" with scenarios {
  with_file(two_boats_file, () => {
    expect run_command("x")
      == CommandResult { exit_code: 2, stderr: "anchorage: \"x\": no such file or folder\n" }
    expect run_command("--help").stdout.contains("usage")
  })
}

test "a damaged scenario is read or refused, and doesn't panic" (position: u16, new_byte: u8?) {
  var input = copy two_boats_file.bytes
  index = Int(position) % input.size
  if new_byte is some(byte) { input[index] = byte } else { input.truncate(index) }
  _ = scenario.parse(input) catch e { expect not e.message.is_empty() }
}

test "a damaged what-if is read or refused, and doesn't panic" (position: u8, new_byte: u8?) {
  what_if = `{"name": "a", "wind_veer": -10, "wind_factor": 2, "wind_late_minutes": 5}`
  var input = with_what_ifs_written(gale(), what_if).into_bytes()
  index = input.size - 1 - Int(position) % 90
  if new_byte is some(byte) { input[index] = byte } else { input.truncate(index) }
  _ = scenario.parse(input) catch e { expect not e.message.is_empty() }
}
