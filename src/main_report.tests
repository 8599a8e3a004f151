// The report's sections, and every line of it beside the model's.
import server/scenarios { run_command }
import ./boat { Boat }
import ./main { expect_report, two_boats, two_boats_briefly, with_scenario }
import ./model_report
import ./night { Reading }
import ./outcome { Outcome }
import ./report
import ./samples {
  anchorage, anchored, any_scenario, at, doubtful_scenario, level, place, scoped_scenario, sloop,
  steady, trying, yacht,
}
import ./scenario { Scenario }
import ./seabed { Seabed }
import ./what_if { WhatIf }

test "the report tells of dragging, drifting and grounding" with scenarios {
  var given = two_boats()
  given.boats[0].boat.value.chain_m = 2.0
  given.boats[1].boat.value.draft_m = 9.0
  with_scenario(given, () => {
    printed = run_command("night.json").stdout.words().list().join(" ")
    expect printed.contains("Meringue drags ") and printed.contains("Meringue off the chart ")
    expect printed.contains("Meringue anchor off the bottom 0-7200 22:00:00-02:00:00")
    expect printed.contains("Petrel aground 0-7200 22:00:00-02:00:00")
  })
}

test "a gap of close_m isn't close, and a centimeter less is rounded down" with scenarios {
  var given = anchorage(level(5.0, width: 200.0), steady(10m, wind: (15.0, 0.0)), [
    anchored(sloop("Wren"), place(80.0, 150.0)),
    anchored(sloop("Petrel"), place(90.5, 150.0)),
    anchored(sloop("Tern"), place(100.99, 150.0)),
  ])
  given.close_m = 7.5
  expect_report(given, """
    A Night at Anchor
    22:00:00 to 22:10:00, in frames 0 to 300, 2s apart

    Boats:
      boat     chain  farthest out  most pull    hold  least under keel
      Wren    30.0 m        29.1 m      37 kg  400 kg            3.50 m
      Petrel  30.0 m        29.1 m      37 kg  400 kg            3.50 m
      Tern    30.0 m        29.1 m      37 kg  400 kg            3.50 m

    Close approaches (hulls under 7.5 m apart):
      boat    neighbor  frames               time  closest
      Petrel  Tern       0-300  22:00:00-22:10:00    7.4 m

    Dragging and grounding: none
    """)
}

test "two boats that part and meet again are logged twice" with scenarios {
  westerly = (20.0, 270.0)
  northerly = (20.0, 0.0)
  weather: List<Reading> = [
    at("22:00", westerly),
    at("22:05", westerly),
    at("22:07", northerly),
    at("22:15", northerly),
    at("22:17", westerly),
    at("22:25", westerly),
  ]
  given = anchorage(level(5.0, width: 200.0), weather, [
    anchored(Boat { ..sloop("Wren"), chain_m: 20.0 }, place(100.0, 100.0)),
    anchored(Boat { ..sloop("Petrel"), chain_m: 40.0 }, place(80.0, 104.0)),
  ])
  expect_report(given, """
    A Night at Anchor
    22:00:00 to 22:25:00, in frames 0 to 750, 2s apart

    Boats:
      boat     chain  farthest out  most pull    hold  least under keel
      Wren    20.0 m        19.3 m      68 kg  400 kg            3.50 m
      Petrel  40.0 m        39.3 m      67 kg  400 kg            3.50 m

    Close approaches (hulls under 5 m apart):
      boat  neighbor   frames               time   closest
      Wren  Petrel      0-204  22:00:00-22:06:48  touching
      Wren  Petrel    513-750  22:17:06-22:25:00  touching

    Dragging and grounding: none
    """)
}

test "of the two roomiest spots, the first that's tried is suggested" with scenarios {
  given = anchorage(
    level(5.0, width: 200.0),
    steady(10m, wind: (15.0, 0.0)),
    [anchored(sloop("Wren"), place(100.0, 150.0))],
    trying(sloop("Latecomer"), [place(120.0, 150.0), place(130.0, 150.0), place(70.0, 150.0)]),
  )
  expect_report(given, """
    A Night at Anchor
    22:00:00 to 22:10:00, in frames 0 to 300, 2s apart

    Boats:
      boat   chain  farthest out  most pull    hold  least under keel
      Wren  30.0 m        29.1 m      37 kg  400 kg            3.50 m

    Close approaches (hulls under 5 m apart): none

    Dragging and grounding: none

    Spots for Latecomer (3 clear of 3 tried):
      spot                     verdict
      120 m east, 150 m north  clear, with 17.0 m to the nearest boat
      130 m east, 150 m north  clear, with 27.0 m to the nearest boat
      70 m east, 150 m north   clear, with 27.0 m to the nearest boat
    Suggested spot: 130 m east, 150 m north
    """)
}

test "a refusal names aground first, then a neighbor, and then dragging" with scenarios {
  // At these spots she's also close to Wren, dragging, and off the chart, in that order.
  given = anchorage(
    Seabed { spacing_m: 100.0, depths_m: List.filled(3, [1.0, 1.0, 6.0]) },
    steady(2m, wind: (20.0, 0.0)),
    [
      anchored(Boat { ..sloop("Wren"), draft_m: 0.5 }, place(50.0, 150.0)),
      anchored(sloop("Petrel"), place(180.0, 150.0)),
      anchored(sloop("Tern"), place(140.0, 20.0)),
    ],
    trying(Boat { ..sloop("Latecomer"), hold_kg: 50.0 }, [
      place(54.0, 122.0),
      place(185.0, 150.0),
      place(170.0, 20.0),
    ]),
    [WhatIf { name: "lighter", wind_factor: 0.5 }],
  )
  expect_report(given, """
    A Night at Anchor
    22:00:00 to 22:02:00, in frames 0 to 60, 2s apart

    Boats:
      boat     chain  farthest out  most pull    hold  least under keel
      Wren    30.0 m        29.9 m      66 kg  400 kg            0.50 m
      Petrel  30.0 m        29.3 m      66 kg  400 kg            3.50 m
      Tern    30.0 m        29.7 m      66 kg  400 kg            1.50 m

    Close approaches (hulls under 5 m apart): none

    Dragging and grounding:
      boat  what           frames               time
      Tern  off the chart    0-60  22:00:00-22:02:00

    Trouble in any night:
      boat  what           nights
      Tern  off the chart  forecast, lighter

    Spots for Latecomer (0 clear of 3 tried, in 2 nights):
      spot                     verdict
      54 m east, 122 m north   aground in frame 0, at 22:00:00 (forecast)
      185 m east, 150 m north  close to Petrel in frame 0, at 22:00:00 (forecast)
      170 m east, 20 m north   drags in frame 0, at 22:00:00 (forecast)
    No spot can be suggested.
    On the forecast alone: none
    """)
}

test "with no spots listed, a grid is tried and its roomiest five are printed" with scenarios {
  var given = two_boats_briefly()
  if edit given.newcomer is some(newcomer) { newcomer.spots = [] }
  with_scenario(given, () => {
    printed = run_command("night.json").stdout
    expect printed.contains("of 300 tried") and printed.count("clear, with") == 5
  })
}

test "no spot is suggested when none is clear" with scenarios {
  var given = two_boats()
  if edit given.newcomer is some(newcomer) { newcomer.boat.value.draft_m = 9.0 }
  with_scenario(given, () => {
    expect run_command("night.json").stdout
      .ends_with("aground in frame 0, at 22:00:00\nNo spot can be suggested.\n")
  })
}

// A report's lines, without the blank ones or the padding of their columns.
fn unpadded(printed: Str) -> List<Text> {
  printed.lines().map(line => line.words().list().join(" ")).filter(line => line != "")
}

fn expect_model_report(given: Scenario, shown: Int = 0) {
  options: Text = if shown == 0 { "" } else { "--night {given.what_ifs[shown - 1].name}" }
  with_scenario(given, () => {
    expect unpadded(run_command("night.json {options}").stdout) == model_report.lines(given, shown)
  })
}

// Each kind of drawn scenario adds something to the one before.
type Kind = plain | with_what_ifs | with_scopes

fn Kind.scenario(self, seed: u64) -> Scenario {
  match self {
    :plain => any_scenario(seed)
    :with_what_ifs => doubtful_scenario(seed)
    :with_scopes => scoped_scenario(seed)
  }
}

test "every line of the report is what a plain reading of the night gives" (seed: u64, shown: u8)
    with scenarios {
  given = each(Kind.all).scenario(seed)
  expect_model_report(given, Int(shown) % (1 + given.what_ifs.size))
}

// A quick run draws only a few seeds, so these are always tried.
const steady_seeds = 30

test "the report is right for scenarios that have every kind of line" with scenarios {
  seed = each(0..steady_seeds)
  given = each(Kind.all).scenario(u64(seed))
  expect_model_report(given, seed % (1 + given.what_ifs.size))
}

// Words that some line has. Any after a * are the end of that line.
fn Kind.wanted_words(self) -> List<Str> {
  match self {
    :plain => [
      "touching",
      "Auk drags",
      "Auk aground",
      "Auk anchor off the bottom",
      "Auk off the chart",
      "north aground",
      "north close to Brant",
      "north drags",
      "north swings off",
      "(2 clear",
      "No spot",
    ]
    :with_what_ifs => [
      "Auk close to Brant forecast, odd",
      "drags odd",
      "aground odd",
      "off the chart odd",
      "odd, Odder, oddest",
      "(forecast)",
      "(odd)",
      "(Odder)",
      "Suggested spot",
      "alone: none",
    ]
    :with_scopes => [
      "Suggested spot*m north",
      "Suggested spot*m of chain",
      "On the forecast alone*m north",
      "On the forecast alone*m of chain",
      "On the forecast alone*: none",
    ]
  }
}

test "those scenarios do have every kind of line" {
  kind = each(Kind.all)
  reports =
    List.filled_by(steady_seeds, seed => unpadded(report.write(Outcome(kind.scenario(u64(seed))))))
  for wanted in kind.wanted_words() {
    (words, end) = wanted.cut('*')
    expect reports.any(
      lines => lines.any(line => line.contains(words) and line.ends_with(end else ""))
    )
  }

  // One has floated off, and grounded again.
  if kind is :plain {
    expect reports.any(
      lines => ["Auk", "Brant", "Coot"].any(
        name => lines.count(line => line.starts_with("{name} aground")) > 1
      )
    )
  }
}

test "the five spots that are printed of a grid are its roomiest" with scenarios {
  given = any_scenario(1)
  newcomer = trying(yacht())
  brief = Scenario { ..given, weather: [given.weather[0], at("23:58:20")], newcomer }
  expect model_report.lines(brief).count(line => line.contains("clear, with")) == 5
  expect_model_report(brief)
}
