// Reports of scenarios with what-ifs.
import server/scenarios { CommandResult, run_command, write_file }
import ./boat { Boat }
import ./main { drawn, expect_report, two_boats, two_boats_file, two_boats_report, with_file }
import ./main_refusals { with_what_ifs_written }
import ./samples { anchorage, anchored, at, level, place, sloop, trying }
import ./scenario { Scenario }
import ./seabed { Seabed }
import ./what_if { WhatIf }

// She lies mostly to the current.
fn petrel() -> Boat {
  Boat { ..sloop("Petrel"), length_m: 11.0, draft_m: 1.9, weight_kg: 11_000.0, follows_wind: 0.1 }
}

// She lies mostly to the wind.
fn meringue() -> Boat {
  Boat { ..sloop("Meringue"), length_m: 12.0, beam_m: 6.0, draft_m: 1.1, follows_wind: 0.9 }
}

pub fn backed_or_veered() -> Scenario {
  current = (0.6, 180.0)
  anchorage(
    level(6.0, width: 200.0),
    [
      at("22:00", wind: (14.0, 270.0), current, tide: 1.0),
      at("22:10", wind: (14.0, 270.0), current, tide: 1.0),
      at("22:30", wind: (16.0, 320.0), current, tide: 1.0),
    ],
    [anchored(petrel(), place(70.0, 140.0)), anchored(meringue(), place(50.0, 124.0))],
    trying(sloop("Latecomer"), [
      place(100.0, 110.0),
      place(95.0, 150.0),
      place(130.0, 37.0),
      place(60.0, 125.0),
    ]),
    [WhatIf { name: "backed", wind_veer: -40.0 }, WhatIf { name: "Veered", wind_veer: 30.0 }],
    title: "A wind shift",
  )
}

// This much is the same whichever night is shown.
const backed_or_veered_ending = """
  Trouble in any night:
    boat    what               nights
    Petrel  close to Meringue  forecast, backed

  Spots for Latecomer (2 clear of 4 tried, in 3 nights):
    spot                     verdict
    100 m east, 110 m north  clear, with 19.0 m to the nearest boat
    95 m east, 150 m north   clear, with 24.1 m to the nearest boat
    130 m east, 37 m north   swings off the chart in frame 786, at 22:26:12 (Veered)
    60 m east, 125 m north   close to Petrel in frame 0, at 22:00:00 (forecast)
  Suggested spot: 95 m east, 150 m north
  On the forecast alone: 130 m east, 37 m north
  """

test "the suggested spot is the roomiest that's clear in every night" with scenarios {
  expect_report(backed_or_veered(), """
    A wind shift
    22:00:00 to 22:30:00, in frames 0 to 900, 2s apart

    Boats:
      boat       chain  farthest out  most pull    hold  least under keel
      Petrel    30.0 m        28.6 m      46 kg  400 kg            5.10 m
      Meringue  30.0 m        29.0 m      90 kg  400 kg            5.90 m

    Close approaches (hulls under 5 m apart):
      boat    neighbor  frames               time  closest
      Petrel  Meringue   0-499  22:00:00-22:16:38    1.1 m

    Dragging and grounding: none

    {backed_or_veered_ending}
    """)
}

test "--night ignores case, and changes only the title and the first three tables" with scenarios {
  expect_report(
    backed_or_veered(),
    """
      A wind shift (Veered)
      22:00:00 to 22:30:00, in frames 0 to 900, 2s apart

      Boats:
        boat       chain  farthest out  most pull    hold  least under keel
        Petrel    30.0 m        28.7 m      49 kg  400 kg            5.10 m
        Meringue  30.0 m        29.0 m      91 kg  400 kg            5.90 m

      Close approaches (hulls under 5 m apart): none

      Dragging and grounding: none

      {backed_or_veered_ending}
      """,
    options: "--night VEERED -o veered.svg",
  )
}

test "a boat's troubles are listed with their nights, and the forecast's spot may be the only one"
    with scenarios {
  given = anchorage(
    Seabed { spacing_m: 100.0, depths_m: [[7.0, 7.0, 7.0], [4.0, 4.0, 4.0], [0.0, 0.0, 0.0]] },
    [
      at("01:00", wind: (15.0, 0.0), tide: 1.0),
      at("01:20", wind: (24.0, 0.0), tide: 0.2),
      at("01:30", wind: (12.0, 0.0), tide: 0.2),
    ],
    [
      anchored(Boat { ..sloop("Kittiwake"), hold_kg: 150.0 }, place(30.0, 180.0)),
      anchored(sloop("Wren"), place(33.0, 84.0)),
    ],
    trying(Boat { ..sloop("Latecomer"), hold_kg: 160.0 }, [
      place(120.0, 85.0),
      place(150.0, 150.0),
      place(180.0, 70.0),
    ]),
    [
      WhatIf { name: "windier", wind_factor: 1.3 },
      WhatIf { name: "lower tide", tide_change_m: -0.7 },
      WhatIf { name: "both", wind_factor: 1.4, tide_change_m: -0.7 },
    ],
    title: "A blow at low water",
  )
  expect_report(
    given,
    """
      A blow at low water (windier)
      01:00:00 to 01:30:00, in frames 0 to 900, 2s apart

      Boats:
        boat        chain  farthest out  most pull    hold  least under keel
        Kittiwake  30.0 m        29.3 m     150 kg  150 kg            3.26 m
        Wren       30.0 m        29.7 m     161 kg  400 kg            0.47 m

      Close approaches (hulls under 5 m apart): none

      Dragging and grounding:
        boat       what           frames               time
        Kittiwake  drags 21.9 m  546-628  01:18:12-01:20:56

      Trouble in any night:
        boat       what           nights
        Kittiwake  close to Wren  both
        Kittiwake  drags          windier, both
        Kittiwake  aground        both
        Wren       aground        lower tide, both

      Spots for Latecomer (0 clear of 3 tried, in 4 nights):
        spot                     verdict
        120 m east, 85 m north   drags in frame 596, at 01:19:52 (windier)
        150 m east, 150 m north  drags in frame 596, at 01:19:52 (windier)
        180 m east, 70 m north   aground in frame 535, at 01:17:50 (forecast)
      No spot can be suggested.
      On the forecast alone: 150 m east, 150 m north
      """,
    options: "--night windier",
  )
}

test "a wind that's late meets a tide that isn't" with scenarios {
  given = anchorage(
    level(6.0, width: 200.0),
    [
      at("22:00", current: (1.0, 90.0), tide: 1.0),
      at("22:10", wind: (14.0, 270.0), current: (1.0, 90.0), tide: 1.0),
      at("22:20", wind: (14.0, 270.0), current: (1.0, 270.0), tide: 1.0),
      at("22:30", wind: (14.0, 90.0), current: (1.0, 270.0), tide: 1.0),
    ],
    [anchored(meringue(), place(65.0, 100.0)), anchored(petrel(), place(135.0, 103.0))],
    what_ifs: [
      WhatIf { name: "late", wind_late_minutes: 12 },
      WhatIf { name: "early", wind_late_minutes: -12 },
      WhatIf { name: "late at neaps", wind_late_minutes: 12, current_factor: 0.4 },
    ],
    title: "Wind against tide",
  )
  expect_report(
    given,
    """
      Wind against tide (late)
      22:00:00 to 22:30:00, in frames 0 to 900, 2s apart

      Boats:
        boat       chain  farthest out  most pull    hold  least under keel
        Meringue  30.0 m        28.7 m      50 kg  400 kg            5.90 m
        Petrel    30.0 m        28.7 m      52 kg  400 kg            5.10 m

      Close approaches (hulls under 5 m apart):
        boat      neighbor   frames               time   closest
        Meringue  Petrel    641-900  22:21:22-22:30:00  touching

      Dragging and grounding: none

      Trouble in any night:
        boat      what             nights
        Meringue  close to Petrel  late
      """,
    options: "--night late",
  )
}

test "a grid's five roomiest go by their least room in any night" with scenarios {
  given = anchorage(
    Seabed { spacing_m: 40.0, depths_m: [[5.0, 5.0, 5.0], [5.0, 5.0, 5.0], [5.0, 5.0, 0.0]] },
    [at("22:00", wind: (12.0, 10.0)), at("22:04", wind: (15.0, 20.0))],
    [anchored(Boat { ..sloop("Wren"), length_m: 7.5, chain_m: 18.0 }, place(22.0, 70.0))],
    trying(Boat { ..sloop("Latecomer"), chain_m: 20.0 }),
    [
      WhatIf { name: "backed", wind_veer: -30.0 },
      WhatIf { name: "veered and low", wind_veer: 25.0, tide_change_m: -1.0 },
    ],
    title: "A small pool",
  )
  expect_report(given, """
    A small pool
    22:00:00 to 22:04:00, in frames 0 to 120, 2s apart

    Boats:
      boat   chain  farthest out  most pull    hold  least under keel
      Wren  18.0 m        16.8 m      21 kg  400 kg            3.50 m

    Close approaches (hulls under 5 m apart): none

    Dragging and grounding: none

    Trouble in any night: none

    Spots for Latecomer (147 clear of 400 tried, in 3 nights):
      spot                   verdict
      70 m east, 42 m north  clear, with 50.8 m to the nearest boat
      66 m east, 38 m north  clear, with 49.6 m to the nearest boat
      62 m east, 34 m north  clear, with 48.9 m to the nearest boat
      58 m east, 30 m north  clear, with 48.9 m to the nearest boat
      70 m east, 46 m north  clear, with 48.6 m to the nearest boat
    Suggested spot: 70 m east, 42 m north
    On the forecast alone: 78 m east, 38 m north
    """)
}

test "an empty list of what-ifs changes nothing" with scenarios {
  with_file(two_boats_file, () => {
    plain = drawn("--to 0")
    write_file("night.json", with_what_ifs_written(two_boats(), ""))
    expect run_command("night.json") == CommandResult { stdout: two_boats_report }
    expect drawn("--to 0") == plain
  })
}
