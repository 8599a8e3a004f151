// Reports of boats that let out their chain by scope.
import server/scenarios { run_command }
import ./boat { Boat }
import ./main { expect_report, with_scenario }
import ./main_what_ifs { backed_or_veered }
import ./night { Reading }
import ./samples { anchorage, anchored, at, level, place, sloop, steady, trying }
import ./scenario { Scenario }
import ./seabed { Seabed }
import ./what_if { WhatIf }

fn northerly(clock: Str, tide: F64) -> Reading { at(clock, wind: (15.0, 0.0), tide: tide) }

const slope = Seabed { spacing_m: 200.0, depths_m: [[2.0, 10.0], [2.0, 10.0]] }

test "each boat lets out her scope at high water, or else all that she carries" with scenarios {
  weather: List<Reading> = [
    northerly("22:00", 0.5),
    northerly("22:30", 1.3),
    northerly("23:00", 0.2),
  ]
  given = anchorage(slope, weather, [
    anchored(Boat { ..sloop("Wren"), chain_m: 60.0, scope: 4.0 }, place(30.0, 150.0)),
    anchored(Boat { ..sloop("Petrel"), chain_m: 60.0, scope: 4.0 }, place(100.0, 150.0)),
    anchored(Boat { ..sloop("Halcyon"), chain_m: 32.5, scope: 4.0 }, place(170.0, 150.0)),
    anchored(Boat { ..sloop("Old Salt"), chain_m: 45.0 }, place(135.0, 150.0)),
  ])
  expect_report(given, """
    A Night at Anchor
    22:00:00 to 23:00:00, in frames 0 to 1800, 2s apart

    Boats:
      boat       chain  farthest out  most pull    hold  least under keel
      Wren      18.0 m        17.5 m      37 kg  400 kg            1.90 m
      Petrel    30.0 m        28.7 m      37 kg  400 kg            4.70 m
      Halcyon   32.5 m        30.3 m      37 kg  400 kg            7.50 m
      Old Salt  45.0 m        43.3 m      37 kg  400 kg            6.10 m

    Close approaches (hulls under 5 m apart): none

    Dragging and grounding: none
    """)
}

test "a length is rounded up to a meter, unless it's whole on paper" with scenarios {
  given = anchorage(level(11.3, width: 200.0), steady(20m, wind: (15.0, 0.0), tide: 1.2), [
    anchored(Boat { ..sloop("Wren"), chain_m: 80.0, scope: 4.4 }, place(40.0, 150.0)),
    anchored(Boat { ..sloop("Petrel"), chain_m: 80.0, scope: 4.41 }, place(100.0, 150.0)),
    anchored(Boat { ..sloop("Halcyon"), chain_m: 80.0, scope: 4.0 }, place(160.0, 150.0)),
  ])
  expect_report(given, """
    A Night at Anchor
    22:00:00 to 22:20:00, in frames 0 to 600, 2s apart

    Boats:
      boat      chain  farthest out  most pull    hold  least under keel
      Wren     55.0 m        51.4 m      37 kg  400 kg           11.00 m
      Petrel   56.0 m        52.4 m      37 kg  400 kg           11.00 m
      Halcyon  50.0 m        46.4 m      37 kg  400 kg           11.00 m

    Close approaches (hulls under 5 m apart): none

    Dragging and grounding: none
    """)
}

test "she keeps what she let out, though she drags into deeper water" with scenarios {
  weather: List<Reading> = [
    at("22:00", wind: (15.0, 270.0)),
    at("22:10", wind: (27.0, 270.0)),
    at("22:20", wind: (15.0, 270.0)),
  ]
  boat = Boat { ..sloop("Kittiwake"), chain_m: 60.0, scope: 4.0, hold_kg: 108.0 }
  given = anchorage(slope, weather, [anchored(boat, place(50.0, 100.0))])
  expect_report(given, """
    A Night at Anchor
    22:00:00 to 22:20:00, in frames 0 to 600, 2s apart

    Boats:
      boat        chain  farthest out  most pull    hold  least under keel
      Kittiwake  16.0 m        15.5 m     108 kg  108 kg            3.11 m

    Close approaches (hulls under 5 m apart): none

    Dragging and grounding:
      boat       what           frames               time
      Kittiwake  drags 24.9 m  265-344  22:08:50-22:11:28
    """)
}

test "she lets out a meter where it's dry" with scenarios {
  given = anchorage(
    level(-2.0, width: 200.0),
    [northerly("22:00", 1.0), northerly("22:10", 1.5)],
    [anchored(Boat { ..sloop("Wren"), scope: 5.0 }, place(100.0, 100.0))],
  )
  expect_report(given, """
    A Night at Anchor
    22:00:00 to 22:10:00, in frames 0 to 300, 2s apart

    Boats:
      boat  chain  farthest out  most pull    hold  least under keel
      Wren  1.0 m         0.0 m       0 kg  400 kg           -2.50 m

    Close approaches (hulls under 5 m apart): none

    Dragging and grounding:
      boat  what     frames               time
      Wren  aground   0-300  22:00:00-22:10:00
    """)
}

pub fn each_spot_its_own_chain() -> Scenario {
  anchorage(
    slope,
    steady(20m, wind: (15.0, 0.0), tide: 1.0),
    [anchored(sloop("Petrel"), place(120.0, 150.0))],
    trying(Boat { ..sloop("Latecomer"), chain_m: 60.0, scope: 5.0 }, [
      place(180.0, 50.0),
      place(25.0, 40.0),
      place(75.0, 100.0),
    ]),
  )
}

test "the newcomer lets out the length for each spot, and the suggestion gives it" with scenarios {
  expect_report(each_spot_its_own_chain(), """
    A Night at Anchor
    22:00:00 to 22:20:00, in frames 0 to 600, 2s apart

    Boats:
      boat     chain  farthest out  most pull    hold  least under keel
      Petrel  30.0 m        28.2 m      37 kg  400 kg            6.30 m

    Close approaches (hulls under 5 m apart): none

    Dragging and grounding: none

    Spots for Latecomer (2 clear of 3 tried):
      spot                    verdict
      180 m east, 50 m north  swings off the chart in frame 0, at 22:00:00
      25 m east, 40 m north   clear, with 130.7 m to the nearest boat
      75 m east, 100 m north  clear, with 59.6 m to the nearest boat
    Suggested spot: 25 m east, 40 m north, on 20.0 m of chain
    """)
}

test "the forecast's spot has its own length" with scenarios {
  given = Scenario {
    ..backed_or_veered(),
    seabed: Seabed { spacing_m: 200.0, depths_m: [[4.0, 4.0], [6.5, 6.5]] },
    newcomer: trying(Boat { ..sloop("Latecomer"), chain_m: 50.0, scope: 4.2 }, [
      place(95.0, 150.0),
      place(130.0, 37.0),
      place(60.0, 125.0),
    ]),
    what_ifs: [
      WhatIf { name: "backed", wind_veer: -40.0 },
      WhatIf { name: "veered", wind_veer: 30.0 },
    ],
  }

  expect_report(given, """
    A wind shift
    22:00:00 to 22:30:00, in frames 0 to 900, 2s apart

    Boats:
      boat       chain  farthest out  most pull    hold  least under keel
      Petrel    30.0 m        29.0 m      46 kg  400 kg            4.07 m
      Meringue  30.0 m        29.2 m      90 kg  400 kg            4.88 m

    Close approaches (hulls under 5 m apart):
      boat    neighbor  frames               time  closest
      Petrel  Meringue   0-503  22:00:00-22:16:46    1.1 m

    Dragging and grounding: none

    Trouble in any night:
      boat    what               nights
      Petrel  close to Meringue  forecast, backed

    Spots for Latecomer (1 clear of 3 tried, in 3 nights):
      spot                    verdict
      95 m east, 150 m north  clear, with 24.5 m to the nearest boat
      130 m east, 37 m north  swings off the chart in frame 787, at 22:26:14 (veered)
      60 m east, 125 m north  close to Petrel in frame 0, at 22:00:00 (forecast)
    Suggested spot: 95 m east, 150 m north, on 24.0 m of chain
    On the forecast alone: 130 m east, 37 m north, on 30.0 m of chain
    """)
}

test "a what-if's tide changes nobody's length" with scenarios {
  var given = each_spot_its_own_chain()
  given.boats[0].boat.value.scope = 3.0
  given.what_ifs = [
    WhatIf { name: "surge", tide_change_m: 2.0 },
    WhatIf { name: "low", tide_change_m: -1.0 },
  ]
  with_scenario(given, () => {
    printed = run_command("night.json --night {each("forecast", "surge", "low")}").stdout
    expect printed.contains("Petrel  24.0 m")
    expect printed.count("25 m east, 40 m north, on 20.0 m of chain\n") == 2
  })
}
