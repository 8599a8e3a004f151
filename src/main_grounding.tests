// Reports of boats that ground or drag, and of spots where they would.
import server/scenarios
import ./boat { Boat }
import ./main { empty_anchorage, expect_report }
import ./night { Reading }
import ./samples {
  anchorage, anchored, at, level, pinnacle, place, sloop, steady, trying, wind_shift,
}
import ./scenario { Scenario }
import ./seabed { Seabed, Sounding }

// Water 8 m deep and 80 m square, with a rock at 40 m east, 20 m north.
fn rock(top: F64) -> Seabed { pinnacle(20.0, 4, 8.0, rock: (2, 1), top: top) }

// In a steady wind, the tide falls from 0.7 m to nothing in an hour.
fn falling_tide(wind_from: F64 = 0.0) -> List<Reading> {
  wind = (15.0, wind_from)
  [at("22:00", wind, tide: 0.7), at("23:00", wind)]
}

pub fn wren_on_a_rock() -> Scenario {
  anchorage(rock(1.0), falling_tide(), [anchored(sloop("Wren"), place(40.0, 51.0))])
}

test "a spot isn't suggested where she'd sit on a rock" with scenarios {
  newcomer = trying(sloop("Latecomer"), [place(40.0, 51.0)])
  given = anchorage(rock(1.0), falling_tide(), [], newcomer)
  expect_report(given, """
    A Night at Anchor
    22:00:00 to 23:00:00, in frames 0 to 1800, 2s apart

    {empty_anchorage}

    Spots for Latecomer (0 clear of 1 tried):
      spot                   verdict
      40 m east, 51 m north  aground in frame 515, at 22:17:10
    No spot can be suggested.
    """)
}

test "a boat over a rock is logged aground once the tide leaves her short" with scenarios {
  expect_report(wren_on_a_rock(), """
    A Night at Anchor
    22:00:00 to 23:00:00, in frames 0 to 1800, 2s apart

    Boats:
      boat   chain  farthest out  most pull    hold  least under keel
      Wren  30.0 m        28.0 m      37 kg  400 kg           -0.50 m

    Close approaches (hulls under 5 m apart): none

    Dragging and grounding:
      boat  what       frames               time
      Wren  aground  515-1800  22:17:10-23:00:00
    """)
}

test "a rock refuses a spot whichever part of her centerline is over it" with scenarios {
  newcomer = trying(sloop("Latecomer"), [
    place(40.0, 50.0),
    place(40.0, 52.0),
    place(40.0, 56.0),
    place(43.0, 51.0),
  ])
  given = anchorage(rock(1.0), falling_tide(), [], newcomer)
  expect_report(given, """
    A Night at Anchor
    22:00:00 to 23:00:00, in frames 0 to 1800, 2s apart

    {empty_anchorage}

    Spots for Latecomer (1 clear of 4 tried):
      spot                   verdict
      40 m east, 50 m north  aground in frame 515, at 22:17:10
      40 m east, 52 m north  aground in frame 515, at 22:17:10
      40 m east, 56 m north  aground in frame 515, at 22:17:10
      43 m east, 51 m north  clear
    Suggested spot: 43 m east, 51 m north
    """)
}

test "a rock that's deep enough, or beside her centerline, doesn't ground her" with scenarios {
  (top, east, least) = each((1.6, 40.0, "0.10"), (1.0, 43.0, "0.55"))
  given = anchorage(rock(top), falling_tide(), [anchored(sloop("Wren"), place(east, 51.0))])
  expect_report(given, """
    A Night at Anchor
    22:00:00 to 23:00:00, in frames 0 to 1800, 2s apart

    Boats:
      boat   chain  farthest out  most pull    hold  least under keel
      Wren  30.0 m        28.1 m      37 kg  400 kg            {least} m

    Close approaches (hulls under 5 m apart): none

    Dragging and grounding: none
    """)
}

test "a bar between two islets grounds her, though no sounding is on it" with scenarios {
  // The second islet is a cell to the northwest of the first.
  var islets = rock(-5.3)
  islets.depths_m[2][1] = -5.3
  newcomer = trying(sloop("Latecomer"), [place(51.5, 51.5)])
  given = anchorage(islets, falling_tide(wind_from: 45.0), [], newcomer)
  expect_report(given, """
    A Night at Anchor
    22:00:00 to 23:00:00, in frames 0 to 1800, 2s apart

    {empty_anchorage}

    Spots for Latecomer (0 clear of 1 tried):
      spot                       verdict
      51.5 m east, 51.5 m north  aground in frame 1415, at 22:47:10
    No spot can be suggested.
    """)
}

// A pinnacle at 16 m east, 20 m north, with 0.5 m over it.
fn needle() -> Seabed { pinnacle(2.0, 40, 6.0, rock: (8, 10), top: 0.5) }

test "a spot isn't suggested where she'd swing through a pinnacle" with scenarios {
  boat = Boat { ..sloop("Latecomer"), chain_m: 24.0 }
  given =
    anchorage(needle(), wind_shift(), [], trying(boat, [place(40.0, 40.0), place(60.0, 44.0)]))
  expect_report(given, """
    A Night at Anchor
    22:00:00 to 22:20:00, in frames 0 to 600, 2s apart

    {empty_anchorage}

    Spots for Latecomer (1 clear of 2 tried):
      spot                   verdict
      40 m east, 40 m north  aground in frame 91, at 22:03:02
      60 m east, 44 m north  clear
    Suggested spot: 60 m east, 44 m north
    """)
}

test "a boat that swings onto a pinnacle between two frames sticks on it" with scenarios {
  boat = Boat { ..sloop("Wren"), chain_m: 24.0 }
  given = anchorage(needle(), wind_shift(), [anchored(boat, place(40.0, 40.0))])
  expect_report(given, """
    A Night at Anchor
    22:00:00 to 22:20:00, in frames 0 to 600, 2s apart

    Boats:
      boat   chain  farthest out  most pull    hold  least under keel
      Wren  24.0 m        23.2 m     202 kg  400 kg           -0.10 m

    Close approaches (hulls under 5 m apart): none

    Dragging and grounding:
      boat  what     frames               time
      Wren  aground  91-600  22:03:02-22:20:00
    """)
}

test "a grounding of 3 mm prints as -0.01 m" with scenarios {
  given = anchorage(level(1.5, width: 200.0), steady(1h, wind: (15.0, 0.0)), [
    anchored(Boat { ..sloop("Wren"), draft_m: 1.503 }, place(50.0, 100.0)),
    anchored(Boat { ..sloop("Petrel"), draft_m: 1.5 }, place(100.0, 100.0)),
    anchored(Boat { ..sloop("Tern"), draft_m: 1.497 }, place(150.0, 100.0)),
  ])
  expect_report(given, """
    A Night at Anchor
    22:00:00 to 23:00:00, in frames 0 to 1800, 2s apart

    Boats:
      boat     chain  farthest out  most pull    hold  least under keel
      Wren    30.0 m        29.9 m     137 kg  400 kg           -0.01 m
      Petrel  30.0 m        29.8 m      37 kg  400 kg            0.00 m
      Tern    30.0 m        29.8 m      37 kg  400 kg            0.00 m

    Close approaches (hulls under 5 m apart): none

    Dragging and grounding:
      boat  what     frames               time
      Wren  aground  0-1800  22:00:00-23:00:00
    """)
}

// In a west wind and a current that sets north, the ebb uncovers a bank at 40 m east, 20 m north.
pub fn drying_bank() -> Scenario {
  seabed = Seabed {
    spacing_m: 20.0,
    depths_m: [
      [9.0, 9.0, 8.0, 8.0, 7.0],
      [7.0, 6.0, 6.0, 5.0, 5.0],
      [4.0, 3.0, -1.0, 2.0, 3.0],
      [2.0, 1.0, -0.5, 1.0, 2.0],
    ],
  }

  wind = (12.0, 270.0)
  current = (0.5, 0.0)
  weather: List<Reading> = [at("22:00", wind, current, tide: 2.0), at("23:00", wind, current)]
  anchorage(seabed, weather, [anchored(Boat { ..sloop("Wren"), chain_m: 25.0 }, place(25.0, 42.0))])
}

test "she lies clear of the drying bank" with scenarios {
  expect_report(drying_bank(), """
    A Night at Anchor
    22:00:00 to 23:00:00, in frames 0 to 1800, 2s apart

    Boats:
      boat   chain  farthest out  most pull    hold  least under keel
      Wren  25.0 m        23.4 m      25 kg  400 kg            5.03 m

    Close approaches (hulls under 5 m apart): none

    Dragging and grounding: none
    """)
}

test "each of two groundings gets a line, in a night that passes midnight" with scenarios {
  wind = (15.0, 0.0)
  weather: List<Reading> = [
    at("23:30", wind, tide: 1.0),
    at("23:50", wind, tide: 0.3),
    at("00:10", wind, tide: 1.0),
    at("00:30", wind, tide: 0.3),
  ]
  given =
    anchorage(level(1.0, width: 200.0), weather, [anchored(sloop("Wren"), place(100.0, 150.0))])
  expect_report(given, """
    A Night at Anchor
    23:30:00 to 00:30:00, in frames 0 to 1800, 2s apart

    Boats:
      boat   chain  farthest out  most pull    hold  least under keel
      Wren  30.0 m        29.9 m      37 kg  400 kg           -0.20 m

    Close approaches (hulls under 5 m apart): none

    Dragging and grounding:
      boat  what        frames               time
      Wren  aground    429-771  23:44:18-23:55:42
      Wren  aground  1629-1800  00:24:18-00:30:00
    """)
}

test "a dragging anchor stops on the far wall of a gully" with scenarios {
  row: List<Sounding> = List.filled_by(14, column => if column == 2 { 35.0 } else { 4.0 })
  gully = Seabed { spacing_m: 5.0, depths_m: [row, row] }
  given = anchorage(gully, steady(20s, wind: (25.0, 270.0)), [
    anchored(Boat { ..sloop("Petrel"), hold_kg: 90.0 }, place(2.0, 2.0)),
  ])
  expect_report(given, """
    A Night at Anchor
    22:00:00 to 22:00:20, in frames 0 to 10, 2s apart

    Boats:
      boat     chain  farthest out  most pull   hold  least under keel
      Petrel  30.0 m        29.6 m      90 kg  90 kg            2.50 m

    Close approaches (hulls under 5 m apart): none

    Dragging and grounding:
      boat    what          frames               time
      Petrel  drags 10.5 m    0-10  22:00:00-22:00:20
    """)
}

test "a lifted anchor counts as dragging, and she drifts off the chart" with scenarios {
  given = anchorage(level(12.0, width: 200.0), steady(5m, wind: (13.0, 0.0)), [
    anchored(Boat { ..sloop("Wren"), chain_m: 10.0 }, place(100.0, 60.0)),
  ])
  expect_report(given, """
    A Night at Anchor
    22:00:00 to 22:05:00, in frames 0 to 150, 2s apart

    Boats:
      boat   chain  farthest out  most pull    hold  least under keel
      Wren  10.0 m         0.0 m       0 kg  400 kg           10.50 m

    Close approaches (hulls under 5 m apart): none

    Dragging and grounding:
      boat  what                   frames               time
      Wren  drags 151.1 m           0-150  22:00:00-22:05:00
      Wren  anchor off the bottom   0-150  22:00:00-22:05:00
      Wren  off the chart          52-150  22:01:44-22:05:00
    """)
}
