// Reports of calms, of wind and current that cancel, and of the two ways to write north.
import random
import server/scenarios
import ./boat { Boat }
import ./main { empty_anchorage, expect_report }
import ./night { Reading }
import ./outcome { Outcome }
import ./picture
import ./reel { Reel }
import ./report
import ./samples { anchorage, anchored, at, doubtful_scenario, level, place, sloop, steady, trying }
import ./seabed { Seabed, Sounding }
import ./spells { Spell }
import ./what_if { WhatIf }

test "a southwesterly that dies away and comes back doesn't blow her south" with scenarios {
  water: List<List<Sounding>> = List.filled(3, List.filled(5, 6.0))
  beach: List<List<Sounding>> = [List.filled(5, -1.0)]
  given = anchorage(
    Seabed { spacing_m: 40.0, depths_m: water + beach },
    [at("21:00", wind: (12.0, 225.0)), at("23:00"), at("01:00", wind: (12.0, 225.0))],
    newcomer: trying(sloop("Latecomer"), [place(80.0, 40.0)]),
  )
  expect_report(given, """
    A Night at Anchor
    21:00:00 to 01:00:00, in frames 0 to 7200, 2s apart

    {empty_anchorage}

    Spots for Latecomer (1 clear of 1 tried):
      spot                   verdict
      80 m east, 40 m north  clear
    Suggested spot: 80 m east, 40 m north
    """)
}

test "calms before and after a wind don't bring two boats together" with scenarios {
  weather: List<Reading> = [
    at("21:00", wind: (14.0, 270.0)),
    at("22:00"),
    at("22:30"),
    at("23:30", wind: (16.0, 150.0)),
    at("00:30"),
  ]
  given = anchorage(level(5.0, width: 200.0), weather, [
    anchored(Boat { ..sloop("Wren"), follows_wind: 0.9, chain_m: 20.0 }, place(80.0, 100.0)),
    anchored(Boat { ..sloop("Petrel"), chain_m: 40.0 }, place(100.0, 88.0)),
  ])
  expect_report(given, """
    A Night at Anchor
    21:00:00 to 00:30:00, in frames 0 to 6300, 2s apart

    Boats:
      boat     chain  farthest out  most pull    hold  least under keel
      Wren    20.0 m        19.2 m      59 kg  400 kg            3.50 m
      Petrel  40.0 m        39.1 m      42 kg  400 kg            3.50 m

    Close approaches (hulls under 5 m apart): none

    Dragging and grounding: none
    """)
}

test "a calm start doesn't put her on a shore that nothing pushes her toward" with scenarios {
  given = anchorage(
    Seabed { spacing_m: 100.0, depths_m: [[8.0, 8.0], [-2.0, -2.0]] },
    [at("22:00", tide: 1.0), at("23:00", tide: 0.6), at("04:00", wind: (15.0, 180.0), tide: -1.0)],
    [anchored(sloop("Petrel"), place(50.0, 50.0))],
  )
  expect_report(given, """
    A Night at Anchor
    22:00:00 to 04:00:00, in frames 0 to 10800, 2s apart

    Boats:
      boat     chain  farthest out  most pull    hold  least under keel
      Petrel  30.0 m        29.8 m      37 kg  400 kg            3.48 m

    Close approaches (hulls under 5 m apart): none

    Dragging and grounding: none
    """)
}

test "two boats start alike where wind and current just cancel" with scenarios {
  weather = steady(1h, wind: (12.0, 90.0), current: (1.0, 90.0))
  given = anchorage(level(5.0, width: 200.0), weather, [
    anchored(sloop("Petrel"), place(100.0, 130.0)),
    anchored(Boat { ..sloop("Wren"), length_m: 11.0 }, place(100.0, 60.0)),
  ])
  expect_report(given, """
    A Night at Anchor
    22:00:00 to 23:00:00, in frames 0 to 1800, 2s apart

    Boats:
      boat     chain  farthest out  most pull    hold  least under keel
      Petrel  30.0 m        25.0 m       0 kg  400 kg            3.50 m
      Wren    30.0 m        25.0 m       0 kg  400 kg            3.50 m

    Close approaches (hulls under 5 m apart): none

    Dragging and grounding: none
    """)
}

test "after a calm start, each what-if goes by its own first push" with scenarios {
  given = anchorage(
    Seabed { spacing_m: 100.0, depths_m: [[-3.0, 6.0, 6.0], [-3.0, 6.0, 6.0], [-3.0, -3.0, -3.0]] },
    [at("22:00"), at("22:20"), at("22:40", wind: (15.0, 270.0))],
    [anchored(sloop("Petrel"), place(150.0, 160.0))],
    trying(Boat { ..sloop("Latecomer"), beam_m: 3.5 }, [place(143.0, 75.0), place(70.0, 140.0)]),
    [WhatIf { name: "easterly", wind_veer: 180.0 }],
  )
  expect_report(given, """
    A Night at Anchor
    22:00:00 to 22:40:00, in frames 0 to 1200, 2s apart

    Boats:
      boat     chain  farthest out  most pull    hold  least under keel
      Petrel  30.0 m        28.8 m      37 kg  400 kg            4.50 m

    Close approaches (hulls under 5 m apart): none

    Dragging and grounding: none

    Trouble in any night: none

    Spots for Latecomer (1 clear of 2 tried, in 2 nights):
      spot                    verdict
      143 m east, 75 m north  clear, with 81.7 m to the nearest boat
      70 m east, 140 m north  aground in frame 0, at 22:00:00 (easterly)
    Suggested spot: 143 m east, 75 m north
    On the forecast alone: 143 m east, 75 m north
    """)
}

test "a tide that turns right round gives the same spot, however north is written" with scenarios {
  dinghy = Boat {
    ..sloop("Wren"),
    length_m: 4.0,
    beam_m: 2.0,
    draft_m: 0.5,
    weight_kg: 300.0,
    chain_m: 8.0,
  }

  given = anchorage(
    Seabed { spacing_m: 100.0, depths_m: List.filled(3, List.filled(3, 5.0)) },
    [at("22:00", current: (1.0, each(0.0, 360.0))), at("23:00", current: (1.0, 180.0))],
    [anchored(dinghy, place(100.0, 100.0))],
    trying(sloop("Latecomer"), [place(88.0, 100.0), place(112.0, 100.0)]),
  )
  expect_report(given, """
    A Night at Anchor
    22:00:00 to 23:00:00, in frames 0 to 1800, 2s apart

    Boats:
      boat  chain  farthest out  most pull    hold  least under keel
      Wren  8.0 m         5.5 m       4 kg  400 kg            4.50 m

    Close approaches (hulls under 5 m apart): none

    Dragging and grounding: none

    Spots for Latecomer (2 clear of 2 tried):
      spot                     verdict
      88 m east, 100 m north   clear, with 8.7 m to the nearest boat
      112 m east, 100 m north  clear, with 9.5 m to the nearest boat
    Suggested spot: 112 m east, 100 m north
    """)
}

type Degrees = Int where 0 <= it <= 360

test "a calm's wind_from changes nothing in the report or the picture" (
  seed: u64,
  bearings: [Degrees; 3],
) {
  var given = doubtful_scenario(seed)
  if each(false, true) { given.what_ifs = [] }
  calms = each("0", "1", "2", "01", "12")
  var outputs = List<Text>()
  for is_turned in [false, true] {
    for i, edit reading in given.weather {
      if not calms.contains("{i}") { continue }
      reading.wind_knots = 0.0
      if is_turned { reading.wind_from = F64(bearings[i]) }
    }

    outcome = Outcome(given, shown: given.what_ifs.size)
    reel = Reel { frames: Spell { first: 0, last: 150 }, length: 20s }
    outputs.push(report.write(outcome) + picture.draw(outcome, reel))
  }

  expect outputs[0] == outputs[1]
}

test "writing north as 0 or as 360 gives the same night, report and picture" (seed: u64) {
  var rng = random.new(seed), given = doubtful_scenario(seed)
  for edit reading in given.weather {
    reading.wind_from = [0.0, 0.0, 180.0, reading.wind_from][rng.below(4)]
    reading.current_to = [0.0, 0.0, 180.0, reading.current_to][rng.below(4)]
    if rng.below(3) == 0 { reading.wind_knots = 0.0 }
  }

  var respelled = copy given
  for edit reading in respelled.weather {
    if reading.wind_from == 0.0 and rng.below(4) > 0 { reading.wind_from = 360.0 }
    if reading.current_to == 0.0 and rng.below(4) > 0 { reading.current_to = 360.0 }
  }

  shown = each(0, 1)
  (one, other) = (Outcome(given, shown), Outcome(respelled, shown))
  reel = Reel { frames: Spell { first: 0, last: 150 }, length: 20s }
  expect one.logbook.night.frames == other.logbook.night.frames
  expect report.write(one) == report.write(other)
  expect picture.draw(one, reel) == picture.draw(other, reel)
}
