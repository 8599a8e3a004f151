// The saved picture, as the viewer reads it back.
import format
import json
import server/scenarios { run_command, write_file }
import ./boat { Boat }
import ./drawing
import ./main { drawn, two_boats, two_boats_file, with_file, with_scenario }
import ./main_grounding { drying_bank, wren_on_a_rock }
import ./main_scope { each_spot_its_own_chain }
import ./main_what_ifs { backed_or_veered }
import ./model
import ./model_chart { Background, expect_seabed }
import ./model_picture {
  expect_frame, expect_whole, only, read_chart, read_dial, read_mark, side_hull, view_from_above,
}
import ./night { Reading }
import ./outcome { Outcome }
import ./picture
import ./position
import ./reel { Reel }
import ./samples {
  anchorage, anchored, any_scenario, at, doubtful_scenario, level, place, scoped_scenario, sloop,
  steady, trying,
}
import ./scenario { Scenario }
import ./seabed { Seabed, Sounding }
import ./spells { Spell }
import ./viewer { Picture }
import ./what_if { WhatIf }

fn still_at(frame: Int) -> Picture { Picture(drawn("--from {frame} --to {frame}")) }

type Frame = Int where 0 <= it <= 150

test "a still shows its frame of the night" (seed: u64, frame: Frame) with scenarios {
  given = any_scenario(seed)
  with_scenario(given, () => {
    still = still_at(frame)
    outcome = Outcome(given)
    expect_frame(still.at(none), outcome, frame)
    expect_seabed(still.at(none), outcome, frame)
  })
}

test "a still of a what-if shows that night, with the newcomer swinging in it" (
  seed: u64,
  frame: Frame,
) with scenarios {
  given = doubtful_scenario(seed)
  with_scenario(given, () => {
    still = Picture(drawn("--night odd --from {frame} --to {frame}"))
    outcome = Outcome(given, 1)
    expect_frame(still.at(none), outcome, frame)
    expect_seabed(still.at(none), outcome, frame)
  })
}

// Plays the frames from `first` to `last` in 20 seconds, and looks at every `stride`th. The seabed
// is slow to read, so that's only done in those that are a multiple of 30 from the first.
fn expect_animation(given: Scenario, first: Int, last: Int, stride: Int = 1) {
  outcome = Outcome(given)
  with_scenario(given, () => {
    animation = Picture(drawn("--from {first} --to {last} --seconds 20"))
    expect_frame(animation.at(none), outcome, first)
    for frame in first..=last by stride {
      // Key times are rounded to a millionth, so it looks that much later.
      progress = F64(frame - first) / F64(last - first) + 1e-6
      shapes = animation.at(20.0 * progress)
      expect_frame(shapes, outcome, frame)
      if (frame - first) % 30 == 0 { expect_seabed(shapes, outcome, frame) }
    }
  })
}

test "an animation shows each frame of the night in its turn" (seed: u64, ends: [Frame; 2])
    with scenarios {
  (first, last) = if ends[0] < ends[1] { (ends[0], ends[1]) } else { (0, 150) }
  expect_animation(any_scenario(seed), first, last)
}

fn deepened(depth: F64) -> Sounding { 3.0 * depth }

test "with a big tide over deep holes, every boat stays in sight" (seed: u64) with scenarios {
  var given = any_scenario(seed)
  for edit reading in given.weather { reading.tide_m *= 4.0 }
  given.seabed = Seabed {
    ..given.seabed,
    depths_m: given.seabed.depths_m.map(row => row.map(depth => deepened(depth))),
  }

  expect_animation(given, 0, 150, stride: 30)
}

type Degrees = Int where 0 <= it <= 360

test "the arrows follow a wind that dies away, and a current that reverses on any bearing" (
  seed: u64,
  bearing: Degrees,
) with scenarios {
  current = (1.5, F64(bearing))
  weather: List<Reading> = [
    at("22:00", wind: (20.0, F64(bearing)), current),
    at("22:01", current: (1.5, F64((bearing + 180) % 360))),
    at("22:02", wind: (10.0, 0.0), current),
  ]
  expect_animation(Scenario { ..any_scenario(seed), weather }, 0, 60, stride: 5)
}

test "a long night's animation keeps time to its end" with scenarios {
  expect_animation(two_boats(), 0, 7200, stride: 48)
}

test "both boats have a halo from the first logged frame, and not before" with scenarios {
  with_file(two_boats_file, () => {
    halo = "fill='{drawing.close_color}' fill-opacity"
    expect drawn("--from 6107 --to 6107").count(halo) == 0
    expect drawn("--from 6108 --to 6108").count(halo) == 2
  })
}

test "the timeline has the log's frames, and the instruments have the frame's weather"
    with scenarios {
  with_file(two_boats_file, () => {
    svg = drawn("--from 7200")
    expect svg.count("Meringue and Petrel: frames 6108-7200") == 2
    for words in ["wind from W", "10 kn", "current to W", "1.0 kn", "0.5 m", "02", ":00"] {
      expect svg.contains("<text>{words}</text>")
    }
  })
}

test "a boat on a rock is marked aground in both views, from the first logged frame"
    with scenarios {
  with_scenario(wren_on_a_rock(), () => {
    expect drawn("--from 514 --to 514").count("AGROUND") == 0

    svg = drawn("--from 515 --to 515")
    expect svg.count("AGROUND") == 2 and svg.contains("aground: frames 515-1800")
  })
}

test "a boat at the top edge of the view from above keeps her name and her warning" with scenarios {
  given = anchorage(level(5.0, width: 200.0), steady(1m, wind: (30.0, 180.0)), [
    anchored(Boat { ..sloop("Petrel"), hold_kg: 140.0 }, place(100.0, 130.0)),
    anchored(Boat { ..sloop("Wren"), length_m: 11.0 }, place(100.0, 60.0)),
  ])
  with_scenario(given, () => {
    expect run_command("night.json").stdout == """
      A Night at Anchor
      22:00:00 to 22:01:00, in frames 0 to 30, 2s apart

      Boats:
        boat     chain  farthest out  most pull    hold  least under keel
        Petrel  30.0 m        29.5 m     140 kg  140 kg            3.50 m
        Wren    30.0 m        29.5 m     180 kg  400 kg            3.50 m

      Close approaches (hulls under 5 m apart): none

      Dragging and grounding:
        boat    what          frames               time
        Petrel  drags 11.1 m    0-30  22:00:00-22:01:00

      """

    still = still_at(30)
    above = view_from_above(still.at(none))
    labels = above.filter(shape => shape.words == "Petrel" or shape.words == "DRAGGING")
    expect labels.size == 2
    for label in labels { expect_whole(above, label) }
  })
}

test "over a bottom that falls away, 20 m of chain is drawn 20 m long, and sags" with scenarios {
  given = anchorage(
    Seabed { spacing_m: 20.0, depths_m: List.filled(2, [1.0, 2.0, 4.0, 20.0, 30.0, 30.0, 30.0]) },
    steady(10m, wind: (4.0, 270.0)),
    [anchored(Boat { ..sloop("Petrel"), chain_m: 20.0 }, place(40.0, 10.0))],
  )
  with_scenario(given, () => {
    still = still_at(10)
    expect run_command("night.json").stdout == """
      A Night at Anchor
      22:00:00 to 22:10:00, in frames 0 to 300, 2s apart

      Boats:
        boat     chain  farthest out  most pull    hold  least under keel
        Petrel  20.0 m        17.9 m       3 kg  400 kg           16.84 m

      Close approaches (hulls under 5 m apart): none

      Dragging and grounding: none

      """

    shapes = still.at(none)
    hull = side_hull(shapes)
    chain = only(shapes, shape => {
      shape.panel == hull.panel and shape.name == "polyline" and shape.fill == "none"
    }).line

    scale = hull.transform.right.x / 10.0
    expect (model.line_length(chain) / scale).is_near(20.0, 0.2)

    straight = (hull.transform.origin - chain[0]).normalize_or_zero()
    expect chain.all(link => straight.cross(link - chain[0]) >= -0.1)
  })
}

test "a west wind's arrow points east, and a north-going current's points north" with scenarios {
  with_scenario(drying_bank(), () => {
    still = still_at(each(0, 1800))
    expect read_dial(still.at(none), "wind from W", "calm") is some(wind) and wind.x > 0.9999
    expect read_dial(still.at(none), "current to N", "slack") is some(current)
      and current.y > 0.9999
  })
}

test "a bank is under water at high tide, and sand at low" with scenarios {
  outcome = Outcome(drying_bank())
  with_scenario(drying_bank(), () => {
    frame = each(0, 1800)
    still = still_at(frame)
    surface = Background(still.at(none), outcome).at(drawing.xy(40.0, 20.0))
    expect if frame == 0 { surface is :water(_) } else { surface is :bank }
    expect_seabed(still.at(none), outcome, frame)
  })
}

test "6.0 is printed north of 3.0, in darker water" with scenarios {
  outcome = Outcome(drying_bank())
  with_scenario(drying_bank(), () => {
    still = still_at(each(0, 1800))
    background = Background(still.at(none), outcome)
    (north, south) = (drawing.xy(20.0, 40.0), drawing.xy(20.0, 20.0))
    for (place, words) in [(north, "6.0"), (south, "3.0")] {
      figures = background.figures.filter(figure => (figure.place - place).length() < 0.05)
      expect figures.size == 1 and figures[0].words == words
    }

    expect background.at(north) is :water(darker)
      and background.at(south) is :water(lighter)
      and darker < lighter
  })
}

test "an animation uncovers that bank as the tide falls" with scenarios {
  expect_animation(drying_bank(), 0, 1800, stride: 90)
}

test "at slack water, the current has no arrow" with scenarios {
  with_file(two_boats_file, () => {
    expect read_dial(still_at(3600).at(none), "current to", "slack") is none
  })
}

// `wanted` has the legend's words for each spot's mark, in the first frame of one of the nights.
fn expect_marks(given: Scenario, shown: Int, wanted: List<Text>) {
  newcomer = given.newcomer else panic("no newcomer")
  with_scenario(given, () => {
    still = Picture(drawn("--night {given.night_names()[shown]} --to 0"))
    shapes = still.at(none)
    chart = read_chart(view_from_above(shapes), Outcome(given, shown))
    marks =
      newcomer.spots.map(spot => read_mark(shapes, chart, spot.position().point()) else "no mark")
    expect marks == wanted
  })
}

test "a spot that only a what-if refuses has the third mark, whichever night is shown"
    with scenarios {
  expect_marks(backed_or_veered(), each(0..3), [
    "clear spot",
    "clear spot",
    "refused by a what-if",
    "refused spot",
  ])
}

test "a what-if's tide neither hides a mark nor shows one ashore" with scenarios {
  // The spots are in 8 m, in 3 m, in 1 m and on the beach.
  given = anchorage(
    Seabed { spacing_m: 400.0, depths_m: [[-2.0, -2.0], [14.0, 14.0]] },
    steady(1m, wind: (15.0, 270.0)),
    [anchored(sloop("Wren"), place(100.0, 100.0))],
    trying(sloop("Latecomer"), [150.0, 275.0, 325.0, 375.0].map(north => place(200.0, north))),
    [WhatIf { name: "low", tide_change_m: -5.0 }, WhatIf { name: "high", tide_change_m: 5.0 }],
  )
  expect_marks(given, each(0..3), ["clear spot", "refused by a what-if", "refused spot", "no mark"])
}

test "the veered night's picture has its name, a wind from 300° and no close approach"
    with scenarios {
  with_scenario(backed_or_veered(), () => {
    svg = drawn("--night VEERED")
    animation = Picture(svg)
    expect read_dial(animation.at(0.0), "wind from NW", "calm") is some(wind)
      and wind.dot(position.toward(120.0)) > 0.9999
    expect svg.count(">A wind shift (Veered)<") == 2 and svg.contains("0 close approaches")
    expect not svg.contains("Petrel and Meringue") and svg.contains("at 22:26:12 (Veered)</title>")

    outcome = Outcome(backed_or_veered(), 2)
    for frame in 0..=900 by 100 {
      expect_frame(animation.at(60.0 * (F64(frame) / 900.0 + 1e-6)), outcome, frame)
    }
  })
}

test "the picture has the chain that's let out, however much more she carries" with scenarios {
  given = each_spot_its_own_chain()
  var carrying_more = copy given
  if edit carrying_more.newcomer is some(newcomer) { newcomer.boat.value.chain_m = 2000.0 }
  with_scenario(given, () => {
    svg = drawn("--to 0")
    expect svg.contains(">20 m of chain<") and svg.contains(">30 m of chain<")
    expect_frame(Picture(svg).at(none), Outcome(given), 0)

    write_file("night.json", json.encode(carrying_more))
    expect drawn("--to 0") == svg
  })
}

test "with one spot, the picture is that of boats who carry just what they let out" (
  seed: u64,
  frame: Frame,
) {
  var scoped = scoped_scenario(seed)
  if edit scoped.newcomer is some(newcomer) { newcomer.spots.truncate(1) }

  var fixed = copy scoped
  for edit listed in fixed.boats {
    boat = model.with_fixed_chain(scoped, listed.boat.value, listed.anchor.position())
    listed.boat = format.Flat { value: boat }
  }

  if edit fixed.newcomer is some(newcomer) {
    boat = model.with_fixed_chain(scoped, newcomer.boat.value, newcomer.spots[0].position())
    newcomer.boat = format.Flat { value: boat }
  }

  (one, other) = (Outcome(scoped, shown: 1), Outcome(fixed, shown: 1))
  reel = Reel { frames: Spell { first: frame, last: frame }, length: 1s }
  expect one.logbook.fleet == other.logbook.fleet
    and picture.draw(one, reel) == picture.draw(other, reel)
}

test "a name can't add markup to the picture" with scenarios {
  var given = two_boats()
  given.boats[1].boat.value.name = "<script>&"
  with_scenario(given, () => {
    svg = drawn("--to 0")
    expect svg.contains("&lt;script&gt;&amp;") and not svg.contains("<script")
  })
}

test "a what-if's name can't add markup to the picture" with scenarios {
  var given = backed_or_veered()
  given.what_ifs[1].name = "<script>&"
  with_scenario(given, () => {
    svg = drawn("--night <script>& --to 0")
    expect svg.count("(&lt;script&gt;&amp;)") == 3 and not svg.contains("<script")
  })
}
