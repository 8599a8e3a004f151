# A Night at Anchor

Anchored boats don't all swing together. Give this command a chart, a night of wind and tide, and
some boats. It reports who comes close, drags or grounds, and where one more boat could fit, and it
draws the night as an animated SVG, from above and from the side. It's for teaching, and not for
choosing a real berth.

    stet build
    tmp/main examples/two-boats.json            # prints the report
    tmp/main examples/cove.json -o cove.svg     # also saves the animation, to open in a browser

The first report includes:

    Close approaches (hulls under 5 m apart):
      boat      neighbor     frames               time   closest
      Meringue  Petrel    6108-7200  01:23:36-02:00:00  touching

Frames are 2 seconds apart, and count from 0. The animation plays in a minute and repeats. To slow
down one part of it, or to make a still:

    tmp/main examples/cove.json -o meeting.svg --from 10500 --to 12000 --seconds 20
    tmp/main examples/cove.json -o squall.svg --from 14400 --to 14400

It exits with 1 for a mistake in the scenario, 2 for a wrong option or a file that can't be read,
and 3 if its output can't be written.

## The scenario

It's a JSON file, and [examples/two-boats.json](examples/two-boats.json) is a short one to copy.
Places are `east` and `north`, in meters from the chart's southwest corner.

| Field | What it holds |
|-|-|
| `title` | Optional. |
| `close_m` | Hulls with less water than this between them are close. It's 5 if left out. |
| `seabed` | `depths_m` is a grid of depths below chart datum, `spacing_m` apart, with north at the top. Land is negative. |
| `weather` | Two or more readings, in order and within 24 hours. Each has a `time`, `wind_knots`, `wind_from`, `current_knots`, `current_to` and `tide_m` above datum. Bearings are in degrees, and north is 0 or 360. At 0 knots, `wind_from` is needed but has no effect. |
| `boats` | Each has a `name`, `anchor`, `length_m`, `beam_m`, `draft_m`, `weight_kg`, `chain_m`, `chain_kg_per_m`, `hold_kg` and `follows_wind`, and may have a `scope`. |
| `newcomer` | Optional. A boat with no `anchor`, and the `spots` to try. With no spots, a grid of a few hundred is tried. |
| `what_ifs` | Optional. Up to 12 ways in which the forecast may be wrong. See below. |

`follows_wind` runs from 0, for a deep keel that lies to the current, to 1, for a light catamaran.
Every boat feels both: a knot of current pushes as hard as 24 knots of wind at 0, 12 at 0.5 and 6
at 1. [NOTES.md](NOTES.md) has the model's other rules.

A boat sticks on any ground that would leave her more than 10 cm short, even if she'd cross it between
two frames. There are two limits. A lighter brush between frames may go unlogged, and close approaches
are judged only in frames.

Two of the rules are guesses, and a real boat could do otherwise:

- The scenario can't say where a boat lay before the night. With no push in the first frame, she starts
  facing the first push that she feels in that night, and lies back from it with no pull on her chain.
  With no push all night, she faces north. Wind and current that just cancel are no push.
- When the push comes from dead astern, as when the tide turns right round in a calm, she could swing
  either way. Here she turns clockwise.

## Letting out chain by scope

Any boat, or the newcomer, may have a `scope` from 1 to 20. Her `chain_m` is then the chain that she
carries. With no scope, she lets it all out.

She lets out her scope times the depth where she drops her anchor, at the forecast's highest tide.
The depth is taken to the millimeter, and the length is rounded up to a whole meter. It's at least 1 m,
and never more than she carries. She keeps it all night, even if she drags, and it's the same in every
what-if. The "chain" column and the side views give that length.

The newcomer lets out the length for whichever spot is being tried. Give cove.json's Latecomer
`"chain_m": 60, "scope": 4`, and the report ends:

    Suggested spot: 159 m east, 137 m north, on 19.0 m of chain

## What if the forecast is wrong?

Each what-if is another whole night, with the same chart, boats and times. It has a `name`, and any of
these changes to the forecast's weather in every frame. None may take a reading out of its range.

| Field | Range | Change |
|-|-|-|
| `wind_veer` | -180 to 180 | Turns the wind clockwise, in degrees. |
| `wind_factor` | 0 to 3 | Multiplies its speed. |
| `wind_late_minutes` | whole, -360 to 360 | Blows the wind of that many minutes earlier, or that of the night's first or last frame. Current and tide keep their times. |
| `current_factor` | 0 to 3 | Multiplies the current's speed. |
| `tide_change_m` | -5 to 5 | Is added to the tide. |

[examples/wind-shift.json](examples/wind-shift.json) has two:

    "what_ifs": [
      {"name": "backed", "wind_veer": -40},
      {"name": "veered", "wind_veer": 30}
    ]

A spot is then clear only if it's clear in every night, and its room is the least in any. The report
ends:

    Trouble in any night:
      boat    what               nights
      Petrel  close to Meringue  forecast, backed

    Spots for Latecomer (1 clear of 3 tried, in 3 nights):
      spot                    verdict
      95 m east, 150 m north  clear, with 24.1 m to the nearest boat
      130 m east, 37 m north  swings off the chart in frame 786, at 22:26:12 (veered)
      60 m east, 125 m north  close to Petrel in frame 0, at 22:00:00 (forecast)
    Suggested spot: 95 m east, 150 m north
    On the forecast alone: 130 m east, 37 m north

The picture and the first three tables show the forecast, unless you name another night. In the
picture, a yellow diamond marks each spot that only a what-if refuses.

    tmp/main examples/wind-shift.json --night veered -o veered.svg

Each what-if simulates the boats again, and the newcomer at each spot that's still clear. Four of them
add about a third to cove.json's time. They add more in an open anchorage, where most spots are clear.

## What's proved

These hold in every frame, in the forecast's night and in each what-if's.

The nights:

- Each night is made from the scenario's chart and weather, and its own what-if. Each boat starts at
  her own anchor, and the scenario's `close_m` is the limit throughout. The report and the picture
  are both given the same night to show.
- A calm's `wind_from` makes no difference to the weather between it and the reading before or after.
  Nor does writing north as 360 in place of 0, even if a what-if veers it. That the whole report and
  picture are then the same is only tested.
- Adding a what-if never clears a spot, gives it more room, or changes another night's log.

Chains and anchors:

- No boat lets out more chain than she carries, or less than 1 m. With no scope, she lets it all out.
- With a scope, she lets out the fewest whole meters that give that scope, or else all that she
  carries. That goes by the depth at her anchor at the forecast's highest tide, so it's the same in
  every night. How an exact tie is rounded is only tested.
- A boat with a scope swings just as she would with no scope, and with the length that she let out as
  her `chain_m`. That's the exact length, which the report rounds to one decimal.
- No bow is farther from its anchor than its chain can reach in the depth over that anchor.
- An anchor is lifted just when the chain doesn't reach the bottom where it lay. On the bottom, it
  moves only when it's logged as dragging. The pull is then its stated hold, and is never more.
- An anchor drags just when a pull of its hold couldn't stop the boat. That's proved for one move by
  itself. That it holds through a whole night is only tested.

Close approaches and groundings:

- Each close approach is in the log exactly once, with both boats and its first and last frame, and
  nothing else is. Two boats aren't logged again until they've been 5 cm clear of the limit.
- A boat's least under keel is the least of all her frames. Her groundings are just the unbroken
  runs of frames in which that water is below zero.
- The depth at a place is the weighted mean of the four soundings around it. The water under a keel
  is such a depth, plus that frame's tide, less her draft.

The newcomer:

- She's tried at every listed spot, or else at every spot of the grid.
- At a spot that's called clear, she's never aground, close to another boat, dragging or off the
  chart in any night. Its room is her least gap to another boat in any night.
- A refusal names the first night and frame in which she has any such trouble, and a trouble that
  she has then.
- A spot is suggested whenever one is clear. It's the roomiest, or the first tried in a tie. The spot
  "on the forecast alone" is chosen in the same way, from that one night.

The proofs have four limits:

- They take the program's own measurements as true, such as the gap between two hulls, the shallowest
  point under a keel and the pull on a chain. Those are only tested.
- They say nothing of what happens between two frames.
- They don't cover reading the scenario, printing the report or drawing the picture.
- They don't rule out a crash, since some indexes and number ranges are checked only as it runs.

## What's only tested

Most of these are compared, on drawn scenarios, with slow and plain versions in `src/model*.tests`.

- The measurements: finding the shallowest point under a keel, the gap between two hulls, whether a
  boat is on the chart, the weather in each frame, and laying out the grid. The water under a keel
  is compared with 10,000 soundings from bow to stern, and gaps are tried for boats of 1 to 500 m.
  Ties between round numbers are tried exactly, and a millimeter to each side.
- The physics, which decides what pull a boat needs, how hard the bottom holds her and how far an
  anchor slides. The sag is compared with a chain of 1,000 separate links. Among rocks and holes,
  each frame's bow and anchor are checked against the pull, and a boat has to stick at 10 cm and stay
  put. The forces of air and water are rules of thumb.
- Where a boat starts after a lull of any length, and that she turns clockwise from dead astern, which
  is tried for every tenth of a degree.
- That an anchor which drags out of her chain's reach stops at the first place that's in reach again.
  Its way is gone over in steps of 1 cm, among rocks, holes and gullies.
- That no boat passes over ground that she'd stick on. Moves through reefs are gone over in steps of
  2 cm or less. A rock that's put in her way has to stop her in that frame if she'd be more than 10 cm
  short, and to leave her alone if it's deep enough. Needles and cliffs are tried too.
- That a length which is whole on paper isn't rounded up, for every scope in tenths and depths to 15 m,
  and that a depth halfway between two millimeters is.
- That the report and the side views give the length that she let out.
- How a what-if changes the weather, which is compared frame by frame with the forecast's.
- Reading the scenario, finding the night that's named, picking out each boat's rows for "Trouble in
  any night", and writing the report. Every line of the report is compared with the plain version's.
- That the picture shows the same night. Saved stills and animations are played by a small viewer,
  and not by a browser. Each boat's place, heading, anchor and warnings are read back from above, to
  within half a pixel each way and about half a degree. The side views, the spots' marks, the
  timeline's bars, the wind's graph, the clock and the arrows for wind and current are read back too.
  So are the chart's printed depths, and, to within 6 pixels, its banks and that deeper water is darker.
- That names and warnings are whole in the view from above, at all four edges. Their size is taken from
  the widest letters of common fonts, and isn't measured in a browser.
- That the chain in a side view is never drawn over 2% too long, unless it's straight, and goes over the
  drawn bottom if it's long enough to.
