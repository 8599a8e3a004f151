# A Night at Anchor

Anchored boats don't all swing together. Give this command a chart, a night of wind and tide, and
some boats. It reports who comes close, drags or grounds, and where one more boat could fit, and it
draws the night as an animated SVG, from above and from the side. It's for teaching, and not for
choosing a real berth.

## Running it

Build it, and run it on a scenario:

    stet build
    tmp/main examples/two-boats.json

That prints:

    Wind against tide
    22:00:00 to 02:00:00, in frames 0 to 7200, 2s apart

    Boats:
      boat       chain  farthest out  most pull    hold  least under keel
      Meringue  30.0 m        28.9 m      64 kg  700 kg            4.94 m
      Petrel    30.0 m        28.8 m      69 kg  600 kg            3.84 m

    Close approaches (hulls under 5 m apart):
      boat      neighbor     frames               time   closest
      Meringue  Petrel    6108-7200  01:23:36-02:00:00  touching

    Dragging and grounding: none

    Spots for Latecomer (1 clear of 3 tried):
      spot                    verdict
      80 m east, 55 m north   close to Meringue in frame 6844, at 01:48:08
      150 m east, 45 m north  clear, with 28.0 m to the nearest boat
      190 m east, 50 m north  swings off the chart in frame 0, at 22:00:00
    Suggested spot: 150 m east, 45 m north

Frames are 2 seconds apart, and count from 0. With `-o`, it also saves the animation, which you can
open in a browser. That plays in a minute and repeats. The second command here slows down one part of
it, and the third makes a still:

    tmp/main examples/cove.json -o cove.svg
    tmp/main examples/cove.json -o meeting.svg --from 10500 --to 12000 --seconds 20
    tmp/main examples/cove.json -o squall.svg --from 14400 --to 14400

It exits with 1 for a mistake in the scenario, 2 for a wrong option or a file that can't be read,
and 3 if its output can't be written.

## The scenario

A scenario is a JSON file, and [examples/two-boats.json](examples/two-boats.json) is a short one to
copy. Places are `east` and `north`, in meters from the chart's southwest corner. Times are on a 24-hour
clock, and run on past midnight. So write ten at night as 22:00, since 10:00 to 02:00 is 16 hours.

| Field | What it holds |
|-|-|
| `title` | An optional heading for the report and the picture. |
| `close_m` | Hulls with less water than this between them are close. It's 5 if left out. |
| `seabed` | `depths_m` is a grid of depths below chart datum, `spacing_m` apart, with north at the top. Land is negative. |
| `weather` | Two or more readings, in order and within 24 hours. Each has a `time`, `wind_knots`, `wind_from`, `current_knots`, `current_to` and `tide_m` above datum. Bearings are in degrees, and north is 0 or 360. At 0 knots, `wind_from` is needed but has no effect. |
| `boats` | Each has a `name`, `anchor`, `length_m`, `beam_m`, `draft_m`, `weight_kg`, `chain_m`, `chain_kg_per_m`, `hold_kg` and `follows_wind`, and may have a `scope`. |
| `newcomer` | An optional boat with no `anchor`, and the `spots` to try. With no spots, a grid of a few hundred is tried. |
| `what_ifs` | Up to 12 ways in which the forecast may be wrong, if you want any. They're described below. |

`follows_wind` runs from 0, for a deep keel that lies to the current, to 1, for a light catamaran.
Every boat feels both: a knot of current pushes as hard as 24 knots of wind at 0, 12 at 0.5 and 6
at 1. [NOTES.md](NOTES.md) has the model's other rules.

A spot is clear if the newcomer would never be aground, close to another boat, dragging or off the
chart there. Its room is her least gap to another boat. The roomiest clear spot is suggested, or the
first that's tried in a tie.

## Limits and guesses

A boat sticks on any ground that would leave her more than 10 cm short, even if she'd cross it between
two frames. But a lighter brush between frames may go unlogged, and close approaches are judged only in
frames.

The grid spreads its few hundred spots over the whole chart, land included, so it can miss a small cove
on a large chart. If so, list the spots yourself, or trim the chart.

Two of the rules are guesses, and a real boat could do otherwise:

- The scenario can't say where a boat lay before the night. With no push in the first frame, she starts
  facing the first push that she feels in that night, and lies back from it with no pull on her chain.
  With no push all night, she faces north. Wind and current that just cancel are no push.
- When the push comes from dead astern, as when the tide turns right round in a calm, she could swing
  either way. Here she turns clockwise.

## Letting out chain by scope

Any boat, or the newcomer, may have a `scope` from 1 to 20. Her `chain_m` is then the chain that she
carries. With no scope, she lets it all out.

She lets out her scope times the depth where she drops her anchor, at the forecast's highest tide.
The depth is taken to the millimeter, and the length is rounded up to a whole meter. It's at least 1 m,
and never more than she carries. She keeps it all night, even if she drags, and it's the same in every
what-if. The "chain" column and the side views give that length.

The newcomer lets out the length for whichever spot is being tried. Give cove.json's Latecomer
`"chain_m": 60, "scope": 4`, and the report ends:

    Suggested spot: 159 m east, 137 m north, on 19.0 m of chain

## What if the forecast is wrong?

Each what-if is another whole night, with the same chart, boats and times. It has a `name`, and any of
these changes to the forecast's weather in every frame. None may take a reading out of its range.

| Field | Range | Change |
|-|-|-|
| `wind_veer` | -180 to 180 | Turns the wind clockwise, in degrees. |
| `wind_factor` | 0 to 3 | Multiplies its speed. |
| `wind_late_minutes` | whole, -360 to 360 | Blows the wind of that many minutes earlier, or that of the night's first or last frame. Current and tide keep their times. |
| `current_factor` | 0 to 3 | Multiplies the current's speed. |
| `tide_change_m` | -5 to 5 | Is added to the tide. |

[examples/wind-shift.json](examples/wind-shift.json) has two:

    "what_ifs": [
      {"name": "backed", "wind_veer": -40},
      {"name": "veered", "wind_veer": 30}
    ]

A spot is then clear only if it's clear in every night, and its room is the least in any. A refusal is
from the first night that has one, even if a later night's trouble comes sooner. The report ends:

    Trouble in any night:
      boat    what               nights
      Petrel  close to Meringue  forecast, backed

    Spots for Latecomer (1 clear of 3 tried, in 3 nights):
      spot                    verdict
      95 m east, 150 m north  clear, with 24.1 m to the nearest boat
      130 m east, 37 m north  swings off the chart in frame 786, at 22:26:12 (veered)
      60 m east, 125 m north  close to Petrel in frame 0, at 22:00:00 (forecast)
    Suggested spot: 95 m east, 150 m north
    On the forecast alone: 130 m east, 37 m north

The picture and the first three tables show the forecast, unless you name another night. The rest of
the report stays the same. In the picture, a yellow diamond marks each spot that only a what-if refuses.

    tmp/main examples/wind-shift.json --night veered -o veered.svg

Each what-if simulates the boats again, and the newcomer at each spot that's still clear. Four of them
add about a third to cove.json's time. They add more in an open anchorage, where most spots are clear.

## What's proved

`stet prove` shows that these hold in every frame, in the forecast's night and in each what-if's:

- Each night is simulated from the scenario as it's given, and the report and the picture are both
  given the same night to show.
- No boat lets out more chain than she carries. She lets out the length that's described above, and
  swings just as she would with no scope and that exact length, which the report rounds to one decimal.
- No bow is farther from its anchor than its chain can reach in the depth over that anchor.
- An anchor is lifted just when the chain doesn't reach the bottom. On the bottom, it moves only when
  it's logged as dragging. The pull is then its stated hold, and is never more.
- Each close approach is logged exactly once, with both boats and its first and last frame, and nothing
  else is. An approach isn't over until the boats have been 5 cm clear of the limit.
- A boat's least under keel is the least of all her frames, and her groundings are just the runs of
  frames in which that water is below zero.
- The newcomer is tried at every spot. Each verdict is true of her nights there, and a spot is
  suggested whenever one is clear. That spot, and the one "on the forecast alone", are chosen as
  described above.
- Adding a what-if never clears a spot, gives it more room, or changes another night's log.
- The weather between two readings is the same whatever a calm's `wind_from` is, and whether north is
  written as 0 or 360.

The proofs have four limits:

- They take the program's own measurements as true, such as the gap between two hulls, the shallowest
  point under a keel and the pull on a chain.
- They say nothing of what happens between two frames.
- They don't cover reading the scenario, printing the report or drawing the picture.
- They don't rule out a crash, since some indexes and number ranges are checked only as it runs.

## What's only tested

`stet test --scripts` checks the rest. Much of it is compared, on random scenarios, with the slow and
plain versions in `src/model*.tests`.

- The measurements are only tested, and so are the weather in each frame, the grid, and how ties
  between round numbers fall.
- So is the physics. The tests check a chain's sag, where a boat starts, which way she turns, and where
  a sliding anchor stops. They also check that she sticks at 10 cm, and passes over no ground that she'd
  stick on. The forces of air and water are rules of thumb.
- An anchor is proved to drag just when its hold couldn't stop the boat, but only for one move by
  itself. Through a whole night, that's only tested.
- Reading the scenario is tested with good and bad files, and every line of the report is compared with
  the plain version's. Tests also check that a calm's `wind_from`, and north as 360, change nothing in
  the report or the picture.
- Pictures are read back by a small viewer, and not by a browser. It checks that the boats, warnings,
  spots, instruments and seabed are those of the night. Whether a name fits is judged by the widest
  letters of common fonts. The length of the side view's chain, and its way over the bottom, are tested
  too.
