# A Night at Anchor

Anchored boats don't all swing together. Give this command a chart, a night of wind and tide, and
some boats. It reports who comes close, drags or grounds, and where one more boat could fit, and it
draws the night as an animated SVG, from above and from the side. It's for teaching, and not for
choosing a real berth.

    stet build
    tmp/main examples/two-boats.json            # prints the report
    tmp/main examples/cove.json -o cove.svg     # also saves the animation, to open in a browser

The first report includes:

    Close approaches (hulls under 5 m apart):
      boat      neighbor     frames               time   closest
      Meringue  Petrel    6108-7200  01:23:36-02:00:00  touching

Frames are 2 seconds apart, and count from 0. The animation plays in a minute and repeats. To slow
down one part of it, or to make a still:

    tmp/main examples/cove.json -o meeting.svg --from 10500 --to 12000 --seconds 20
    tmp/main examples/cove.json -o squall.svg --from 14400 --to 14400

It exits with 1 for a mistake in the scenario, 2 for a wrong option or a file that can't be read,
and 3 if its output can't be written.

## The scenario

It's a JSON file, and [examples/two-boats.json](examples/two-boats.json) is a short one to copy.
Places are `east` and `north`, in meters from the chart's southwest corner.

| Field | What it holds |
|-|-|
| `title` | Optional. |
| `close_m` | Hulls with less water than this between them are close. It's 5 if left out. |
| `seabed` | `depths_m` is a grid of depths below chart datum, `spacing_m` apart, with north at the top. Land is negative. |
| `weather` | Two or more readings, in order and within 24 hours. Each has a `time`, `wind_knots`, `wind_from`, `current_knots`, `current_to` and `tide_m` above datum. Bearings are in degrees. |
| `boats` | Each has a `name`, `anchor`, `length_m`, `beam_m`, `draft_m`, `weight_kg`, `chain_m`, `chain_kg_per_m`, `hold_kg` and `follows_wind`. |
| `newcomer` | Optional. A boat with no `anchor`, and the `spots` to try. With no spots, a grid of a few hundred is tried. |

`follows_wind` runs from 0, for a deep keel that lies to the current, to 1, for a light catamaran.
Every boat feels both: a knot of current pushes as hard as 24 knots of wind at 0, 12 at 0.5 and 6
at 1. [NOTES.md](NOTES.md) has the model's other rules.

## What's proved

These hold in every frame of any night that the program finishes simulating.

- No bow is farther from its anchor than its chain can reach in the depth over that anchor.
- At a suggested spot, the newcomer is never aground or close to another boat. A spot is suggested
  whenever one of those tried is clear of that, and of dragging and the chart's edge.
- Each close approach is in the log exactly once, with both boats and its first and last frame, and
  nothing else is.

## What's only tested

- The measurements that those proofs rest on: the depth at a place, the water under a keel, and the
  gap between two hulls. The least water under a keel is compared with 10,000 soundings from bow to
  stern, on drawn rocky charts, for boats of any length and heading.
- The physics. The sag is compared with a chain of 1,000 separate links, and an anchor is tested to
  drag only at its hold. The forces of air and water are rules of thumb.
- That the suggestion is the roomiest clear spot.
- Reading the scenario, and turning the results into the report and the picture.
