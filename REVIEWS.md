# Reviews

## 2027-01-08, at 04867a0

One small bug, which needs a steep gully on the chart.

### What was tried

- The 28 given cases, which all match, and three stills in Chromium.
- 1,600 drawn scenarios with pictures, 600 of them at the ends of the ranges: no panic, NaN or bad
  XML. In the other 1,000, a scope matched its reported length as a fixed chain, and a what-if matched
  its weather written out. Each of 275 suggested spots was quiet for a boat that anchored there.
- 9,600 boats that dry out or swing onto a beach in a wind below their hold. None dragged, except on
  the flood, as NOTES.md allows.
- Odd names and times, misspelled and repeated fields, a file cut short or doubled, a pipe, `-o`
  through links to the scenario, and a full disk.
- Size: 150 boats take 14 s. A million soundings, 24 hours and 12 what-ifs in open water take 56 s.

### Bug: an anchor that drags into a gully jumps past it, to right under the bow

Run this with `-o gully.svg --from 9 --to 9`, and then with `--from 10 --to 10`:

    {"seabed": {"spacing_m": 5, "depths_m": [[4,4,35,4,4,4,4,4,4,4,4,4,4,4], [4,4,35,4,4,4,4,4,4,4,4,4,4,4]]},
     "weather": [
       {"time": "22:00", "wind_knots": 25, "wind_from": 270, "current_knots": 0, "current_to": 0, "tide_m": 0},
       {"time": "22:01", "wind_knots": 25, "wind_from": 270, "current_knots": 0, "current_to": 0, "tide_m": 0}],
     "boats": [{"name": "Petrel", "anchor": {"east": 2, "north": 2}, "length_m": 10, "beam_m": 3, "draft_m": 1.5,
       "weight_kg": 5000, "follows_wind": 0.5, "chain_m": 30, "chain_kg_per_m": 1.4, "hold_kg": 90}]}

**The right answer.** NOTES.md says that an anchor which drags into deeper water "slides on toward her
until the chain reaches it". In frame 10 her bow is 35.3 m east, and her 30 m of chain reaches the
anchor again on the gully's far wall, about 12.5 m east. It should stop there, with the chain taut.

**What the program did.** The anchor goes from 5.2 m east to 35.3 m east in that one frame, the last
20 m over level ground in 4 m of water. The side view has the chain hanging straight down, under
"DRAGGING" and a full 90 kg of pull. She then runs free for about half a minute on the slack, from an
anchor that's 23 m out of place. With `"scope": 4` and a gully 20 m deep, it jumps from 4.6 m to 20.6 m
in frame 9, and should stop at 12.0 m.

### For the owner to decide

Each of these follows from a rule or a limit in NOTES.md or README.md, but could mislead a class.

1. **The side view can draw far more chain than she has,** since the sag is solved for a level bottom.
   With rows of `[1,2,4,20,30,30,30]` 20 m apart, an anchor 40 m east and 4 knots from the west, "20 m
   of chain" is drawn 34 m long. It runs down the slope to a depth that it couldn't reach.
2. **Nothing says when a boat can't make her scope.** A newcomer with scope 5 and 12 m of chain, in
   10 m of water, gets "Suggested spot: …, on 12.0 m of chain", which is 1.2 to 1. A what-if's higher
   tide is as silent: scope 3 in 3 m gives 9 m, and is "clear" with 3 m more tide, at 1.5 to 1.
3. **The report can name more chain than she carries.** Give cove.json's Latecomer scope 5 and 100 ft
   (30.48 m), and she's told to anchor "on 30.5 m of chain". Kittiwake, with scope 5 and 60 ft
   (18.288 m), is listed at 18.3 m and drags from frame 14265. On a fixed 18.3 m it's 14263, so rule 14
   holds for the side view's length, and not quite for the report's.
4. **The grid can miss a small cove on a large chart.** Pad cove.json's chart with land to 100 by 100
   soundings, and its 10 clear spots become "0 clear of 400 tried". The report doesn't give the grid's
   spacing, which is then 99 m.
5. **A spot can be clear though her keel brushes a rock between frames.** A newcomer drawing 1.5 m swung
   across a single 1.45 m sounding on a 1 m grid, and was called clear for 17 of the rock's 21 places.
   At 1.3 m, all 21 were refused.
6. **A spot can be clear with her side on dry land,** since only the centerline is sounded. A boat of 7 m
   beam is clear with her centerline in 5 m of water, and 2 m from a quay that stands 3 m above it.
7. **One grounding can be logged as more than two.** A boat grazing a 3 in 1 bank on the ebb got 8 lines
   in 3 minutes. On cove.json's chart, 45 of 2,000 drawn fleets had a split, and no boat had two.
