# Reviews

## 2027-01-08, at 04867a0

One small bug, which needs a steep gully on the chart.

### What was tried

- The 28 given cases, which all match, and three stills in Chromium.
- 1,600 drawn scenarios with pictures, 600 of them at the ends of the ranges: no panic, NaN or bad
  XML. In the other 1,000, a scope matched its reported length as a fixed chain, and a what-if matched
  its weather written out. Each of 275 suggested spots was quiet for a boat that anchored there.
- 9,600 boats that dry out or swing onto a beach in a wind below their hold. None dragged, except on
  the flood, as NOTES.md allows.
- Odd names and times, misspelled and repeated fields, a file cut short or doubled, a pipe, `-o`
  through links to the scenario, and a full disk.
- Size: 150 boats take 14 s. A million soundings, 24 hours and 12 what-ifs in open water take 56 s.

### Bug: an anchor that drags into a gully jumps past it, to right under the bow

Run this with `-o gully.svg --from 9 --to 9`, and then with `--from 10 --to 10`:

    {"seabed": {"spacing_m": 5, "depths_m": [[4,4,35,4,4,4,4,4,4,4,4,4,4,4], [4,4,35,4,4,4,4,4,4,4,4,4,4,4]]},
     "weather": [
       {"time": "22:00", "wind_knots": 25, "wind_from": 270, "current_knots": 0, "current_to": 0, "tide_m": 0},
       {"time": "22:01", "wind_knots": 25, "wind_from": 270, "current_knots": 0, "current_to": 0, "tide_m": 0}],
     "boats": [{"name": "Petrel", "anchor": {"east": 2, "north": 2}, "length_m": 10, "beam_m": 3, "draft_m": 1.5,
       "weight_kg": 5000, "follows_wind": 0.5, "chain_m": 30, "chain_kg_per_m": 1.4, "hold_kg": 90}]}

**The right answer.** NOTES.md says that an anchor which drags into deeper water "slides on toward her
until the chain reaches it". In frame 10 her bow is 35.3 m east, and her 30 m of chain reaches the
anchor again on the gully's far wall, about 12.5 m east. It should stop there, with the chain taut.

**What the program did.** The anchor goes from 5.2 m east to 35.3 m east in that one frame, the last
20 m over level ground in 4 m of water. The side view has the chain hanging straight down, under
"DRAGGING" and a full 90 kg of pull. She then runs free for about half a minute on the slack, from an
anchor that's 23 m out of place. With `"scope": 4` and a gully 20 m deep, it jumps from 4.6 m to 20.6 m
in frame 9, and should stop at 12.0 m.

### For the owner to decide

Each of these follows from a rule or a limit in NOTES.md or README.md, but could mislead a class.

1. **The side view can draw far more chain than she has,** since the sag is solved for a level bottom.
   With rows of `[1,2,4,20,30,30,30]` 20 m apart, an anchor 40 m east and 4 knots from the west, "20 m
   of chain" is drawn 34 m long. It runs down the slope to a depth that it couldn't reach.
2. **Nothing says when a boat can't make her scope.** A newcomer with scope 5 and 12 m of chain, in
   10 m of water, gets "Suggested spot: …, on 12.0 m of chain", which is 1.2 to 1. A what-if's higher
   tide is as silent: scope 3 in 3 m gives 9 m, and is "clear" with 3 m more tide, at 1.5 to 1.
3. **The report can name more chain than she carries.** Give cove.json's Latecomer scope 5 and 100 ft
   (30.48 m), and she's told to anchor "on 30.5 m of chain". Kittiwake, with scope 5 and 60 ft
   (18.288 m), is listed at 18.3 m and drags from frame 14265. On a fixed 18.3 m it's 14263, so rule 14
   holds for the side view's length, and not quite for the report's.
4. **The grid can miss a small cove on a large chart.** Pad cove.json's chart with land to 100 by 100
   soundings, and its 10 clear spots become "0 clear of 400 tried". The report doesn't give the grid's
   spacing, which is then 99 m.
5. **A spot can be clear though her keel brushes a rock between frames.** A newcomer drawing 1.5 m swung
   across a single 1.45 m sounding on a 1 m grid, and was called clear for 17 of the rock's 21 places.
   At 1.3 m, all 21 were refused.
6. **A spot can be clear with her side on dry land,** since only the centerline is sounded. A boat of 7 m
   beam is clear with her centerline in 5 m of water, and 2 m from a quay that stands 3 m above it.
7. **One grounding can be logged as more than two.** A boat grazing a 3 in 1 bank on the ebb got 8 lines
   in 3 minutes. On cove.json's chart, 45 of 2,000 drawn fleets had a split, and no boat had two.

## 2027-01-08, a second review, at f48b18a

Two small bugs: a false collision where wind and current just balance, and labels that are cut off the
picture. No code has changed since the first review, so its bug and its seven points still stand.

### What was tried

- 800 drawn nights on cove.json's chart, frame by frame, looking for jumps, stuck boats that move,
  spikes in the pull and a wrong "drags" distance. Nothing broke a rule.
- 600 of them again, with the chart turned 90°, another datum, four times the soundings each way, and
  the clock an hour earlier. All but four of the 2,400 reports matched to within 0.3 m, 10 kg and
  10 frames. Those four differed in one line each, and had the same troubles.
- Eleven animations played in Chromium. At 71 frames, they matched the stills to within a pixel.
- Charts with boulders or quays on a 1 m grid, and a reading every 10 seconds. None took over 4 s.
- Wind straight against the current, calm starts, long titles, odd times, encodings and options.

### Bug 1: where wind and current just balance, boats start on any side of their anchors

README.md gives these very numbers: at `follows_wind` 0.5, a knot of current matches 12 knots of wind.

    {"seabed": {"spacing_m": 200, "depths_m": [[5, 5], [5, 5]]},
     "weather": [
       {"time": "22:00", "wind_knots": 12, "wind_from": 90, "current_knots": 1, "current_to": 90, "tide_m": 0},
       {"time": "23:00", "wind_knots": 12, "wind_from": 90, "current_knots": 1, "current_to": 90, "tide_m": 0}],
     "boats": [
       {"name": "Petrel", "anchor": {"east": 100, "north": 130}, "length_m": 10, "beam_m": 3, "draft_m": 1.5,
        "weight_kg": 5000, "follows_wind": 0.5, "chain_m": 30, "chain_kg_per_m": 1.4, "hold_kg": 400},
       {"name": "Wren", "anchor": {"east": 100, "north": 60}, "length_m": 11, "beam_m": 3, "draft_m": 1.5,
        "weight_kg": 5000, "follows_wind": 0.5, "chain_m": 30, "chain_kg_per_m": 1.4, "hold_kg": 400}]}

**The right answer.** No close approach. Nothing pushes either boat north or south, and they follow the
wind alike, so they should lie alike. NOTES.md doesn't name this tie, but the program itself logs none
at 11.999 knots, at 12.001, in a flat calm, or with Wren 10 or 12 m long.

**What the program did.** Petrel starts 25 m south of her anchor, and Wren 25 m north of hers:

    Petrel  Wren      0-1800  22:00:00-23:00:00  touching

It's enough for the first reading to balance, and two ways to write north then give different nights.
Make cove.json's first reading 12 knots from 0, with 1 knot of current to 0. Petrel and Wren are close
in frames 0-195, and 7 spots are clear. With `"wind_from": 360`, that approach is gone, and 6 are clear.

### Bug 2: the view from above cuts off a boat's name and warnings

Give both readings above 30 knots from 180 and no current, and draw it with `-o edge.svg`. For a
warning too, make Petrel's `hold_kg` 140 and the second time 22:01, and add `--from 30 --to 30`.

**The right answer.** Petrel has her name over her, as Wren does, and "DRAGGING" while she drags. Her
anchor is on the chart, so by NOTES.md the view follows her, and README.md says that each boat's
warnings can be read from above.

**What the program did.** In Chromium, her stern is at the view's top edge, and neither word shows. In
the first case, she has no name all night. "AGROUND" is lost in the same way at the bottom edge, for a
boat that grounds at the end of her chain in a north wind. The side views still show both warnings.

### For the owner to decide

These go on from the first review's seven.

8. **A calm start can put a boat on a shore that nothing pushes her toward.** She faces north, so she's
   set back to the south. Take rows of `[8,8]` and `[-2,-2]` 100 m apart, and Petrel at 50 m east, 50 m
   north. It's calm from 22:00 to 23:00 as the tide falls from 1 to 0.6 m, and by 04:00 there's 15 knots
   from the south and -1 m. She's aground all night, by up to 2 m. With 0.1 knots in place of the calm,
   she never has less than 3.48 m under her keel.
9. **A spot can be suggested right on a neighbor's anchor.** With Petrel on 60 m in a steady wind, a
   newcomer on 20 m at the very same place is "clear, with 30.0 m to the nearest boat". She lies over
   Petrel's chain all night.
10. **A short scope holds as well as a long one.** In 45 knots and 5 m of water, Petrel holds at 335 kg
    of her 400 on 60 m of chain, and just the same on 6 m. So a lesson on scope shows more chain only
    taking more room.
11. **Times from a 12-hour clock are taken without a word.** Readings at 10:00, 12:00, 02:00 and 06:00
    make a night of 20 hours, and not 8.
12. **Long words don't fit the picture.** A title of over about 75 characters, with the what-if's name,
    runs across the wind's dial. The timeline calls "Sunsail Genoa 1" and "Sunsail Genoa 2" both
    "Sunsail Geno…".
