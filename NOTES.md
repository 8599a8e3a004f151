# Notes

## Rules that must always hold
Each holds in the forecast's night, and in every what-if's.

1. No boat gets farther from her anchor than her chain allows at that depth, which is the depth over
   the anchor, with that frame's tide.
2. A spot that's suggested or called clear has no close approach, grounding or dragging in any night.
   In no frame does any point of the newcomer's centerline have less water than her draft.
3. Each close approach is logged once, with both boats and its first and last frame.
4. An anchor on the bottom drags when its stated hold is exceeded, and only then.
5. Once an anchor has dragged far enough to ease the pull to its hold, it never slides on past a place
   where her chain reaches it.
6. "Least under keel" is the least anywhere along a boat's centerline all night, and she is logged
   aground in just the frames where the water under her keel is below zero.
7. However fast she swings or drags, no boat passes over ground that she'd stick on.
8. No boat lets out more chain than she carries. With a scope, she swings just as she would with no
   scope, and with the exact length that she let out as her `chain_m`.
9. Adding a what-if never clears a spot, gives it more room, or changes another night's log.
10. Neither a calm's `wind_from`, nor whether north is written as 0 or 360, changes anything in the
    report or the picture.
11. The picture shows the same night as the log, in its boats, arrows, banks and depths.
12. While a boat's anchor is on the chart, her name and warnings are whole inside the view from above.

## Other rules
These are the ones that SPEC.md and README.md don't give.

### The scenario
- Numbers far beyond any real boat or weather are refused, with the range that's allowed. So are
  unknown fields.
- Two boats can't share a name, and nor can two nights, even in another case. A what-if may have a
  boat's name.
- The depth at a place is the weighted mean of the four soundings around it. Anchors and spots have to
  be on the chart. Beyond it, the depth is that of the nearest edge.
- Places and depths are kept to a millimeter. Gaps, the water under a keel, the chart's edges and a
  scope times a depth are taken to a nanometer, so that numbers which tie on paper tie here too. With
  exactly her draft she floats, a gap of exactly `close_m` isn't close, and the edge is on the chart.

### The weather
- Between readings, the wind turns the shorter way (clockwise in a tie), a reversing current goes
  slack, and the tide changes evenly. Into or out of a calm, only the wind's speed changes. A calm's
  `wind_from` still has to be 0 to 360.
- A what-if changes every reading, and then makes the wind late. So it's refused for a speed or a tide
  that's out of range, even in a reading whose wind comes too late to blow. The very end of a range is
  allowed, a bearing just goes on round, and a what-if needn't change anything.

### Boats and chains
- The chain's weight sets its sag, and the boat's sets how hard she snatches at it. Chain is measured
  from the waterline at the bow. Its sag is solved for a level bottom, and it slides over that without
  friction.
- A scope goes by the forecast's highest reading, even one that falls between two frames. A depth
  that's halfway between two millimeters is rounded up. A boat that carries too little lets it all out,
  to the last fraction of a meter. Nothing warns of a short scope, or refuses a spot for it.
- Each boat starts the night lying back on her chain in the first frame's weather, or at the first
  shoal on the way. That way begins with her bow over her anchor, so she starts there if she's
  already aground.
- She turns toward a push the shorter way. A push is from dead astern if it's within a millionth of a
  degree, and wind and current cancel if they're within a billionth of either.
- Boats and chains pass through each other. For gaps, a hull is an oblong with round ends. Crossed
  chains aren't logged, and don't refuse a spot.

### Dragging and grounding
- The hold is compared with the chain's horizontal pull, and doesn't fall with a short scope. A
  dragging anchor holds again as soon as the pull eases.
- An anchor that drags into deeper water slides on toward her, and doesn't haul her back. It ends under
  her bow if her chain reaches it nowhere on the way.
- Where the water is deeper than the chain is long, the anchor hangs under the bow and the boat
  drifts. That counts as dragging everywhere.
- Rounding to a millimeter never drags an anchor. The flood may drag the anchor of a boat that's pinned
  on a bank, by leaving her chain too short.
- A rock beside her centerline doesn't ground her. She slows as her keel sinks in, and is stuck at
  10 cm until the tide lifts her, however steep the bank.
- Between two frames, her bow is taken to move in a straight line while she turns evenly, at the later
  frame's tide. If she sticks on the way, she's aground there in the later frame. On a cliff that can
  put her up to a millimeter past the place where she'd be 10 cm short.

### The report
- Gaps are rounded down, and hulls that meet are "touching". A least under keel that's below zero
  prints as "-0.01 m" or lower.
- Each grounding gets a line. Groundings have no margin, as close approaches do, so now and then one is
  logged as two, a few frames apart. Dragging, a lifted anchor and leaving the chart each get one line
  per boat, from the first such frame to the last.
- In "Trouble in any night", a boat's rows are "close to" each later boat, then "drags", "aground" and
  "off the chart".
- Every listed spot gets a line. Of a grid's, only the five roomiest do. A refusal names the first frame
  in which she has any trouble, and a trouble that she has then.
- The title has a night's name only for a what-if, spelled as in the scenario. `--night` ignores case,
  and `--night forecast` is allowed with or without what-ifs.

### The picture
- The view from above follows a boat only while her anchor is on the chart. It leaves room for the
  chain that's let out at each anchor and each spot, and not for all that's carried.
- Its waterline moves in 12 steps between low and high tide, and a bank shows only while it's dry. Each
  depth is printed where it was taken, and deeper water is darker.
- From above, a name of over 30 characters is cut to 29 and "…". One with any character beyond the
  Latin letters (U+017F) is squeezed or stretched to a set width, so that it fits in any font.
- The spots' marks are the same whichever night is shown. One that the forecast refuses has no mark if
  it's ashore in the forecast's first frame. One that only a what-if refuses always has its mark.
- An arrow points the way that the air or the water goes. A calm has none, and nor has slack water.
- The view from the side shows the shallowest point under her centerline at its true depth, unless
  that's deeper than her chain is long. The rest of the bottom is drawn through a few points, so it
  may leave out other small rocks.
- From the side, the chain is never drawn more than 2% longer than she let out, unless the straight
  line from anchor to bow is itself longer. It may hang clear of a bottom that falls away, and passes
  through the drawn bottom only where it's too short to go over. Slack that would lie in a heap isn't
  drawn.
