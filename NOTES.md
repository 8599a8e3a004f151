# Notes

## Open questions
- Rule 16 is taken to cover only the slide that follows a drag into water too deep for the chain. Is
  that what's meant? Before it, an anchor that's pulled harder than its hold passes places that a
  dead straight chain would reach, as rule 4 asks, even on a level bottom.

## Rules that must always hold
1. No boat gets farther from her anchor than her chain allows at that depth, which is the depth over
   the anchor, with that frame's tide.
2. A suggested spot has no close approach, grounding or dragging in any of the nights.
3. Each close approach is logged once, with both boats and its first and last frame.
4. An anchor on the bottom drags when its stated hold is exceeded, and only then.
5. The picture shows the same night as the log.
6. At a spot called clear, no point of the newcomer's centerline has less water than her draft, in
   any frame.
7. "Least under keel" is the least anywhere along a boat's centerline all night, and she is logged
   aground in just the frames where the water under her keel is below zero.
8. A calm's `wind_from` changes nothing in the report or the picture.
9. However fast she swings or drags, no boat passes over ground that she'd stick on.
10. The picture's arrows, banks and depths are those of the night in the log.
11. Adding a what-if never clears a spot, gives it more room, or changes another night's log.
12. Every night keeps all the rules that the forecast's does.
13. No boat lets out more chain than she carries.
14. A boat with a scope swings just as she would with no scope, and with the length that's reported
    as her `chain_m`.
15. Writing north as 0 or as 360 gives the same report and picture.
16. A dragging anchor never slides on past a place where her chain reaches it. That slide begins where
    it has dragged far enough to ease the pull to its hold.
17. While a boat's anchor is on the chart, her name and warnings are whole inside the view from above.

## Other rules
- A boat gives two weights. The chain's sets the sag, and the boat's sets how hard she snatches at
  it.
- The highest tide that a boat can expect is the forecast's highest reading, even one that falls
  between two frames. She can't know of a what-if, so she lets out the same length in every night.
- For a scope, a depth that's halfway between two millimeters is rounded up. Scope times depth is
  taken to a nanometer before it's rounded up to a meter.
- A boat that carries too little for her scope lets it all out, to the last fraction of a meter, and
  nothing warns of it. The report gives that length to one decimal, and her side view in full.
- A close approach is two hulls with less than `close_m` of water between them, 5 m unless the
  instructor says otherwise. It's logged from the first such frame to the last, and is still the
  same approach until the gap has opened to 5 cm more than that. Groundings have no such margin, so
  now and then one is logged as two, a few frames apart.
- The instructor may list the candidate spots. If not, a grid over the chart is tried.
- Between readings, the wind turns the shorter way (clockwise in a tie), a reversing current goes
  slack, and the tide changes evenly.
- A reading of exactly 0 knots has no direction. Between it and a reading with wind, before or after,
  the wind keeps that other reading's direction, and only its speed changes. A calm's `wind_from` is
  still required, and still 0 to 360.
- Each boat starts the night lying back on her chain in the first frame's weather, or at the first
  shoal on the way. That way begins with her bow over her anchor, so she starts there if she's
  already aground.
- With no push in the first frame, she starts facing the first push that she herself feels in that
  night, and lies back from it with no pull on her chain. With no push all night, she faces north.
  Wind and current that cancel, to a billionth of either, are no push.
- She turns toward a push the shorter way, or clockwise if it's from dead astern to a millionth of a
  degree.
- Chain is measured from the waterline at the bow. Its sag is solved for a level bottom, and it
  slides over that without friction.
- The hold is compared with the chain's horizontal pull, and doesn't fall with a short scope. A
  dragging anchor holds again as soon as the pull eases. If it drags into deeper water, it slides on
  toward her, and doesn't haul her back. It stops at the first place where the chain reaches it, or
  under her bow if there's none.
- Places and depths are kept to a millimeter, and that rounding never drags an anchor. The flood may
  drag the anchor of a boat that's pinned on a bank, by leaving her chain too short.
- Gaps, the water under a keel and the chart's edges are measured to a nanometer, so that numbers
  which tie on paper tie here too. With exactly her draft she floats, and the edge is on the chart.
- Where the water is deeper than the chain is long, the anchor hangs under the bow and the boat
  drifts. That counts as dragging.
- Boats and chains pass through each other. Hulls that meet are logged as "touching", and crossed
  chains aren't logged.
- For gaps, a hull is an oblong with round ends. A gap of exactly `close_m` isn't close, and printed
  gaps are rounded down.
- A boat is aground when the water anywhere along her centerline, from bow to stern, is less than
  her draft. A rock beside that line doesn't ground her. She slows as her keel sinks in, and is
  stuck at 10 cm until the tide lifts her, however fast she comes and however steep the bank.
- Between two frames, her bow is taken to move in a straight line while she turns evenly, at the later
  frame's tide. If that would carry her centerline over ground where she'd be more than 10 cm short,
  she sticks on it, and is aground there in the later frame. On a cliff that can put her up to a
  millimeter past the place where she'd be 10 cm short.
- The view from the side shows the shallowest point under her centerline at its true depth, unless
  that's deeper than her chain is long. The rest of the bottom is drawn through a few points, so it
  may leave out other small rocks.
- From the side, the chain is never drawn more than 2% longer than she let out, unless the straight
  line from anchor to bow is itself longer. It may hang clear of a bottom that falls away, and passes
  through the drawn bottom only where it's too short to go over. Slack that would lie in a heap isn't
  drawn. None of this changes how she moves.
- An arrow points the way that the air or the water goes. A calm has none, and nor has slack water.
- The view from above follows a boat only while her anchor is on the chart. Its waterline moves in
  12 steps between low and high tide, and a bank shows only while it's dry. Each depth is printed
  where it was taken, and deeper water is darker.
- The view from above leaves room for the chain that's let out at each anchor and each spot, and not
  for all that's carried. It also leaves room for each boat's name and warnings, wherever she might
  swing.
- From above, a name of over 30 characters is cut to 29 and "…". One with any character beyond the
  Latin letters (U+017F) is squeezed or stretched to a set width, so that it fits in any font.
- Anchors and spots have to be on the chart. Beyond it, the depth is that of the nearest edge.
- The report has a line for each grounding. Dragging, a lifted anchor and leaving the chart each get
  one line per boat, from the first such frame to the last.
- A least under keel that's below zero prints as "-0.01 m" or lower.
- A spot is also refused if the newcomer would drag or swing off the chart. Of the clear spots, the
  one that keeps her farthest from every neighbor is suggested, or the first tried in a tie.
- Neither a short scope nor a neighbor's chain refuses a spot.
- Every listed spot gets a line in the report. Of a grid's, only the five roomiest do.
- Numbers far beyond any real boat or weather are refused, with the range that's allowed. So are
  unknown fields, and two names that differ only in case.
- A what-if is the forecast with every reading changed, and then its wind made late. One that changes
  nothing is allowed, and is the forecast over again.
- A what-if is refused if it would take any reading's speed or tide out of range, even a reading whose
  wind comes too late to blow. The very end of a range is allowed, and a bearing just goes on round.
- The nights' names have to differ from each other, but a what-if may have a boat's name.
- In "Trouble in any night", a boat's rows are "close to" each later boat, then "drags", "aground" and
  "off the chart". A lifted anchor counts as dragging.
- A spot is clear only if it's clear in every night, and its room is the least in any. A refusal is
  from the first night that has one, even if a later night's trouble comes sooner.
- "Trouble in any night" and the spots are the same whichever night is shown, and so are the spots'
  marks. One that the forecast refuses has no mark if it's ashore in the forecast's first frame. One
  that only a what-if refuses always has its mark.
- The title has a night's name only for a what-if, spelled as in the scenario. `--night forecast` is
  allowed with or without what-ifs.
