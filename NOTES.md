# Notes

## Open questions
- **Whose "weight"?** "Each boat's chain length, weight" could be the chain's or the boat's. A boat
  gives both: the chain's sets the sag, and the boat's sets how hard she snatches at it.
- **What is a close approach?** Here it is two hulls with less than `close_m` of water between
  them, 5 m unless the instructor says otherwise.
- **Which depth is "that depth"?** Here it is the depth over the anchor, with that frame's tide.
- **Who picks the candidate spots?** The instructor may list them. If not, a grid over the chart
  is tried.

## Rules that must always hold
1. No boat gets farther from her anchor than her chain allows at that depth.
2. A suggested spot has no close approach or grounding in the simulated night.
3. Each close approach is logged once, with both boats and its first and last frame.
4. An anchor on the bottom drags when its stated hold is exceeded, and only then.
5. The picture shows the same night as the log.
