# Notes

## Open questions
None.

## Rules that must always hold
1. The forces on every moving part balance exactly.
2. No loaded rope stretches or shrinks, and each pulley loses just what its efficiency says, on the side that the rope runs in from.
3. With perfect pulleys, effort times rope pulled equals load times lift. Real pulleys never do better.
4. A rig that would collapse, or that needs a rope to push, is refused. It would collapse if any part could move while the hauler holds still, even if the forces balance.
5. The travel shown ends at the first meeting along any rope, loaded or slack, or sooner if a closing pair comes to be just the gap apart. All that meet or stop then are named.
6. An anchor's load counts every rope that pulls on it.
7. The program never calls a rig safe. Titles and names are the author's own words, and are printed even if they say "safe". The notice always follows.
8. During a haul a slack rope holds nothing. It never changes the haul's tensions, advantage, forces on anchors or speeds, or whether and why the haul is refused. While the load is held, only a captured slack strand takes load.
9. While the load is held, forces balance exactly at every moving part, no rope pushes, and the anchors' pulls down, less their pulls up, equal the load.
10. The hauls add up to exactly the lift shown, which is the lift wanted unless the handout says it's short. In no haul or reset does a part pass one that a strand joins it to.
11. A `capture` or a `raise` line adds its section, and changes nothing else in a handout.
12. No closing pair is ever nearer than the gap, in any haul or reset. Two parts are a closing pair if hauling brings them nearer, and some strand between them has a pulley at each end.
13. A gap changes no force, advantage or speed.
14. No handout shows the load held on slack rope that turns back at the captured strand's far end.
15. Every haul after the first lifts at least 0.01 m, or finishes the raise.
16. The first haul never brings two joined parts nearer than the gap without a warning.

## Other rules
- A rig is also refused if it's locked, if hauling doesn't move the load, if some `rope` carries no tension, if friction jams it, or if ropes share a load in a way that only their stretch would decide, as two slings side by side do.
- A plate on two fixed legs is refused for that last reason. One sling that slides through a carabiner is solved.
- An efficiency is taken as in the T-method: at 90%, the side that the rope runs in from has 0.9 of the tension of the side that it's drawn out to.
- The keywords and the handout are in English. Titles and names may be in any language.
- Hauling is solved at a steady speed, and holding without friction. Lowering isn't solved.
- A capture where a `rope` is tied to its anchor is refused, since no rope runs through a knot. One on slack rope draws rope in just when A moves toward B.
- A capture that draws no rope in is refused for that, whether or not a rope would also push.
- A held slack strand is named in the order of its `slack` line, whichever way its `capture` line runs.
- A rig whose closing pairs start the gap apart, or nearer, is refused only if nothing else refuses it or its capture. The message names every such pair, lower part first.
- If parts meet just as a closing pair stops, both are named, and "expect less" stays.
- The handout doesn't say when a gap went unused.
- A raise that reaches its lift just as parts meet or stop, or on haul 1000, isn't short.
- A grip or a block that goes back at a reset is named even if hauling never moves it.
- Ropes, pulleys and grips have no weight, and no size but for the gap. A grip never slips.
- A `rope` that would push or hang slack is never taken as slack, since that could hide a mistake in the rig. The refusal advises a `slack` line, unless the rope would push only while the load is held.
- Two parts meet only if a strand joins them, loaded or slack. A part that reaches the hauler ends the haul too.
- Two parts make one meeting, however many strands join them. It names the lower part first, and the pulleys of its loaded strands. In a tie, meetings with a loaded strand come first, and then the others, each in the order described. A closing pair that stops is named and ordered as a meeting is.
- A pulley that doesn't turn has one tension on both sides, and the handout points it out.
- An anchor's pulls up and down are shown apart, and don't cancel.
- A rope has to turn back at each pulley, each pulley takes just one rope, and a strand's two ends can't be at one height. The hauler holds just one rope's end, and no pulley.
- Numbers are rounded to two places, or to two significant digits if that's finer. Only an exact number drops its trailing zeros, so 3.00 is not quite 3.
- A line ends with LF or CR LF. Any other kind of line break is a mistake, even in a comment.
- The rules for a title apply to all of its line, even after a `#`: it has no control characters, and each run of spaces is printed as one. `title#3` is a mistake, since its first word isn't `title`.
- Names keep their case, so `P1` and `p1` differ.
