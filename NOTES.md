# Notes

## Open questions
- **Should a rope that's left out as slack be able to end a haul?** Today it can't, so the travel shown can be too long. If the main line of examples/piggyback.rig had its progress capture at 5 m, the grab would reach it after 2 m of lift, but the handout says 4.5 m. The alternative is a way to describe a slack rope, which would count only toward the reset.
- **What about a rope that's rigged but slack,** such as a belay, or the main line behind a piggyback's grip? If it stayed taut it would have to push, so the rig is refused, and the message says which rope to leave out. Dropping it silently could hide a mistake in the rig.

## Rules that must always hold
1. The forces on every moving part balance exactly.
2. No rope stretches or shrinks, and each pulley loses just what its efficiency says, on the side that the rope runs in from.
3. With perfect pulleys, effort times rope pulled equals load times lift. Real pulleys never do better.
4. A rig that would collapse, or that needs a rope to push, is refused. It would collapse if any part could move while the hauler holds still, even if the forces balance.
5. The travel shown ends when the first pulleys meet, and all that meet then are named.
6. An anchor's load counts every rope that pulls on it.
7. The program never calls a rig safe. Titles and names are the author's own words, and are printed even if they say "safe". The notice always follows.

## Other rules
- A rig is also refused if it's locked, if hauling doesn't move the load, if some rope carries no tension, if friction jams it, or if ropes share a load in a way that only their stretch would decide, as two slings side by side do.
- A plate on two fixed legs is refused for that last reason. One sling that slides through a carabiner is solved.
- An efficiency is taken as in the T-method: at 90%, the side that the rope runs in from has 0.9 of the tension of the side that it's drawn out to.
- The keywords and the handout are in English. Titles and names may be in any language.
- Only hauling is solved, at a steady speed. Holding and lowering aren't.
- Ropes, pulleys and grips have no weight or size, and a grip never slips.
- Two parts meet only if a strand joins them. So a rope that's left out as slack can't end a haul. A part that reaches the hauler does end it.
- A pulley that doesn't turn has one tension on both sides, and the handout points it out.
- An anchor's pulls up and down are shown apart, and don't cancel.
- A rope has to turn back at each pulley, each pulley takes just one rope, and a strand's two ends can't be at one height. The hauler holds just one rope's end, and no pulley.
- Numbers are rounded to two places, or to two significant digits if that's finer. Only an exact number drops its trailing zeros, so 3.00 is not quite 3.
- A line ends with LF or CR LF. Any other kind of line break is a mistake, even in a comment.
- The rules for a title apply to all of its line, even after a `#`: it has no control characters, and each run of spaces is printed as one. `title#3` is a mistake, since its first word isn't `title`.
- Names keep their case, so `P1` and `p1` differ.
