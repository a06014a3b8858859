# Notes

## Rules that must always hold
1. The forces on every moving part balance exactly, in a haul and while the load is held.
2. No loaded rope stretches or shrinks. In a haul, each pulley loses just what its efficiency says, on the side that the rope runs in from.
3. With perfect pulleys, effort times rope pulled equals load times lift. Real pulleys never do better.
4. A rig is refused if it would collapse, or if it needs a rope to push, whether to haul the load or to hold it. It would collapse if any part could move while the hauler holds still, even if the forces balance.
5. An anchor's load counts every rope that pulls on it. While the load is held, the anchors' pulls down, less their pulls up, equal the load.
6. In no haul or reset does a part pass one that a strand joins it to, loaded or slack, and no closing pair is ever nearer than the gap. The first haul ends at the first meeting or stop, and all that meet or stop then are named.
7. The first haul never brings two joined parts together, or nearer than the gap, without a warning.
8. The hauls add up to exactly the lift shown, which is the lift wanted unless the handout says it's short. Every haul after the first lifts at least 0.01 m, or finishes the raise.
9. No `slack`, `capture`, `raise` or `gap` line changes a haul's tensions, advantage, forces on anchors or speeds, or whether and why the solver refuses the haul. A `capture` or a `raise` line only adds its section to a handout, and a gap changes no force while the load is held, either.
10. Slack rope takes load only while the load is held, and only in the captured strand. No handout shows the load held on slack rope that turns back at that strand's far end.
11. The program never calls a rig safe. Titles and names are the author's own words, and are printed even if they say "safe". The notice always follows.

## Other rules

### Reading a rig
- The keywords and the handout are in English. Titles and names may be in any language, and names keep their case, so `P1` and `p1` differ.
- A line ends with LF or CR LF. Any other kind of line break is a mistake, even in a comment.
- The rules for a title apply to all of its line, even after a `#`: it has no control characters, and each run of spaces is printed as one. `title#3` is a mistake, since its first word isn't `title`.

### Solving and refusing
- An efficiency is taken as in the T-method: at 90%, the side that the rope runs in from has 0.9 of the tension of the side that it's drawn out to. A pulley that doesn't turn has one tension on both sides, and the handout points it out.
- Ropes, pulleys and grips have no weight, and no size but for the gap. A grip never slips. Hauling is solved at a steady speed, and lowering isn't solved.
- A rig is also refused if it's locked, if hauling doesn't move the load, if friction jams it, or if ropes share a load in a way that only their stretch would decide, as two slings side by side do. One sling that slides through a carabiner is solved.
- The refusal of a `rope` that would push or hang slack advises a `slack` line, unless the rope would push only while the load is held.
- A capture where a `rope` is tied to its anchor draws no rope in, since none runs through a knot. One on slack rope draws rope in just when A moves toward B.
- A capture that draws no rope in is refused for that, whether or not a rope would also push.
- A rig is refused for its gap only if nothing else refuses it or its capture. The message names every closing pair that starts too near, lower part first.

### The handout
- A part that reaches the hauler ends the haul, as any meeting does.
- Two parts make one meeting, however many strands join them. It names the lower part first, and the pulleys of its loaded strands. In a tie, meetings with a loaded strand come first, and then the others, each in the order described. A closing pair that stops is named and ordered as a meeting is.
- A held slack strand is named in the order of its `slack` line, whichever way its `capture` line runs.
- A raise that reaches its lift just as parts meet or stop, or on haul 1000, isn't short.
- A grip or a block that goes back at a reset is named even if hauling never moves it.
- Numbers are rounded to two places, or to two significant digits if that's finer. Only an exact number drops its trailing zeros, so 3.00 is not quite 3.
