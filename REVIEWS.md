# Reviews

## 2027-01-07, of 1f6c087: no bug found

**Tried, on the built program**
- About 100,000 random rigs against a separate model in exact fractions, which isn't committed. Each had one to four stages (Z-rigs, piggybacks, burtons, complex rigs, redirects) and a raise, and most had a capture or a gap, some with slack ropes. About 59,000 got a handout, 12,000 of them with a reset. The tensions, anchor loads, first travel, number of meetings and stops, force on the capture and whole raise all agreed, as did which rigs were refused. Nothing panicked.
- The gap's edges: a pair that starts just the gap apart or 1 cm more, a meeting before a stop or tied with it, several pulleys that stop together, malformed and repeated lines, and the largest numbers that can be read.
- Odd text: other scripts, emoji, no-break spaces, a byte order mark, CR LF, a lone CR, UTF-16 and Latin-1. Also an empty file, one cut short, a rig given twice, a link, a folder, a handout piped back in, a full disk and a closed output.
- Size: a tackle of 1,000 pulleys and a chain of 100 Z-rigs, each with a capture, a gap and a raise. Each took under a second.

**For the owner to decide.** Each of these follows the rules as written, but could mislead a class.
1. **Should a pulley also stop short of a knot or an anchor?** With `gap 0,6 m`, a plain 2:1 (`rope main: tree, P, crew`, with P on the litter and the tree 10 m up) still says `P (on litter) meets tree at 10 m`. The piggyback and the Spanish burton don't change either. The handout says "expect less", but not that the gap went unused.
2. **Should "expect less" stay when other parts all but touch?** Add `anchor belay at 7,41 m`, `slack b: litter, belay` and `gap 0,6 m` to examples/z-rig.rig. The litter ends 1 cm below the belay, and the warning is gone. Nor does Whole raise warn of a later haul that ends with parts touching.
3. **Should hauls too short to make be counted?** In examples/spanish-burton.rig, make `runner` a grip, and add `capture whip: crate, P1`, `raise 5,5 m` and `gap 0,6 m`. Each haul is half the last, so the lift can never pass 5 m. The handout gives 999 resets and a last lift with about 300 zeros, in a table 342 columns wide. It says that the raise is short "since counting stops at 1000 hauls", as if more would get there.
4. **Should the last reset be allowed to be partial?** examples/cliff.rig with `raise 35 m` stops short at 32 m, though a crew would just set the prusik a little higher. With `gap 0,6 m` too it reaches all 35 m, so leaving a gap seems to lift the load further.

## 2027-01-07, of 398bbc0: no bug found

The last review checked the figures of well-formed rigs, so this one looked at the sketch, the printing and the reading.

**Tried, on the built program**
- 200,000 rigs threaded at random, with no regard for whether they'd work. About 23,000 got a handout, 465 of them with a reset. Nothing panicked, and every check below passed.
  - **The sketch** was read back by following its lines. It gave just the loaded strands, pulleys and heights described, with an arrow that pulls away from the rope. So it did with long, accented, Japanese and emoji names.
  - **The same rig written another way,** with its lines shuffled and its ropes listed from the other end, got the same figures and meetings, or the same kind of refusal.
  - **Moving or scaling the heights,** with the gap and the lift scaled too, changed no force and no count of resets.
  - **Every decimal** after the sketch was the `--exact` fraction, rounded as NOTES.md says.
- 100,000 damaged copies of the examples, with repeated lines, swapped words, invisible characters, and the largest and smallest numbers in every place. Each got a whole handout, or one line of error and no output.
- The command line: options repeated, misspelled or after the file, two files or none, and files named `-`, `-x` or in Latin-1. A refusal that lists 3,000 parts isn't cut short. The 24 given cases pass.
- Field rigs, checked by hand: a capture at a redirect, a pulley on a sling from its prusik, a piggyback over a cliff, and a belay that holds the load.
- Shuffled chains of 100 Z-rigs and of 100 2:1s, with random efficiencies, a capture, a gap and a raise. Each took under a second, with `--exact` too.

**For the owner to decide.** Both follow the rules as written. The last review's four questions are still open.
1. **Should a capture be refused if its slack rope turns around a moving part?** README.md says that such rope "can't hold", but the program holds the load on it, with no warning. In examples/cliff.rig, put this 2:1 belay in place of the `capture` line:

       anchor post at 11 m
       anchor truck at 11 m
       slack belay: post, litter, truck
       capture belay: litter, truck

   The handout says `the capture on truck holds 100 kgf` and `Other strands and anchors carry nothing`. With the belay through a pulley on the litter, the post and the truck would each hold 50 kgf. A class would learn that the post carries nothing.
2. **Should the refusal name that limit when slack rope turns around an anchor?** In examples/piggyback.rig, write `slack tail: grab, post, capture`, and add `capture tail: post, capture`. It's refused because `hauling draws no rope in through the capture from post`. But the tended tail does run in that way, so the message sends her looking for a mistake that isn't in the rig.
