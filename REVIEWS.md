# Reviews

## 2027-01-08, at a79b5e0

**No bug found.**

### What I tried
- **5,190 puzzles,** read back from the SVG by a separate checker: every shape and level at every size up to 8 × 8, random sizes up to 20 × 26, long thin windows, and 1,500 hard ones at the default size. It checked the numbers, loops, level, each printed step and pair, the default hint, and the glass in 2 to 12 colors. In windows of up to 64 panes it also searched for a second answer. Two colors were refused just when no coloring exists.
- **Tiny medium and hard windows,** 300 seeds each. None panicked, and only those that NOTES.md names were refused.
- **The spread of tints,** over 1,000 default keys. The largest share of the glass was 46% with three colors, 37% with four and 21% with twelve.
- **Odd options:** signs, `0x`, `##`, spaces, control characters, bad UTF-8, repeats and empty items in `--tints`, and the edges of `--seed` and the size.
- **`--out`** to a link, a named pipe and a folder, with a write cut short, and from four runs at once. Also a full and a closed standard output. No file was damaged.
- **The largest windows:** 100 × 100 at each level, 5000 × 2 and 1 × 10000. I also looked at ordinary keys, dark keys and a hint in Chromium.

### For the owner to decide
None of these breaks a written rule, but each could hurt a user.

1. **Is it right to refuse two colors?** `--seed 7 --show puzzle --tints d9480f,f2b705` exits with 2, though that page has no glass. So did all 300 seeds that I tried at the default size, so a magazine with a two-color palette can't use it. The ticket sets no least number. NOTES.md asks this too.
2. **Should one seed give all three levels the same answer?** It did for 99 of 100 seeds at the default size. If a magazine prints an easy and a hard puzzle from one seed, the easy one's key gives the hard one away. Only README.md warns of it.
3. **Should a wrong `--out` be reported before the work?** `--columns 100 --rows 100 --level easy --out nodir/x.svg` ran for 66 seconds, and then exited with 3 because the folder doesn't exist. A medium poster would waste far longer. Two colors were refused as late, after 50 seconds.
4. **Is the wait for the largest medium puzzle acceptable?** A rectangle of 100 × 100 with seed 3 took 22 minutes on a busy machine, with no sign of progress. README.md says about 10 to 20. The puzzle was right.

## 2027-01-08, second review, at b5e2edc

**No bug found.** I looked where the review above didn't.

### What I tried
- **Hard steps in larger and thinner windows:** 29,268 of them, from 1,244 puzzles of up to 45 × 45 and 710 × 2. A separate checker found that no V fits each pair, given those above it, and that no pair could be left out. The longest step had 14 pairs. Four hard windows at the limit, none of them rectangles, gave their steps without a panic.
- **Hints picked with `--step`:** 4,942, among them each puzzle's step with the most pairs. Each was well-formed XML, and had just the right lines, marks and text.
- **Thinning,** which is only tested. A separate solver finished 450 puzzles at their levels, and got stuck without any one of their 12,884 numbers.
- **Seeds that are already printed.** For 300 random sets of options, the output and exit code were the same, byte for byte, as from builds of df29e12, 5c08ae9 and cb4327d, for each page that those have. 400 runs with no `--seed` were each made again from the caption.
- **Running out of tries.** The ten tiny windows that are slowest to make, all medium, took 5,000 more seeds each. None panicked.
- **The frame,** for every shape and size up to 24 × 24. It always leaves room for a number at each corner of the rim. In Chromium I looked at the 14-pair hint, hints of 1 × 6 and 30 × 3, a 20-digit seed, and tints that match the lead, the frame's recess or the paper.
- **The spread of tints** in nine kinds of window, against a search for a more even coloring. See question 1.
- **`--out`** to a dangling link, a link to itself, a hard link, an appended `/dev/stdout`, and names of 255 bytes or bad UTF-8. A run that was refused, interrupted or killed left the old file and no stray one. Also odd values of `--step`, and an option given twice, where the last wins.
- **Times,** from 22 × 32 to 50 × 50 and 2 × 1000. They were about what README.md says, and steps added little.

### For the owner to decide
None of these clearly breaks a written rule.

1. **May one of three colors fill half of the window?** With `--columns 6 --rows 8 --level easy --seed 773 --tints d9480f,f2b705,6a994e`, one has 51% of the glass, where another coloring gives none over 34%. That was the only key over half in 8,600 with three colors. At the default size the worst of 3,000 was seed 2048, with 47% where 33% is possible. That's just past the bound that src/sheet.tests sets for its own three seeds, an even share and an eighth. The ticket says only that no color "takes over".
2. **Should `--out` refuse another format's name?** `--out a.ppm` and `--out a.png` exit with 0 and save SVG under those names. README.md promises only SVG, but SPEC.md mentions PPM.
3. **Should a key, steps or a hint alone need `--seed`?** Without it they're for a new, random puzzle, and only the seed in the caption shows that they don't fit the one that was printed.

Question 2 of the review above is already answered. The ticket in df29e12 says that one seed may give the same answer at each level.
