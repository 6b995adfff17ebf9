# Reviews

## 2027-01-08, at a79b5e0

**No bug found.**

### What I tried
- **5,190 puzzles,** read back from the SVG by a separate checker: every shape and level at every size up to 8 × 8, random sizes up to 20 × 26, long thin windows, and 1,500 hard ones at the default size. It checked the numbers, loops, level, each printed step and pair, the default hint, and the glass in 2 to 12 colors. In windows of up to 64 panes it also searched for a second answer. Two colors were refused just when no coloring exists.
- **Tiny medium and hard windows,** 300 seeds each. None panicked, and only those that NOTES.md names were refused.
- **The spread of tints,** over 1,000 default keys. The largest share of the glass was 46% with three colors, 37% with four and 21% with twelve.
- **Odd options:** signs, `0x`, `##`, spaces, control characters, bad UTF-8, repeats and empty items in `--tints`, and the edges of `--seed` and the size.
- **`--out`** to a link, a named pipe and a folder, with a write cut short, and from four runs at once. Also a full and a closed standard output. No file was damaged.
- **The largest windows:** 100 × 100 at each level, 5000 × 2 and 1 × 10000. I also looked at ordinary keys, dark keys and a hint in Chromium.

### For the owner to decide
None of these breaks a written rule, but each could hurt a user.

1. **Is it right to refuse two colors?** `--seed 7 --show puzzle --tints d9480f,f2b705` exits with 2, though that page has no glass. So did all 300 seeds that I tried at the default size, so a magazine with a two-color palette can't use it. The ticket sets no least number. NOTES.md asks this too.
2. **Should one seed give all three levels the same answer?** It did for 99 of 100 seeds at the default size. If a magazine prints an easy and a hard puzzle from one seed, the easy one's key gives the hard one away. Only README.md warns of it.
3. **Should a wrong `--out` be reported before the work?** `--columns 100 --rows 100 --level easy --out nodir/x.svg` ran for 66 seconds, and then exited with 3 because the folder doesn't exist. A medium poster would waste far longer. Two colors were refused as late, after 50 seconds.
4. **Is the wait for the largest medium puzzle acceptable?** A rectangle of 100 × 100 with seed 3 took 22 minutes on a busy machine, with no sign of progress. README.md says about 10 to 20. The puzzle was right.
