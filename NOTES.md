# Notes

## Rules that must always hold
1. The key has one diagonal in every pane, and they never form a closed loop.
2. Every printed number matches the lines of the key that touch it.
3. A puzzle has exactly one answer, and a reader can reach it without guessing.
4. A medium or hard puzzle can't be finished by counting alone, nor a hard one by counting and avoiding loops.
5. The bare puzzle shows nothing of its answer.
6. The same options and seed always give the same output, so a key that's printed later still fits. `--tints` changes only how the key is colored, and never a number or a line.
7. In the key, each strip has one tint, and two strips that share a line have different tints. With `--tints`, the glass shows no color but those listed.
8. With three or more tints, none fills over half of a key's glass, unless every way of tinting its strips that keeps rule 7 and uses all the tints that it can gives one that much.
9. What a reader needs can be seen on the page: the panes and numbers of a puzzle, and the lines of a key. The colors are otherwise free to change.
10. Every step follows, for the reason that it gives, from the numbers and the earlier lines. Together the steps draw each line of the key exactly once.
11. A hint shows nothing of later steps, and all of it can be read, even in black and white.
12. A window whose columns times rows is over 10000 is refused at once, before any work that grows with its size.
13. `--out` replaces its file whole or not at all. A run that's refused, or stopped while its puzzle is being made, leaves the old file as it was, and no new one.

## Other rules

### Refusals
- A run with several faults reports the first in this order, with the exit code in brackets:
  1. an option that can't be read, then a window over the limit, then a `--step` with no hint (2)
  2. a `--tints` list that can't be read, or has just one color (2)
  3. an `--out` with a wrong ending (2)
  4. a window with no room for its level (1)
  5. an `--out` with no place to go (3)
  6. once the puzzle is made, two colors that don't suit its key, and then a `--step` past the last (2)
  7. a failure in writing (3)
- A window has no room only if it has no puzzle of the chosen level, for any seed. That's a medium or hard window that's one pane wide or tall, and a medium gothic 3 × 2, where no loop fits. An easier puzzle is never passed off instead.
- The limit on columns times rows holds for every shape, and a side that isn't given counts at its default.
- An `--out` has no place to go if its folder is missing, isn't a folder or can't be written in. Nor has one that's itself a folder, a file that may not be replaced, a link that can't be followed, or a name that the system rejects. A pipe or a device isn't opened until the output is ready.
- A `--step` is wrong if it's below 1, past the last step, or given without `--show hint`.
- A `--tints` list is judged whatever `--show` is. Two colors are refused only if this key's strips need three.
- A color may be in either case, with or without a leading `#`, but has no spaces. The first item that's empty or isn't a color is reported, even if the list is also too long.

### Puzzles
- A puzzle keeps only the numbers that its level's steps need. Medium and hard ones lose their giveaways, such as 0 and 4, first, unless the window is so tiny that 1,000 tries at that miss the level.
- A gothic or arched window that's too low for its arch gets a flatter one. A rose is a circle only if its columns and rows are equal, and otherwise has two round ends and straight sides.
- A pane prints about 8 mm wide.
- A key, steps or a hint with no `--seed` is for a new puzzle.

### Keys
- The answer is chosen so that its strips wind like ribbons, and seldom fold into blots of one tint. A strip that bends around a line's loose end has the same tint on both sides of that line.
- Each strip takes the least used tint that its neighbors leave free. Only if that puts one over half, and another way doesn't, is the key tinted again, and then any of its strips may change.
- A color that's listed twice in `--tints`, however it's spelled, is one tint. Both items count toward the limit of 12.
- If any listed color has a contrast of under 2 to 1 with the lead, all of the key's lines and its rim get a white thread down their middle. They keep their width, so they cover no more of the glass.
- The key repeats the puzzle's numbers, in smaller discs.

### Steps and hints
- Corners are named from A1, at the top left of the window's whole rectangle, and after Z come AA, AB and on. A line is named for its ends, upper first.
- Each step is chosen afresh. It counts at the first number, in reading order, that settles an open pane. Failing that, it takes the first pane where a diagonal would close a loop.
- Failing both, it takes a hard step that needs the fewest rounds of pairing, and of those the first number's in reading order. Under it are just the pairs that it rests on, each after those that it needs.
- A hard step is always worded "Panes … give one line". Wherever "Pane B7 slants like pane A7" would hold, there's a step of that other form that rests on fewer pairs.
- A pair names every number at the ends of its shared side, even if one of them would do.
- Without `--step`, a hint is for the first step of the kind that its level adds.
- A hint has its step's text in the caption. Earlier lines are thin, and the step's own are heavy. The numbers that the step and its pairs name are ringed, and their panes are shaded. A loop step names neither, so its hint has only its line.
