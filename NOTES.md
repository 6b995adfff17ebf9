# Notes

## Open questions
- Does "window-shaped" mean a plain rectangle, or an arch? The program offers both, and makes a pointed arch unless it's told otherwise.
- Is avoiding a loop enough to make a puzzle hard? SPEC.md only asks for a step beyond counting. The program calls such a puzzle medium, and asks more of a hard one: counting and avoiding loops together must not finish it.
- Should the puzzle and its key be on one sheet? They are by default, and each can be drawn alone.

## Rules that must always hold
1. The key has one diagonal in every pane, and they never form a closed loop.
2. Every printed number matches the lines of the key that touch it.
3. A puzzle has exactly one answer, and a reader can reach it without guessing.
4. A hard puzzle can't be finished by counting alone.
5. The bare puzzle shows nothing of its answer.
6. In the key, each strip has one tint, and two strips that share a line have different tints.
7. The same options and seed make the same puzzle, so a key that's printed later still fits.
