# Diagonals in a Window

This program makes stained glass puzzles for a craft magazine, as SVG pictures. The reader draws one diagonal in every pane, so that each number counts the lines that touch it and no lines close a loop. The key shows the answer, with the strips between the lines tinted like glass.

## Making a puzzle

    stet build
    tmp/main --out window.svg

That saves a puzzle beside its key. Without `--out`, the picture is printed. Its caption gives the options and the seed that make it again, so the key can go on another page:

    tmp/main --shape rose --columns 14 --rows 14 --level hard --seed 7 --show puzzle --out puzzle.svg
    tmp/main --shape rose --columns 14 --rows 14 --level hard --seed 7 --show key --out key.svg

Give each puzzle its own seed, since one seed usually gives the same answer at all three levels. `tmp/main --help` lists the options and their defaults.

## Levels

Each level adds a kind of step, and its puzzles need that step at least once.

- **An easy puzzle needs only counting.** A number that has all its lines turns the others away, and one that needs all its open panes takes them.
- **A medium one has a loop to avoid.** If two corners are already connected, a pane between them takes its other diagonal.
- **A hard one has panes that slant alike.** If the numbers don't let two neighbors make a V, their lines are parallel, and so are those of neighbors that a chain of such pairs links. They give exactly one line to each end of the side that they share.

`--show steps` works the puzzle in plain text, and `--show hint` draws the step where readers stick, or the one that `--step` picks. Corners are lettered across and numbered down, and a pane is named for its top left corner.

## Your own colors

    tmp/main --seed 7 --tints d9480f,f2b705,6a994e,fdf0d5 --out autumn.svg

`--tints` fills the key's strips flat, in up to 12 colors of six hex digits each. Give at least three different ones, because strips that share a line must differ. One is always refused, and two nearly always are.

With three or more, or the usual six, no color fills over half of the glass unless the strips force it, as when one strip is itself over half.

## Limits

Columns times rows may be at most 10000. A puzzle for a magazine page takes under a second, and one of 50 × 50 takes 5 to 40 seconds. At 100 × 100, an easy or a hard one takes a minute or two, and a medium one about 10 to 20 minutes. Nothing is printed until it's done.

A name for `--out` may not end in `.png`, `.ppm`, `.jpg`, `.jpeg`, `.gif` or `.pdf`, or in `.svg` with `--show steps`, whatever its capitals.

The program exits with 1 if the window is too small for its level, with 2 for a wrong option, and with 3 if it can't write its output. NOTES.md has the finer rules.

## What's proved and what's tested

The proofs cover the puzzle, key and steps that a run works out, and stop before the SVG or the text is written. These things are proved:

- The key has one diagonal in every pane, and every number matches the lines that touch it.
- The solver never guesses, so a puzzle that it finishes has no second answer. At the easy and medium levels, it finishes just the puzzles that a reader could finish with that level's steps.
- Each step draws only lines of the answer, in open panes. Its count or its loop is true, and the panes that it pairs do slant alike.
- The strips cover every pane, none is cut in two, and two that share a line have different tints.
- Only the tints on offer are used, and all of them if there are enough strips. With three or more, none has over half of the glass unless every such coloring gives one that much.
- A bare puzzle is drawn without the code that finds or draws an answer.
- No work starts on a window that's over the limit, and no search on one that's judged too small for its level. No window is too small for an easy puzzle.

Every run checks that the key has no loop, that the solver finishes the puzzle, and that it has the level that was asked for. A run that gives steps or a hint also checks that the steps end at the key. It's proved that these checks can't be skipped.

The rest is only tested:

- A run doesn't crash, and a seed always makes the same puzzle.
- A reader can finish a hard puzzle without guessing, and every number that's left is needed.
- A window has the right shape, and one that's judged too small really has no puzzle of that level.
- Steps are rightly chosen and worded, including the reason that no V fits a pair. A hint shows its step and nothing later.
- Separate strips aren't taken for one, three tints are always enough, and two are refused only if they can't work. The search for a better coloring ends soon.
- The SVG shows the puzzle and the key that were made, all of it can be read, and a bare puzzle shows nothing of its answer. Tests read the SVG back, but don't render it.
- Options are rightly read or refused, and a run that's refused or killed leaves the old file as it was.

`stet prove` checks the proofs, and `stet test --scripts` runs the tests. slow/largest.sh tries the largest windows, and is run by hand.
