# Diagonals in a Window

Makes stained glass puzzles as SVG. The reader draws one diagonal in every pane, so that each number counts the lines that touch it and no lines close a loop. The key shows the answer, with the strips between the lines tinted like glass. It can also work a puzzle step by step, and draw one step as a hint.

## Running it

    stet build
    tmp/main --out window.svg

That saves a puzzle beside its key. Without `--out`, the SVG is printed. Each caption gives the options and the seed that make its puzzle again, so the key can go on another page:

    tmp/main --shape rose --columns 14 --rows 14 --level hard --seed 7 --show puzzle > puzzle.svg
    tmp/main --shape rose --columns 14 --rows 14 --level hard --seed 7 --show key > key.svg

Give each puzzle a seed of its own. With the same seed, shape and size, the three levels usually have the same answer.

| Option | Values | Default |
|-|-|-|
| `--shape` | `gothic` (pointed), `arch` (round top), `rose` (round), `rectangle` | `gothic` |
| `--columns`, `--rows` | the size in panes, which print about 8 mm wide | 10 and 15 |
| `--level` | `easy`, `medium`, `hard` | `medium` |
| `--seed` | a whole number, 0 or more | a random one |
| `--show` | `both`, `puzzle`, `key`, `steps`, `hint` | `both` |
| `--step` | the step that a hint draws, from 1 | where readers stick |
| `--tints` | up to 12 colors for the key's glass | the usual six |

Columns times rows may be at most 10000, whatever the shape, so 100 × 100 and 2 × 5000 are allowed, and 101 × 100 isn't. A side that isn't given counts at its default.

A puzzle for a magazine page takes under a second. Posters take much longer, depending on the machine and the seed: 5 to 40 seconds for 50 × 50. The largest, 100 × 100, takes a minute or two if it's easy or hard, and about 10 to 20 minutes if it's medium. Steps or a hint add up to about a tenth. Nothing is printed until it's done.

It exits with 1 if the window is too small or too narrow for a puzzle of that level, 2 for a wrong option or a window over the limit, and 3 if it can't write its output. A `--step` is wrong if it's below 1, past the last step, or given without `--show hint`.

## Saving to a file

Pictures are SVG, and steps are plain text. So a name for `--out` that ends in `.png`, `.ppm`, `.jpg`, `.jpeg`, `.gif` or `.pdf` is a wrong option, and so is one that ends in `.svg` with `--show steps`. Capitals make no difference. Any other name is taken, such as `window` or `window.png.svg`.

If the folder is missing, isn't a folder or can't be written in, or the name is itself a folder, the run exits with 3 before the puzzle is made. A failure that shows only in writing, such as a full disk, comes at the end. A run that's refused, or stopped while its puzzle is being made, leaves the old file as it was, and no new one.

## A magazine's own colors

    tmp/main --seed 7 --tints d9480f,f2b705,6a994e,fdf0d5 --out autumn.svg

`--tints` lists up to 12 colors, with commas between them and no spaces. A color is six hex digits, in either case, with or without a leading `#`. In a shell, put quotes around a list that starts with `#`.

Each of the key's strips is filled flat, in exactly one of those colors. They're all used, if there are enough strips, and they're spread so that none takes over the window. If one is so dark that it would hide the lines, the lines get a white thread down their middle. The option changes nothing in a bare puzzle, its steps or a hint, so one set of options serves every page.

Strips that share a line have different colors, so **give at least three different ones,** which suit any puzzle. One is always refused. Two are refused unless this puzzle's strips allow them, which is rare in any but a tiny or narrow window.

With three or more different colors, or the usual six, **no color fills over half of the glass,** by area, unless the strips force it. They do if every way of coloring them gives one color that much, as when one strip is itself over half. That's rare in any but a tiny window.

A list that can't be used is a wrong option, whatever `--show` is. So is an empty list or item, an item that isn't a color, or a thirteenth item.

## Levels

Each level adds a kind of step, and its puzzles need that step at least once.

- **Easy: counting.** A number that has all its lines turns the others away, and one that needs all its open panes takes them.
- **Medium: avoiding a loop.** If two corners are already connected, a pane between them takes its other diagonal.
- **Hard: panes that slant alike.** If the numbers don't let two neighboring panes make a V, their lines are parallel. So are those of two neighbors that a chain of such pairs links. Neighbors that slant alike give exactly one line to each end of the side that they share, even before either is drawn.

## Steps and hints

`--show steps` works the puzzle in plain text:

    tmp/main --shape rectangle --columns 3 --rows 3 --level hard --seed 40 --show steps

    hard · rectangle 3 × 3 · seed 40
    1. Panes A1 and B1 give one line, so the 1 at B2 has all its lines: draw A2-B3, C2-B3.
      Panes A1 and B1 slant alike: no V fits the 1 at B1 and the 1 at B2.
    2. The 2 at B3 has all its lines: draw A3-B4, C3-B4.
    …

Corners are lettered across (A to Z, AA, AB and on) and numbered down, from A1 at the top left of the window's whole rectangle. A pane is named for its top left corner, and a line for its ends, upper first.

Each step is chosen afresh. It counts at the first number, in reading order, that settles an open pane. Failing that, it takes the first pane where a diagonal would close a loop, and failing both, a hard step. Under a hard step are just the pairs that it rests on, each after those that it needs.

`--show hint` draws one step as SVG, with its text in the caption. Earlier lines are thin, and the step's own are heavy. The numbers that it names are ringed, and the panes are shaded. `--step N` picks the step. The default is step 1 if the puzzle is easy, the first loop step if it's medium, and the first hard step if it's hard.

## What's proved

The proofs are about the puzzle, key and steps that a run works out. They stop before the SVG or the text is written, and don't say that a run succeeds.

- **The key** has one diagonal in every pane, and every number matches the lines that touch it.
- **The solver never guesses.** Each line that it finds is in every answer, so a puzzle that it finishes has no second answer.
- **The solver judges levels as a reader would.** At the easy level it finishes just the puzzles that a reader can finish by counting, and at medium, by counting and avoiding loops. The reader may take steps in any order. src/reader.stet defines those steps, apart from the solver.
- **Each step is right.** It draws only lines of the answer, and only in open panes. A counting or a loop step's reason is true of the numbers and the earlier lines. A hard step's count is true too, and each pair of panes that it names does slant alike in the answer. The reason given for a pair, that no V fits, is only tested.
- **Each strip has one tint, and two strips that share a line differ.** The strips cover every pane, and none is cut in two at a pane's side. That separate strips aren't taken for one, and so tinted alike, is only tested.
- **The tints are those on offer,** the usual six or the colors read from `--tints`. They're all used, if there are enough strips. That three are always enough is only tested.
- **With three or more tints, none has over half of the glass,** unless every way of tinting those strips by the two rules above gives one that much.
- **A bare puzzle is drawn without the code that finds or draws an answer.**
- **No work starts on a window over the limit.**
- **A window with no room for its level is refused before any search,** and for every seed. An easy puzzle is never refused for lack of room.

These are checked on every run, and it's proved that the checks can't be skipped:

- No line of the key closes a loop.
- The solver finishes the puzzle, so the key is its only answer.
- When steps or a hint are asked for, the steps end at the key, so they draw each of its lines exactly once.
- The puzzle has the level that was asked for. A reader can finish an easy one by counting, and a medium one by counting and avoiding loops. No reader can finish a medium or a hard one by counting alone, or a hard one by counting and avoiding loops.

These are only tested:

- **A run doesn't crash.** It would if both of a pane's diagonals closed a loop, three or more tints weren't enough, the steps got stuck, or 2,000 tries all missed the level.
- **A window over the limit is reported** as a wrong option, and one within it isn't.
- **A window that's refused for lack of room has no puzzle of that level.** Tests try every puzzle in those of up to four panes, and check that windows from 3 × 3 to 40 × 40 have room.
- **The numbers are thinned** until each one that's left is needed.
- **A reader can finish a hard puzzle without guessing.** Tests compare the hard solver with a separate model of the hard step that's described under Levels.
- **The choice and the wording of steps.** Tests follow the printed text on a separate model. They check that each step is the one that has to come next, that no V fits each listed pair given those above it, that the pairs link the step's two panes, and that none can be left out.
- **A hint** has the earlier lines and its own and no others, marks what its text names, and is for the right step. Its lines and marks differ by width and lightness, so they show in black and white. Its words lie on the sheet, clear of the frame and of each other, going by Helvetica's widths and 15% more.
- **The window** has the right shape, and the rim runs round it.
- **The printed puzzle and key** are the ones that were made. Tests read small ones back from the SVG, and solve them again by a separate, exhaustive search.
- **What a reader needs can be seen.** The sides of the panes stand out from the paper, and the key's lines, or their thread, from every shade of its glass, and all are wide enough to print. Each digit is in type of at least 6 points, stands out from its disc, and lies inside it. Tests work this out from the SVG's sizes and colors, and accept any colors with enough contrast. No test renders the SVG.
- **The printed glass.** Each triangle lies beside its line, and neighboring strips get different colors. The usual six are well apart.
- **`--tints`.** The list is read rightly or refused, the printed glass is flat and has just its colors, and none takes over the window. A key is tinted a second time only if it has to be, and that search ends soon in the windows tried, which go up to 100 × 100. Nothing else on any page changes, but for the thread. Two colors are refused only if no way of using them works, which tests check by trying every way in small windows.
- **`--out`.** A name with a wrong ending is refused, and a file with no place to go is reported before the puzzle is made. A refused or killed run leaves the old file, and no new one. Links, pipes and `/dev/stdout` get the output once.
- **The bare puzzle shows nothing of its answer.** But for its numbers and its seed, its file is the same, byte for byte, as that of another puzzle with the same options. Anyone who has this program can print the key from that seed.
- **A seed always makes the same puzzle.** The printed numbers and lines are pinned for every shape and level at the default size, for each level at a full page's, and for a few other sizes up to a poster's. slow/largest.sh, which is run by hand, pins three windows at the limit, and checks that their steps draw their keys.
