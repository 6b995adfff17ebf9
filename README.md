# Diagonals in a Window

Makes stained glass puzzles as SVG. The reader draws one diagonal in every pane, so that each number counts the lines that touch it and no lines close a loop. The key shows the answer, with the strips between the lines tinted like glass.

## Running it

    stet build
    tmp/main --out window.svg

That saves a puzzle beside its key. Without `--out`, the SVG is printed. Each caption gives the options and the seed that make its puzzle again, so the key can go on another page:

    tmp/main --shape rose --columns 14 --rows 14 --level hard --seed 7 --show puzzle > puzzle.svg
    tmp/main --shape rose --columns 14 --rows 14 --level hard --seed 7 --show key > key.svg

| Option | Values | Default |
|-|-|-|
| `--shape` | `gothic` (pointed), `arch` (round top), `rose` (round), `rectangle` | `gothic` |
| `--columns`, `--rows` | the size in panes, which print about 8 mm wide | 10 and 15 |
| `--level` | `easy`, `medium`, `hard` | `medium` |
| `--seed` | a whole number, 0 or more | a random one |
| `--show` | `both`, `puzzle`, `key` | `both` |

A puzzle for a magazine page takes under a second. Posters take much longer: about 6 seconds for 50 × 50, and two or three minutes for 85 × 85.

It exits with 1 if it finds no puzzle of that level in the window, 2 for a wrong option, and 3 if it can't write the picture.

## Levels

Each level adds a kind of step, and its puzzles need that step at least once.

- **Easy: counting.** A number that has all its lines turns the others away, and one that needs all its open panes takes them.
- **Medium: avoiding a loop.** If two corners are already connected, a pane between them takes its other diagonal.
- **Hard: panes that slant alike.** If the numbers don't let two neighboring panes make a V, their lines are parallel. Together they then give exactly one line to each end of the side that they share, even before either is drawn.

## What's proved

- The key has one diagonal in every pane, and every number matches the lines of the key that touch it.
- The solver never guesses: each line that it finds is in every answer. So a puzzle that it finishes has no second answer.

These are checked on every run, and it's proved that no puzzle is made without passing:

- No line of the key closes a loop.
- The solver finishes the puzzle, so the key is its only answer.
- The solver can't finish it with an easier level's steps. In particular, it can't finish a medium or a hard puzzle by counting alone.

These are only tested:

- The solver finds all that counting can, and a puzzle of the chosen level is found at all.
- The window has the right shape, and the program's numbering of its corners fits the grid.
- The SVG shows the puzzle and key that were made, and the bare puzzle has no lines or tints. Tests read small ones back, and solve them again by a separate, exhaustive search.
- Each strip has one tint, which differs from its neighbors'.
- A seed always makes the same puzzle.
