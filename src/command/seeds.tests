// A seed makes the same puzzle again, in this run and in any later release.
import codec
import sha256
import server/scenarios { run_command }
import ../main { with_tool }
import ../model { picture }
import ../outline { Shape }
import ../printed { Panel }
import ../solver { Level }
import ./runs { printed_key, small }

test "the seed in a caption makes the same picture again" with scenarios {
  with_tool(() => {
    first = run_command(small)
    after_label = first.stdout.cut_text("seed ").1 else panic("the picture names no seed")
    expect run_command("{small} --seed {after_label.cut('<').0}") == first
  })
}

test "the options in a puzzle's caption print the key that answers it" with scenarios {
  (shape, level) = (each(Shape.all), each(Level.all))
  with_tool(() => {
    asked = "--shape {shape.name} --columns 5 --rows 4 --level {level.name}"
    page = Panel(run_command("{asked} --show puzzle").stdout)
    caption = page.find("", "text")[1].text
    seed = caption.cut_last(' ').1 else panic("the caption names no seed")
    expect caption == "{level.name} · {shape.name} 5 × 4 · seed {seed}"
    expect page.picture().answers() == [printed_key("{asked} --seed {seed}")]
  })
}

// If either of the next two tests changes, the seed on a page that's already printed no longer
// gives its key. They leave out the colors and the frame, which are free to change.
test "a seed always makes the same puzzle with the default options" with scenarios {
  expected = picture(`
    . . . . . . . . . . .
             \ \
    . . . . 1 2 2 . . . .
           / / / /
    . . 1 2 . 1 2 1 . . .
         \ \ \ / / /
    . . . 2 . . 2 1 1 . .
       \ / / / \ \ / /
    . . 2 . . 1 1 3 2 . .
       \ / \ \ \ / / /
    . 1 . 2 . . 3 2 1 . .
       \ / \ / \ \ \ /
    . . 3 . 2 . 1 2 3 1 .
     \ / / \ / \ / / / /
    . 2 2 . 2 . . 1 2 . .
     \ / / \ / \ \ / / /
    . 3 . 2 . 1 . 2 . 3 .
     / / / \ \ \ \ / / \
    1 3 . 1 . 1 3 3 . . .
     / \ \ \ \ / \ \ \ \
    . 1 2 . 3 . . 3 1 2 .
     / / / / \ / / \ / /
    . 2 . 2 . . . 2 . 2 1
     / / / / / / / \ / /
    1 2 2 . . 2 1 2 . . 1
     / / / / \ \ / \ \ /
    1 2 . 2 1 . . 2 . 2 1
     / / \ \ \ / / \ \ /
    . 2 1 . 2 3 . 2 2 . .
     / / / / / / / \ \ \
    . 1 1 1 . . 1 . 1 1 .
    `)

  with_tool(() => { expect printed_key("--seed 7") == expected })
}

// Options, and the start of the SHA-256 of their key's picture.
const pinned: List<(Text, Text)> = [
  ("--shape gothic --level easy --seed 1", "665ece2961a38f79"),
  ("--shape gothic --level medium --seed 2", "3879cde1cbafaea7"),
  ("--shape gothic --level hard --seed 3", "67e5ce8df27f06ce"),
  ("--shape arch --level easy --seed 4", "ba92fd22d32710b7"),
  ("--shape arch --level medium --seed 5", "3e596ace347029c8"),
  ("--shape arch --level hard --seed 6", "035b8e7e797a4f59"),
  ("--shape rose --level easy --seed 7", "2312feda5daebafc"),
  ("--shape rose --level medium --seed 8", "187313e03ddf297b"),
  ("--shape rose --level hard --seed 9", "e94cdb86c1ac73d8"),
  ("--shape rectangle --level easy --seed 10", "0774e19e10f7993a"),
  ("--shape rectangle --level medium --seed 11", "60ac1229fb54cad1"),
  ("--shape rectangle --level hard --seed 12", "c951ff05ccaf6f8f"),
  ("--seed 0", "664c1b97ede75f13"),
  ("--seed 18446744073709551615", "bf7fd97f7ec795e0"),
  ("--columns 3 --rows 3 --seed 4", "79c041d16ccc8b7d"),
  ("--columns 2 --rows 2 --seed 1", "0c1be62cbf542599"),
  ("--columns 4 --rows 2 --seed 553", "bbc8f77ae064ec9a"),
  ("--columns 14 --rows 9 --seed 13", "5f2a903cb084ba5b"),
  ("--shape arch --columns 15 --rows 4 --seed 14", "4b1829d36aa4ce50"),
  ("--shape rose --columns 14 --rows 14 --level hard --seed 7", "dd54d35021c70d3f"),
]

test "a seed always makes the same puzzle, in every shape and at every level" with scenarios {
  (options, digest) = each(pinned)
  with_tool(() => {
    expect codec.hex(sha256.sha256(printed_key(options).rows.join("\n"))[..8]) == digest
  })
}
