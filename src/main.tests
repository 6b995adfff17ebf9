// These tests run the real main on a simulated machine.
import codec
import file_details
import sha256
import server/scenarios {
  CommandResult, check_all_or_nothing, main_host, read_file, run_command, write_file,
}
import ./legible
import ./model { Picture, picture }
import ./palette { Rgb }
import ./printed { Panel }
import ./samples
import ./sheet { Show }
import ./worked

const small = "--columns 4 --rows 4"

fn with_tool(scene: fn()) {
  scenarios.run(
    main,
    autostart: false,
    files: [("old.svg", "an earlier picture"), ("old.txt", "earlier steps")],
    scene,
  )
}

// The run is refused with this exit code, and neither makes nor changes a file.
fn refusal_of(arguments: Str, exit_code: Int) -> Text {
  before = main_host().edit_disk(disk => copy disk.files)
  refusal = run_command(arguments)
  expect refusal.exit_code == exit_code and refusal.stdout == ""
  expect main_host().edit_disk(disk => copy disk.files) == before
  refusal.stderr
}

// The run exits with 2 and says all of these words, whether it would print, replace a file or make
// one.
fn check_wrong_option(options: Str, words: [Str]) {
  ending = if options.contains("--show steps") { "txt" } else { "svg" }
  for out in ["", " --out old.{ending}", " --out new.{ending}"] {
    message = refusal_of("{options}{out}", 2)
    expect words.all(word => message.contains(word))
  }
}

test "the seed in a caption makes the same picture again" with scenarios {
  with_tool(() => {
    first = run_command(small)
    after_label = first.stdout.cut_text("seed ").1 else panic("the picture names no seed")
    expect run_command("{small} --seed {after_label.cut('<').0}") == first
  })
}

// The numbers and lines of the key that's printed for these options.
fn printed_key(options: Str) -> Picture {
  Panel(run_command("{options} --show key").stdout).picture()
}

// If either of the next two tests changes, the seed on a page that's already printed no longer
// gives its key. They leave out the colors and the frame, which are free to change.
test "a seed always makes the same puzzle with the default options" with scenarios {
  expected = picture(`
    . . . . . . . . . . .
             \ \
    . . . . 1 2 2 . . . .
           / / / /
    . . 1 2 . 1 2 1 . . .
         \ \ \ / / /
    . . . 2 . . 2 1 1 . .
       \ / / / \ \ / /
    . . 2 . . 1 1 3 2 . .
       \ / \ \ \ / / /
    . 1 . 2 . . 3 2 1 . .
       \ / \ / \ \ \ /
    . . 3 . 2 . 1 2 3 1 .
     \ / / \ / \ / / / /
    . 2 2 . 2 . . 1 2 . .
     \ / / \ / \ \ / / /
    . 3 . 2 . 1 . 2 . 3 .
     / / / \ \ \ \ / / \
    1 3 . 1 . 1 3 3 . . .
     / \ \ \ \ / \ \ \ \
    . 1 2 . 3 . . 3 1 2 .
     / / / / \ / / \ / /
    . 2 . 2 . . . 2 . 2 1
     / / / / / / / \ / /
    1 2 2 . . 2 1 2 . . 1
     / / / / \ \ / \ \ /
    1 2 . 2 1 . . 2 . 2 1
     / / \ \ \ / / \ \ /
    . 2 1 . 2 3 . 2 2 . .
     / / / / / / / \ \ \
    . 1 1 1 . . 1 . 1 1 .
    `)

  with_tool(() => { expect printed_key("--seed 7") == expected })
}

// Options, and the start of the SHA-256 of their key's picture.
const pinned: List<(Text, Text)> = [
  ("--shape gothic --level easy --seed 1", "665ece2961a38f79"),
  ("--shape gothic --level medium --seed 2", "3879cde1cbafaea7"),
  ("--shape gothic --level hard --seed 3", "67e5ce8df27f06ce"),
  ("--shape arch --level easy --seed 4", "ba92fd22d32710b7"),
  ("--shape arch --level medium --seed 5", "3e596ace347029c8"),
  ("--shape arch --level hard --seed 6", "035b8e7e797a4f59"),
  ("--shape rose --level easy --seed 7", "2312feda5daebafc"),
  ("--shape rose --level medium --seed 8", "187313e03ddf297b"),
  ("--shape rose --level hard --seed 9", "e94cdb86c1ac73d8"),
  ("--shape rectangle --level easy --seed 10", "0774e19e10f7993a"),
  ("--shape rectangle --level medium --seed 11", "60ac1229fb54cad1"),
  ("--shape rectangle --level hard --seed 12", "c951ff05ccaf6f8f"),
  ("--seed 0", "664c1b97ede75f13"),
  ("--seed 18446744073709551615", "bf7fd97f7ec795e0"),
  ("--columns 3 --rows 3 --seed 4", "79c041d16ccc8b7d"),
  ("--columns 2 --rows 2 --seed 1", "0c1be62cbf542599"),
  ("--columns 4 --rows 2 --seed 553", "bbc8f77ae064ec9a"),
  ("--columns 14 --rows 9 --seed 13", "5f2a903cb084ba5b"),
  ("--shape arch --columns 15 --rows 4 --seed 14", "4b1829d36aa4ce50"),
  ("--shape rose --columns 14 --rows 14 --level hard --seed 7", "dd54d35021c70d3f"),
]

test "a seed always makes the same puzzle, in every shape and at every level" with scenarios {
  (options, digest) = each(pinned)
  with_tool(() => {
    expect codec.hex(sha256.sha256(printed_key(options).rows.join("\n"))[..8]) == digest
  })
}

test "the options in a puzzle's caption print the key that answers it" with scenarios {
  (shape, level) = (each(Shape.all), each(Level.all))
  with_tool(() => {
    asked = "--shape {shape.name} --columns 5 --rows 4 --level {level.name}"
    page = Panel(run_command("{asked} --show puzzle").stdout)
    caption = page.find("", "text")[1].text
    seed = caption.cut_last(' ').1 else panic("the caption names no seed")
    expect caption == "{level.name} · {shape.name} 5 × 4 · seed {seed}"
    expect page.picture().answers() == [printed_key("{asked} --seed {seed}")]
  })
}

test "the command prints the sheet that's asked for, and nothing else" with scenarios {
  show = each(Show.all)
  expected = sheet.draw(samples.made(Window(:gothic, 4, 4), :medium, 7), 7, show)
  with_tool(() => {
    expect run_command("{small} --seed 7 --show {show.name}") == CommandResult { stdout: expected }
    expect run_command("{small} --seed 7 --show {show.name} --out old.svg") == CommandResult {}
    expect read_file("old.svg") == expected
    expect (run_command("{small} --seed 7").stdout == expected) == (show is :both)
  })
}

test "--out saves what would have been printed" with scenarios {
  with_tool(() => {
    expect run_command("{small} --seed 7 --out old.svg") == CommandResult {}
    expect read_file("old.svg") == run_command("{small} --seed 7").stdout
  })
}

fn saved_sheet(options: Str, file: Str) -> Panel {
  expect run_command("{options} --out {file}") == CommandResult {}
  Panel(read_file(file) else panic("nothing was saved"))
}

test "a saved key has a line that can be seen in every pane" with scenarios {
  with_tool(() => {
    key = saved_sheet("--seed 7 --show key", "key.svg")
    legible.check_lines(key)
    expect key.picture().places_of(`\/`).size == Window(:gothic, 10, 15).panes().size
  })
}

test "a saved puzzle has a grid that can be seen" with scenarios {
  with_tool(() => {
    bare = saved_sheet("--seed 7 --show puzzle", "puzzle.svg")
    legible.check_panes(bare)
    expect bare.picture().places_of("?").size == Window(:gothic, 10, 15).panes().size
  })
}

test "every number can be read, in a saved puzzle and in its key" with scenarios {
  with_tool(() => {
    options = "--shape rose --columns 14 --rows 14 --level hard --seed 7"
    both = saved_sheet(options, "both.svg")
    legible.check_numbers(both)
    expect both.find("numbers", "text").size == 2 * printed_key(options).places_of("01234").size
  })
}

test "whatever fails, a file holds the old picture or the new one" with scenarios {
  with_tool(() => check_all_or_nothing("{small} --seed 7 --out old.svg"))
}

test "a level that the window can't hold is refused, and nothing is saved" with scenarios {
  with_tool(() => {
    expect run_command("--columns 1 --rows 1 --level hard --out old.svg") == CommandResult {
      exit_code: 1,
      stderr: "diagonals: this window has no hard puzzle. Try at least 3 columns and 3 rows.\n",
    }

    expect read_file("old.svg") == "an earlier picture"
  })
}

const too_large: List<Text> = [
  "--columns 1 --rows 10001 --level hard",
  "--shape rose --columns 101 --rows 100 --level easy --seed 1",
  "--columns 667",
  "--rows 1001",
  "--columns 1000 --rows 1000",
  "--columns 65535 --rows 65535 --seed 1",
  "--columns 4294967296 --rows 4294967296",
  "--columns 99999999999999999999",
  "--rows 99999999999999999999",
]

test "a window that's too large is a wrong option, and nothing is saved" with scenarios {
  with_tool(() => {
    for options in too_large { check_wrong_option(options, ["10000"]) }
  })
}

type Side = Int where 1 <= it <= 10_000

test "any window over the limit is refused, whatever its shape, level and seed" (
  side: Side,
  excess: u32,
  shape: Shape,
  level: Level,
  seed: u64,
) with scenarios {
  others = "--shape {shape.name} --level {level.name} --seed {seed}"
  shortest = 10_000 / side + 1
  with_tool(() => {
    for other_side in [shortest, shortest + excess] {
      check_wrong_option("--columns {side} --rows {other_side} {others}", ["10000"])
      check_wrong_option("--columns {other_side} --rows {side} {others}", ["10000"])
    }
  })
}

// Making a puzzle this large takes too long for a test, so this command stops after its options.
fn read_options() -> u8 {
  _ = cli.read<Options>("diagonals") catch e { return cli.report(e) }
  0
}

test "the options of a window that's just within the limit are accepted" (side: Side)
    with scenarios {
  scenarios.run(read_options, autostart: false, () => {
    for columns in [side, 1, 2, 100, 10_000] {
      expect run_command("--columns {columns} --rows {10_000 / columns}") == CommandResult {}
    }

    expect run_command("--columns 666") == CommandResult {}
    expect run_command("--rows 1000") == CommandResult {}
  })
}

test "the help gives the limit" with scenarios {
  with_tool(() => {
    help = run_command("--help").stdout
    expect help.contains("Columns times rows may be at most 10000.") and not help.contains("65535")
  })
}

test "a window at the limit can still be refused for having no room" with scenarios {
  with_tool(() => {
    expect run_command("--columns 1 --rows 10000 --level hard") == CommandResult {
      exit_code: 1,
      stderr: "diagonals: this window has no hard puzzle. Try at least 3 columns and 3 rows.\n",
    }
  })
}

test "a wrong option is refused by name" with scenarios {
  with_tool(() => {
    for wrong in ["--columns 0", "--rows 65536", "--seed -1", "--shape star", "--level evil"] {
      check_wrong_option(wrong, [wrong.cut(' ').0])
    }
  })
}

test "a file that can't be saved is reported" with scenarios {
  with_tool(() => {
    expect run_command("{small} --out missing/a.svg") == CommandResult {
      exit_code: 3,
      stderr: "diagonals: \"missing/a.svg\": no such file or folder\n",
    }
  })
}

fn check_steps(options: Str, expected: Str) {
  with_tool(() => {
    expect run_command("{options} --show steps") == CommandResult { stdout: "{expected}\n" }
    expect run_command("{options} --show steps --out steps.txt") == CommandResult {}
    expect read_file("steps.txt") == "{expected}\n"
  })
}

test "an easy puzzle's steps are all counting" with scenarios {
  expected = """
    easy · rectangle 3 × 3 · seed 1
    1. The 1 at D1 needs all its open panes: draw D1-C2.
    2. The 1 at C2 has all its lines: draw C1-B2, B2-C3, D2-C3.
    3. The 2 at C3 has all its lines: draw B3-C4, D3-C4.
    4. The 1 at B3 has all its lines: draw B2-A3, A3-B4.
    5. The 1 at A2 needs all its open panes: draw B1-A2.
    """

  check_steps("--shape rectangle --columns 3 --rows 3 --level easy --seed 1", expected)
}

test "a medium puzzle's steps avoid a loop where counting is stuck" with scenarios {
  expected = """
    medium · gothic 5 × 5 · seed 7
    1. The 0 at B3 has all its lines: draw B2-C3, A3-B4, C3-B4.
    2. The 2 at B4 has all its lines: draw A4-B5, C4-B5.
    3. The 1 at A5 needs all its open panes: draw A5-B6.
    4. The 2 at E6 needs all its open panes: draw D5-E6, F5-E6.
    5. The 1 at D6 needs all its open panes: draw C5-D6.
    6. The 3 at D5 needs all its open panes: draw C4-D5, E4-D5.
    7. The 2 at C4 has all its lines: draw C3-D4.
    8. The 3 at C3 has all its lines: draw C2-D3.
    9. The 2 at D2 needs all its open panes: draw C1-D2, D2-E3.
    10. The 1 at E3 has all its lines: draw D3-E4, F3-E4.
    11. The 2 at C5 needs all its open panes: draw C5-B6.
    12. E4-F5 would close a loop: draw F4-E5.
    """

  check_steps("--columns 5 --rows 5 --seed 7", expected)
}

test "a hard step lists its pairs under it" with scenarios {
  expected = """
    hard · rectangle 3 × 3 · seed 40
    1. Panes A1 and B1 give one line, so the 1 at B2 has all its lines: draw A2-B3, C2-B3.
      Panes A1 and B1 slant alike: no V fits the 1 at B1 and the 1 at B2.
    2. The 2 at B3 has all its lines: draw A3-B4, C3-B4.
    3. The 1 at C3 has all its lines: draw C2-D3, D3-C4.
    4. The 2 at C2 has all its lines: draw C1-B2, C1-D2.
    5. The 1 at B1 needs all its open panes: draw B1-A2.
    """

  check_steps("--shape rectangle --columns 3 --rows 3 --level hard --seed 40", expected)
}

test "the corners after Z are AA, AB and on" with scenarios {
  expected = """
    easy · rectangle 28 × 1 · seed 2
    1. The 0 at F1 has all its lines: draw E1-F2, G1-F2.
    2. The 1 at G1 has all its lines: draw H1-G2.
    3. The 0 at M1 has all its lines: draw L1-M2, N1-M2.
    4. The 2 at O1 needs all its open panes: draw O1-N2, O1-P2.
    5. The 1 at P1 needs all its open panes: draw P1-Q2.
    6. The 0 at V1 has all its lines: draw U1-V2, W1-V2.
    7. The 1 at W1 has all its lines: draw X1-W2.
    8. The 0 at Y1 has all its lines: draw X1-Y2, Z1-Y2.
    9. The 0 at A2 has all its lines: draw A1-B2.
    10. The 1 at B2 has all its lines: draw B1-C2.
    11. The 1 at C1 needs all its open panes: draw C1-D2.
    12. The 1 at E2 needs all its open panes: draw D1-E2.
    13. The 0 at I2 has all its lines: draw I1-H2, I1-J2.
    14. The 1 at L2 needs all its open panes: draw K1-L2.
    15. The 1 at K1 has all its lines: draw J1-K2.
    16. The 2 at R2 needs all its open panes: draw Q1-R2, S1-R2.
    17. The 0 at T2 has all its lines: draw T1-S2, T1-U2.
    18. The 2 at AA2 needs all its open panes: draw Z1-AA2, AB1-AA2.
    19. The 0 at AB2 has all its lines: draw AB1-AC2.
    """

  check_steps("--shape rectangle --columns 28 --rows 1 --level easy --seed 2", expected)
}

test "the printed steps lead from the printed puzzle to the printed key" (
  shape: Shape,
  level: Level,
  seed: u64,
) with scenarios {
  with_tool(() => {
    options = "--shape {shape.name} --columns 5 --rows 6 --level {level.name} --seed {seed}"
    bare = Panel(run_command("{options} --show puzzle").stdout)
    (label, some(steps)) =
      run_command("{options} --show steps").stdout.cut('\n') else panic("no steps")
    expect label == bare.find("", "text")[1].text
    expect worked.follow(bare.picture(), steps) == printed_key(options)
  })
}

const twelve_steps = "--columns 5 --rows 5 --seed 7"

// What's under a hint's heading and label.
fn notes_on(hint: Panel) -> Text {
  hint.find("", "text")[2..].map(line => copy line.text).join(" ")
}

test "--step picks the step that a hint draws" with scenarios {
  with_tool(() => {
    two = saved_sheet("{twelve_steps} --show hint --step 2", "two.svg")
    expect two.lines("earlier-lines").size == 3 and two.lines("new-lines").size == 2
    expect two.find("", "text").map(line => copy line.text) == [
      "Hint",
      "medium · gothic 5 × 5 · seed 7",
      "2. The 2 at B4 has all its lines: draw A4-B5, C4-B5.",
    ]

    expect run_command("{twelve_steps} --show hint --step 2").stdout == read_file("two.svg")
    last = saved_sheet("{twelve_steps} --show hint --step 12", "last.svg")
    expect notes_on(last) == "12. E4-F5 would close a loop: draw F4-E5."
  })
}

test "a hint is for the first step of the kind that its level adds" with scenarios {
  (level, words) = each((Level.easy, "1. "), (Level.medium, " loop"), (Level.hard, " one line"))
  options = "--level {level.name} --seed {each(7, 8, 9)}"
  with_tool(() => {
    steps = worked.split_steps(run_command("{options} --show steps").stdout)[1..]
    at = steps.find_where(lines => lines[0].contains(words)) else panic("there's no such step")
    hint = saved_sheet("{options} --show hint", "hint.svg")
    expect hint == saved_sheet("{options} --show hint --step {at + 1}", "chosen.svg")
    expect notes_on(hint).starts_with(steps[at].map(line => copy line.trim()).join(" "))
    expect notes_on(hint).contains("make a V") == (level is :hard)
    legible.check_hint_marks(hint)
    legible.check_words(hint)
  })
}

test "a step that's past the last is refused, with the number of steps" with scenarios {
  with_tool(() => {
    for number in ["13", "10001", "99999999999999999999"] {
      check_wrong_option("{twelve_steps} --show hint --step {number}", ["--step", "at most 12,"])
    }
  })
}

test "a step below 1, or without --show hint, is refused" with scenarios {
  with_tool(() => {
    for number in ["0", "-1", "-99999999999999999999"] {
      check_wrong_option("{twelve_steps} --show hint --step {number}", ["--step", "at least 1"])
    }

    check_wrong_option("{twelve_steps} --show hint --step first", ["--step"])
    for show in ["", "--show both", "--show puzzle", "--show key", "--show steps"] {
      check_wrong_option("--seed 7 --step 3 {show}", ["--step", "--show hint"])
    }
  })
}

test "the old refusals apply to steps and hints" with scenarios {
  show = each("--show steps", "--show hint", "--show hint --step 2")
  with_tool(() => {
    check_wrong_option("--columns 101 --rows 100 {show}", ["10000"])
    expect run_command("--columns 1 --level hard {show}") == run_command("--columns 1 --level hard")
    expect run_command("{small} {show} --out missing/a") == CommandResult {
      exit_code: 3,
      stderr: "diagonals: \"missing/a\": no such file or folder\n",
    }
  })
}

test "the help describes steps and hints" with scenarios {
  with_tool(() => {
    help = run_command("--help").stdout
    expect ["--show steps", "--show hint", "--step N"].all(words => help.contains(words))
  })
}

const autumn = "d9480f,f2b705,6a994e,fdf0d5"

const twelve_tints = spelled_every_way(samples.twelve_colors)

// A list for --tints, with and without a #, and in both cases.
fn spelled_every_way(colors: [Rgb]) -> Text {
  items = List.filled_by(colors.size, at => {
    digits = if at % 2 == 0 { colors[at].hex(6).upper_ascii() } else { colors[at].hex(6) }
    if at % 4 < 2 { "#{digits}" } else { digits }
  })

  items.join(",")
}

// The glass has each color of this list, and no other.
fn check_tints(page: Panel, list: Str) {
  expect Set.of(page.find("glass", "path").map(piece => copy piece.attributes["fill"]))
    == Set.of(list.split(',').map(item => "#" + item.trim_prefix("#").lower_ascii()))
}

fn tinted_key(options: Str, list: Str) -> Panel {
  key = saved_sheet("{options} --show key --tints {list}", "key.svg")
  check_tints(key, list)
  legible.check_lines(key)
  key
}

test "--tints colors the key's strips, and leaves the bare puzzle beside it alone" with scenarios {
  with_tool(() => {
    (tinted, usual) =
      (saved_sheet("--seed 7 --tints {autumn}", "autumn.svg"), saved_sheet("--seed 7", "usual.svg"))
    check_tints(tinted, autumn)
    expect tinted.find("glass", "path").size == 25
    expect tinted.elements.filter(element => element.layer != "glass") == usual.without_tints()
    expect run_command("--seed 7 --tints {autumn}").stdout == read_file("autumn.svg")
    expect tinted_key("--seed 7", autumn).picture() == printed_key("--seed 7")
  })
}

test "a key can use twelve tints" with scenarios {
  with_tool(() => {
    options = "--shape rose --columns 14 --rows 14 --level hard --seed 7"
    expect tinted_key(options, twelve_tints).picture() == printed_key(options)
  })
}

test "dark tints are used exactly, and the lines can still be seen" with scenarios {
  list = each("000000,26242b,1b2a49", "000000,ffffff,767676")
  with_tool(() => {
    expect tinted_key("--seed 7", list).picture() == printed_key("--seed 7")
  })
}

test "--tints changes nothing in a bare puzzle, its steps or a hint" with scenarios {
  puzzle = each("--seed 7", "--shape rectangle --columns 3 --rows 3 --level easy --seed 1")
  options = "{puzzle} --show {each("puzzle", "steps", "hint")}"
  with_tool(() => {
    usual = run_command(options)
    expect usual.exit_code == 0
    for list in [autumn, "000000,26242b,1b2a49"] {
      expect run_command("{options} --tints {list}") == usual
    }
  })
}

fn check_wrong_tints(options: Str, message: Str) {
  for show in Output.all {
    check_wrong_option("{options} --show {show.name}", ["--tints", message])
  }
}

const wrong_lists: List<(Text, Text)> = [
  ("d9480f,gold,6a994e,fdf0d5,42d4f4", `"gold"`),
  ("{autumn},4af", `"4af"`),
  ("{autumn},", "an item of the list is empty"),
  ("", "--tints: the list is empty"),
  ("{twelve_tints},f032e6", "at most 12 colors"),
  ("d9480f", "one color isn't enough"),
  ("d9480f,#D9480F,d9480f", "one color isn't enough"),
]

test "a list that can't be used is a wrong option, whatever is shown" with scenarios {
  (list, message) = each(wrong_lists)
  with_tool(() => {
    check_wrong_tints("--seed 7 --tints={list}", message)

    // That's known before the window is looked at.
    check_wrong_tints("--columns 1 --level hard --tints={list}", message)
  })
}

test "two colors are refused for every page, if the key's strips need three" with scenarios {
  list = each("d9480f,f2b705", "d9480f,f2b705,#D9480F")
  with_tool(() => check_wrong_tints("{twelve_steps} --tints {list}", "needs 3 different colors"))
}

test "two colors are used, if the key's strips allow it" with scenarios {
  with_tool(() => {
    options = "--shape rectangle --columns 28 --rows 1 --level easy --seed 2"
    expect tinted_key(options, "d9480f,f2b705").picture() == printed_key(options)
    expect run_command("{options} --tints d9480f,f2b705 --show steps")
      == run_command("{options} --show steps")
  })
}

test "the help describes --tints, with an example" with scenarios {
  with_tool(() => {
    help = run_command("--help").stdout
    expect ["--tints LIST", "--tints {autumn}", "12 colors"].all(words => help.contains(words))
  })
}

fn check_wrong_name(arguments: Str) {
  message = refusal_of(arguments, 2)
  expect ["--out", "pictures are SVG", "steps are plain text"].all(words => message.contains(words))
}

test "a file that's named for another format is refused" with scenarios {
  with_tool(() => {
    write_file("key.PPM", "old\n")
    write_file("window.svg", "old\n")
    check_wrong_name("--seed 7 --out window.png")
    check_wrong_name("--seed 7 --show steps --out window.svg")
    check_wrong_name("--columns 100 --rows 100 --seed 3 --show key --out key.PPM")
    expect run_command("--seed 7 --out window.png.svg") == CommandResult {}
    expect read_file("window.png.svg") == run_command("--seed 7").stdout
  })
}

const endings: List<Text> = [
  ".png", ".ppm", ".jpg", ".jpeg", ".gif", ".pdf", ".svg", ".txt", "", "png", ".pngs", ".jpe",
]

// The ending, with a capital wherever `capitals` has a bit.
fn spelled(ending: Str, capitals: u8) -> Text {
  List
    .filled_by(ending.size, at => {
      letter = ending[at..at + 1]
      if ((capitals >> at) & 1) == 1 { letter.upper_ascii() } else { copy letter }
    })
    .join("")
}

test "a name is refused just if it ends as a format that its file wouldn't have" (
  show: Output,
  capitals: u8,
  stem_choice: u8,
) with scenarios {
  stem = ["window", "window.png", "window.svg", "été.", ".a", "folder.png/a"][stem_choice % 6]
  options = "--columns 3 --rows 3 --seed 4 --show {show.name}"
  with_tool(() => {
    write_file("folder.png/old", "")
    contents = run_command(options).stdout
    for ending in endings {
      name = stem + if ending == "" { "_" } else { spelled(ending, capitals) }
      promised = name.cut_last('.').1?.lower_ascii() else ""
      if promised is "png" | "ppm" | "jpg" | "jpeg" | "gif" | "pdf"
          or (promised == "svg" and not contents.contains("<svg")) {
        check_wrong_name("{options} --out {name}")

        // That's known before the window is looked at.
        check_wrong_name("--columns 1 --level hard --show {show.name} --out {name}")
      } else {
        expect run_command("{options} --out {name}") == CommandResult {}
        expect read_file(name) == contents
      }
    }
  })
}

test "a file that has no place to go is reported before the puzzle is made" with scenarios {
  with_tool(() => {
    write_file("keys/old.svg", "old\n")

    // That there's no such step is only known once the puzzle is made.
    expect refusal_of("{twelve_steps} --show hint --step 13 --out nodir/poster.svg", 3)
      == "diagonals: \"nodir/poster.svg\": no such file or folder\n"

    // Making one this large would take far longer than a test may.
    poster = "--columns 100 --rows 100 --seed 3"
    expect refusal_of("{poster} --out nodir/poster.svg", 3).contains("nodir/poster.svg")
    expect refusal_of("{poster} --show hint --step 99999 --out keys", 3).contains("folder")
    expect refusal_of("--columns 1 --seed 7 --out nodir/poster.svg", 1).contains("medium")
  })
}

table Folder | trouble: Str {
  writable   | ""
  missing    | "no such file or folder"
  a_file     | "it isn't a folder"
  read_only  | "access is denied"
}

type Entry = fresh | old_file | folder

// Sets up what --out would meet on the disk, and returns the name to give it.
fn place(folder: Folder, entry: Entry, is_linked: Bool) -> Text {
  if folder is :a_file { write_file("top/keys", "a file") }
  if folder is :writable | :read_only {
    write_file("top/keys/old_file", "old")
    write_file("top/keys/folder/inside", "old")
  }

  main_host().run_function(() => {
    if folder is :read_only { file_details.chmod("top/keys", 0o555) }
    if is_linked { file_details.make_symlink("top/keys", "link") }
  })

  if is_linked { "link/{entry.name}" } else { "top/keys/{entry.name}" }
}

// Each of these is refused only once its puzzle is made.
const late_refusals: List<Text> = [
  "{twelve_steps} --show hint --step 13",
  "{twelve_steps} --show key --tints d9480f,f2b705",
  "{twelve_steps} --show steps --tints d9480f,f2b705",
]

test "a puzzle is made just if its file has a place to go, and the disk is left alone till then"
    with scenarios {
  (folder, entry, is_linked) = (each(Folder.all), each(Entry.all), each(false, true))
  with_tool(() => {
    name = place(folder, entry, is_linked)
    is_in_folder = folder is :writable | :read_only
    trouble = if is_in_folder and entry is :folder { "it's a folder" } else { folder.trouble }
    note = if folder is :read_only and entry is :old_file {
      " (it's writable, but its replacement couldn't be created in the same folder)"
    } else {
      ""
    }

    for options in late_refusals {
      if trouble == "" {
        expect refusal_of("{options} --out {name}", 2) == refusal_of(options, 2)
      } else {
        expect refusal_of("{options} --out {name}", 3) == "diagonals: \"{name}{note}\": {trouble}\n"
      }
    }

    // What's known without the disk comes first.
    _ = refusal_of("--columns 1 --tints gold --out {name}", 2)
    _ = refusal_of("--columns 1 --out {name}", 1)
    expect run_command("{small} --out {name}").exit_code == if trouble == "" { 0 } else { 3 }
  })
}

test "a full disk shows only in writing, and leaves the old file" with scenarios {
  with_tool(() => {
    main_host().edit_disk(disk => { disk.free_bytes = 0 })
    for name in ["old.svg", "new.svg"] {
      expect refusal_of("{small} --out {name}", 3).contains(name)
      for options in late_refusals[..2] { _ = refusal_of("{options} --out {name}", 2) }
    }
  })
}

test "one of three colors doesn't take over a key that can do without" with scenarios {
  (options, half) = each(
    ("--columns 6 --rows 8 --level easy --seed 773", 40),
    ("--shape rectangle --columns 4 --rows 3 --level easy --seed 678", 12),
  )

  with_tool(() => {
    key = tinted_key(options, "d9480f,f2b705,6a994e")
    expect key.picture() == printed_key(options)
    expect key.tint_areas().sum() == 2 * half
    expect key.tint_areas().all(area => area <= half)
  })
}

// Options, and the place in the list of each strip's color, as they were before there was a limit.
const pinned_tints: List<(Text, Text)> = [
  ("--seed 7", "0220110201020011212001211"),                                   // well within half
  ("--seed 2048", "2102121012211212101212220"),                                // 47%
  ("--shape gothic --columns 4 --rows 2 --level hard --seed 1", "011121"),     // just half
  ("--shape rectangle --columns 2 --rows 3 --level hard --seed 83", "21021"),  // just half
  // one strip is over half
  ("--shape rectangle --columns 4 --rows 2 --level easy --seed 97", "201121"),
]

test "a key that's within half, or can't be, keeps its colors" with scenarios {
  (options, expected) = each(pinned_tints)
  listed: List<Text> = ["#d9480f", "#f2b705", "#6a994e"]
  with_tool(() => {
    places = tinted_key(options, listed.join(",")).glass().map(piece => {
      "{listed.find(piece.colors[0]) else panic("not a listed color")}"
    })

    expect places.join("") == expected
  })
}
