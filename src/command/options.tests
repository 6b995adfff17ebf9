// The help, wrong options, windows that are too large or too small, and the order of refusals.
import server/scenarios { run_command }
import ../main { Side, with_tool }
import ../outline { Shape }
import ../solver { Level }
import ../window { max_area }
import ./runs { autumn, check_wrong_option, refusal_of, twelve_steps }

test "the help gives the limit, and describes steps, hints and tints" with scenarios {
  with_tool(() => {
    help = run_command("--help").stdout
    expect help.contains("Columns times rows may be at most 10000.") and not help.contains("65535")

    // The help is a comment, so only this keeps it in step with the code.
    expect help.contains("at most {max_area}.")
    expect ["--show steps", "--show hint", "--step N"].all(words => help.contains(words))
    expect ["--tints LIST", "--tints {autumn}", "12 colors"].all(words => help.contains(words))
  })
}

test "a wrong option is refused by name" with scenarios {
  with_tool(() => {
    for wrong in ["--columns 0", "--rows 65536", "--seed -1", "--shape star", "--level evil"] {
      check_wrong_option(wrong, [wrong.cut(' ').0])
    }
  })
}

const too_large: List<Text> = [
  "--columns 1 --rows 10001 --level hard",
  "--shape rose --columns 101 --rows 100 --level easy --seed 1",
  "--columns 667",
  "--rows 1001",
  "--columns 1000 --rows 1000",
  "--columns 65535 --rows 65535 --seed 1",
  "--columns 4294967296 --rows 4294967296",
  "--columns 99999999999999999999",
  "--rows 99999999999999999999",
]

test "a window that's too large is a wrong option, and nothing is saved" with scenarios {
  with_tool(() => {
    for options in too_large { check_wrong_option(options, ["10000"]) }
  })
}

test "any window over the limit is refused, whatever its shape, level and seed" (
  side: Side,
  excess: u32,
  shape: Shape,
  level: Level,
  seed: u64,
) with scenarios {
  others = "--shape {shape.name} --level {level.name} --seed {seed}"
  shortest = 10_000 / side + 1
  with_tool(() => {
    for other_side in [shortest, shortest + excess] {
      check_wrong_option("--columns {side} --rows {other_side} {others}", ["10000"])
      check_wrong_option("--columns {other_side} --rows {side} {others}", ["10000"])
    }
  })
}

const no_room = "diagonals: this window has no hard puzzle. Try at least 3 columns and 3 rows.\n"

test "a window with no room for its level is refused, even at the limit" with scenarios {
  options = "--columns 1 --rows {each(1, 10_000)} --level hard"
  with_tool(() => {
    for out in ["", " --out old.svg"] { expect refusal_of("{options}{out}", 1) == no_room }
  })
}

test "a window that's too large or too small is refused for steps and hints too" with scenarios {
  show = each("--show steps", "--show hint", "--show hint --step 2")
  with_tool(() => {
    check_wrong_option("--columns 101 --rows 100 {show}", ["10000"])
    expect refusal_of("--columns 1 --level hard {show}", 1) == no_room
  })
}

const two_colors = "--tints d9480f,f2b705"

// Each run has two faults or more. With it are the exit code and some words of the one that wins.
const rival_faults: List<(Text, Int, Text)> = [
  ("--columns 101 --rows 100 --step 3", 2, "10000"),
  ("--step 3 --tints gold", 2, "--step needs --show hint"),
  ("--seed 7 --show hint --step 0 --out nodir/hint.svg", 2, "--step"),
  ("--tints gold --out a.png", 2, "gold"),
  ("--columns 1 --level hard --tints d9480f,#D9480F", 2, "one color isn't enough"),
  ("--columns 1 --out nodir/a.png", 2, "can't end in .png"),
  ("--columns 3 --rows 2 --seed 7 --out nodir/a.svg", 1, "no medium puzzle"),
  ("{twelve_steps} {two_colors} --out old.svg/key.svg", 3, "folder"),
  ("{twelve_steps} {two_colors} --show hint --step 13", 2, "3 different colors"),
]

test "of several faults, the one that's checked first is reported" with scenarios {
  (options, exit_code, words) = each(rival_faults)
  with_tool(() => { expect refusal_of(options, exit_code).contains(words) })
}
