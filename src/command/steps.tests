// --show steps, --show hint and --step.
import server/scenarios { CommandResult, read_file, run_command }
import ../legible
import ../main { with_tool }
import ../outline { Shape }
import ../printed { Panel }
import ../solver { Level }
import ../worked
import ./runs { check_wrong_option, printed_key, saved_sheet, twelve_steps }

fn check_steps(options: Str, expected: Str) {
  with_tool(() => {
    expect run_command("{options} --show steps") == CommandResult { stdout: "{expected}\n" }
    expect run_command("{options} --show steps --out steps.txt") == CommandResult {}
    expect read_file("steps.txt") == "{expected}\n"
  })
}

test "an easy puzzle's steps are all counting" with scenarios {
  expected = """
    easy · rectangle 3 × 3 · seed 1
    1. The 1 at D1 needs all its open panes: draw D1-C2.
    2. The 1 at C2 has all its lines: draw C1-B2, B2-C3, D2-C3.
    3. The 2 at C3 has all its lines: draw B3-C4, D3-C4.
    4. The 1 at B3 has all its lines: draw B2-A3, A3-B4.
    5. The 1 at A2 needs all its open panes: draw B1-A2.
    """

  check_steps("--shape rectangle --columns 3 --rows 3 --level easy --seed 1", expected)
}

test "a medium puzzle's steps avoid a loop where counting is stuck" with scenarios {
  expected = """
    medium · gothic 5 × 5 · seed 7
    1. The 0 at B3 has all its lines: draw B2-C3, A3-B4, C3-B4.
    2. The 2 at B4 has all its lines: draw A4-B5, C4-B5.
    3. The 1 at A5 needs all its open panes: draw A5-B6.
    4. The 2 at E6 needs all its open panes: draw D5-E6, F5-E6.
    5. The 1 at D6 needs all its open panes: draw C5-D6.
    6. The 3 at D5 needs all its open panes: draw C4-D5, E4-D5.
    7. The 2 at C4 has all its lines: draw C3-D4.
    8. The 3 at C3 has all its lines: draw C2-D3.
    9. The 2 at D2 needs all its open panes: draw C1-D2, D2-E3.
    10. The 1 at E3 has all its lines: draw D3-E4, F3-E4.
    11. The 2 at C5 needs all its open panes: draw C5-B6.
    12. E4-F5 would close a loop: draw F4-E5.
    """

  check_steps("--columns 5 --rows 5 --seed 7", expected)
}

test "a hard step lists its pairs under it" with scenarios {
  expected = """
    hard · rectangle 3 × 3 · seed 40
    1. Panes A1 and B1 give one line, so the 1 at B2 has all its lines: draw A2-B3, C2-B3.
      Panes A1 and B1 slant alike: no V fits the 1 at B1 and the 1 at B2.
    2. The 2 at B3 has all its lines: draw A3-B4, C3-B4.
    3. The 1 at C3 has all its lines: draw C2-D3, D3-C4.
    4. The 2 at C2 has all its lines: draw C1-B2, C1-D2.
    5. The 1 at B1 needs all its open panes: draw B1-A2.
    """

  check_steps("--shape rectangle --columns 3 --rows 3 --level hard --seed 40", expected)
}

test "a hard step may rest on a long chain of pairs" with scenarios {
  expected = """
    hard · arch 4 × 4 · seed 269
    1. Panes A3 and B3 give one line, so the 3 at B3 needs all its open panes: draw A2-B3, C2-B3.
      Panes A3 and A4 slant alike: no V fits the 1 at A4.
      Panes A4 and B4 slant alike: no V fits the 1 at B5.
      Panes D3 and D4 slant alike: no V fits the 2 at D4 and the 1 at E4.
      Panes C3 and C4 slant alike: no V fits the 2 at C4 and the 2 at D4.
      Panes B3 and B4 slant alike: no V fits the 2 at C4.
    2. The 1 at B2 needs all its open panes: draw C1-B2.
    3. The 1 at C1 has all its lines: draw D1-C2.
    4. The 2 at D2 needs all its open panes: draw D2-C3, D2-E3.
    5. The 1 at C3 has all its lines: draw B3-C4, D3-C4.
    6. The 3 at B3 has all its lines: draw A3-B4.
    7. The 2 at D3 needs all its open panes: draw D3-E4.
    8. The 1 at A4 needs all its open panes: draw A4-B5.
    9. The 2 at C4 has all its lines: draw B4-C5, D4-C5.
    10. The 2 at D4 needs all its open panes: draw D4-E5.
    """

  check_steps("--shape arch --columns 4 --rows 4 --level hard --seed 269", expected)
}

test "the label has the whole of the largest seed" with scenarios {
  expected = """
    easy · rose 3 × 3 · seed 18446744073709551615
    1. The 0 at D1 has all its lines: draw C1-D2.
    2. The 1 at C1 has all its lines: draw B1-C2.
    3. The 1 at A4 needs all its open panes: draw B3-A4.
    4. The 1 at B3 has all its lines: draw B2-A3, B2-C3, C3-B4.
    5. The 1 at A2 needs all its open panes: draw B1-A2.
    6. The 0 at C4 has all its lines: draw C3-D4.
    7. The 1 at D3 needs all its open panes: draw C2-D3.
    """

  check_steps(
    "--shape rose --columns 3 --rows 3 --level easy --seed 18446744073709551615",
    expected,
  )
}

test "two colors that suit the key leave its steps alone" with scenarios {
  expected = """
    easy · rectangle 4 × 1 · seed 2
    1. The 0 at A1 has all its lines: draw B1-A2.
    2. The 1 at B2 needs all its open panes: draw C1-B2.
    3. The 2 at D2 needs all its open panes: draw C1-D2, E1-D2.
    """

  check_steps(
    "--shape rectangle --columns 4 --rows 1 --level easy --seed 2 --tints d9480f,f2b705",
    expected,
  )
}

test "the corners after Z are AA, AB and on" with scenarios {
  expected = """
    easy · rectangle 28 × 1 · seed 2
    1. The 0 at F1 has all its lines: draw E1-F2, G1-F2.
    2. The 1 at G1 has all its lines: draw H1-G2.
    3. The 0 at M1 has all its lines: draw L1-M2, N1-M2.
    4. The 2 at O1 needs all its open panes: draw O1-N2, O1-P2.
    5. The 1 at P1 needs all its open panes: draw P1-Q2.
    6. The 0 at V1 has all its lines: draw U1-V2, W1-V2.
    7. The 1 at W1 has all its lines: draw X1-W2.
    8. The 0 at Y1 has all its lines: draw X1-Y2, Z1-Y2.
    9. The 0 at A2 has all its lines: draw A1-B2.
    10. The 1 at B2 has all its lines: draw B1-C2.
    11. The 1 at C1 needs all its open panes: draw C1-D2.
    12. The 1 at E2 needs all its open panes: draw D1-E2.
    13. The 0 at I2 has all its lines: draw I1-H2, I1-J2.
    14. The 1 at L2 needs all its open panes: draw K1-L2.
    15. The 1 at K1 has all its lines: draw J1-K2.
    16. The 2 at R2 needs all its open panes: draw Q1-R2, S1-R2.
    17. The 0 at T2 has all its lines: draw T1-S2, T1-U2.
    18. The 2 at AA2 needs all its open panes: draw Z1-AA2, AB1-AA2.
    19. The 0 at AB2 has all its lines: draw AB1-AC2.
    """

  check_steps("--shape rectangle --columns 28 --rows 1 --level easy --seed 2", expected)
}

test "the printed steps lead from the printed puzzle to the printed key" (
  shape: Shape,
  level: Level,
  seed: u64,
) with scenarios {
  with_tool(() => {
    options = "--shape {shape.name} --columns 5 --rows 6 --level {level.name} --seed {seed}"
    bare = Panel(run_command("{options} --show puzzle").stdout)
    (label, some(steps)) =
      run_command("{options} --show steps").stdout.cut('\n') else panic("no steps")
    expect label == bare.find("", "text")[1].text
    expect worked.follow(bare.picture(), steps) == printed_key(options)
  })
}

// What's under a hint's heading and label.
fn notes_on(hint: Panel) -> Text {
  hint.find("", "text")[2..].map(line => copy line.text).join(" ")
}

test "--step picks the step that a hint draws" with scenarios {
  with_tool(() => {
    two = saved_sheet("{twelve_steps} --show hint --step 2", "two.svg")
    expect two.lines("earlier-lines").size == 3 and two.lines("new-lines").size == 2
    expect two.find("", "text").map(line => copy line.text) == [
      "Hint",
      "medium · gothic 5 × 5 · seed 7",
      "2. The 2 at B4 has all its lines: draw A4-B5, C4-B5.",
    ]

    expect run_command("{twelve_steps} --show hint --step 2").stdout == read_file("two.svg")
    last = saved_sheet("{twelve_steps} --show hint --step 12", "last.svg")
    expect notes_on(last) == "12. E4-F5 would close a loop: draw F4-E5."
  })
}

test "a hint is for the first step of the kind that its level adds" with scenarios {
  (level, words) = each((Level.easy, "1. "), (Level.medium, " loop"), (Level.hard, " one line"))
  options = "--level {level.name} --seed {each(7, 8, 9)}"
  with_tool(() => {
    steps = worked.split_steps(run_command("{options} --show steps").stdout)[1..]
    at = steps.find_where(lines => lines[0].contains(words)) else panic("there's no such step")
    hint = saved_sheet("{options} --show hint", "hint.svg")
    expect hint == saved_sheet("{options} --show hint --step {at + 1}", "chosen.svg")
    expect notes_on(hint).starts_with(steps[at].map(line => copy line.trim()).join(" "))
    expect notes_on(hint).contains("make a V") == (level is :hard)
    legible.check_hint_marks(hint)
    legible.check_words(hint)
  })
}

test "a step that's past the last is refused, with the number of steps" with scenarios {
  with_tool(() => {
    for number in ["13", "10001", "99999999999999999999"] {
      check_wrong_option("{twelve_steps} --show hint --step {number}", ["--step", "at most 12,"])
    }
  })
}

test "a step below 1, or without --show hint, is refused" with scenarios {
  with_tool(() => {
    for number in ["0", "-1", "-99999999999999999999"] {
      check_wrong_option("{twelve_steps} --show hint --step {number}", ["--step", "at least 1"])
    }

    check_wrong_option("{twelve_steps} --show hint --step first", ["--step"])
    for show in ["", "--show both", "--show puzzle", "--show key", "--show steps"] {
      check_wrong_option("--seed 7 --step 3 {show}", ["--step", "--show hint"])
    }
  })
}
