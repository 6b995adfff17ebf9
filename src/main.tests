// These tests run the real main on a simulated machine.
import server/scenarios { CommandResult, check_all_or_nothing, read_file, run_command }

const small = "--columns 4 --rows 4"

fn with_tool(scene: fn()) {
  scenarios.run(main, autostart: false, files: [("old.svg", "an earlier picture")], scene)
}

test "the seed in a caption makes the same picture again" with scenarios {
  with_tool(() => {
    first = run_command(small)
    after_label = first.stdout.cut_text("seed ").1 else panic("the picture names no seed")
    expect run_command("{small} --seed {after_label.cut('<').0}") == first
  })
}

test "--out saves what would have been printed" with scenarios {
  with_tool(() => {
    expect run_command("{small} --seed 7 --out old.svg") == CommandResult {}
    expect read_file("old.svg") == run_command("{small} --seed 7").stdout
  })
}

test "whatever fails, a file holds the old picture or the new one" with scenarios {
  with_tool(() => check_all_or_nothing("{small} --seed 7 --out old.svg"))
}

test "a level that the window can't hold is refused, and nothing is saved" with scenarios {
  with_tool(() => {
    expect run_command("--columns 1 --rows 1 --level hard --out old.svg") == CommandResult {
      exit_code: 1,
      stderr: "diagonals: found no hard puzzle in 1000 tries. Try a larger window.\n",
    }

    expect read_file("old.svg") == "an earlier picture"
  })
}

test "a wrong option is refused by name" with scenarios {
  with_tool(() => {
    for wrong in ["--columns 0", "--rows 65536", "--seed -1", "--shape star", "--level evil"] {
      refusal = run_command(wrong)
      expect refusal.exit_code == 2 and refusal.stdout == ""
      expect refusal.stderr.contains(wrong.cut(' ').0)
    }
  })
}

test "a file that can't be saved is reported" with scenarios {
  with_tool(() => {
    expect run_command("{small} --out missing/a.svg") == CommandResult {
      exit_code: 3,
      stderr: "diagonals: \"missing/a.svg\": no such file or folder\n",
    }
  })
}
