// The puzzle and its key, as the command prints them.
import server/scenarios { CommandResult, read_file, run_command }
import ../legible
import ../main { with_tool }
import ../output { Show }
import ../samples
import ../window { Window }
import ./runs { printed_key, saved_sheet, small }

test "the command prints the sheet that's asked for, and nothing else" with scenarios {
  show = each(Show.both, Show.puzzle, Show.key)
  expected = output.render(samples.made(Window(:gothic, 4, 4), :medium, 7), 7, show)
  with_tool(() => {
    expect run_command("{small} --seed 7 --show {show.name}") == CommandResult { stdout: expected }
    expect run_command("{small} --seed 7 --show {show.name} --out old.svg") == CommandResult {}
    expect read_file("old.svg") == expected
    expect (run_command("{small} --seed 7").stdout == expected) == (show is :both)
  })
}

test "a saved puzzle has a grid that can be seen" with scenarios {
  with_tool(() => {
    bare = saved_sheet("--seed 7 --show puzzle", "puzzle.svg")
    legible.check_panes(bare)
    expect bare.picture().places_of("?").size == Window(:gothic, 10, 15).panes().size
  })
}

test "a saved key has a line that can be seen in every pane" with scenarios {
  with_tool(() => {
    key = saved_sheet("--seed 7 --show key", "key.svg")
    legible.check_lines(key)
    expect key.picture().places_of(`\/`).size == Window(:gothic, 10, 15).panes().size
  })
}

test "every number can be read, in a saved puzzle and in its key" with scenarios {
  with_tool(() => {
    options = "--shape rose --columns 14 --rows 14 --level hard --seed 7"
    both = saved_sheet(options, "both.svg")
    legible.check_numbers(both)
    expect both.find("numbers", "text").size == 2 * printed_key(options).places_of("01234").size
  })
}
