// --tints: the colors of the key, how they're spread, and the lists that are refused.
import server/scenarios { read_file, run_command }
import ../legible
import ../main { with_tool }
import ../output { Show }
import ../palette { Rgb }
import ../printed { Panel }
import ../samples
import ./runs { autumn, check_wrong_option, printed_key, saved_sheet, twelve_steps }

const twelve_tints = spelled_every_way(samples.twelve_colors)

// A list for --tints, with and without a #, and in both cases.
fn spelled_every_way(colors: [Rgb]) -> Text {
  items = List.filled_by(colors.size, at => {
    digits = if at % 2 == 0 { colors[at].hex(6).upper_ascii() } else { colors[at].hex(6) }
    if at % 4 < 2 { "#{digits}" } else { digits }
  })

  items.join(",")
}

// The glass has each color of this list, and no other.
fn check_tints(page: Panel, list: Str) {
  expect Set.of(page.find("glass", "path").map(piece => copy piece.attributes["fill"]))
    == Set.of(list.split(',').map(item => "#" + item.trim_prefix("#").lower_ascii()))
}

fn tinted_key(options: Str, list: Str) -> Panel {
  key = saved_sheet("{options} --show key --tints {list}", "key.svg")
  check_tints(key, list)
  legible.check_lines(key)
  key
}

test "--tints colors the key's strips, and leaves the bare puzzle beside it alone" with scenarios {
  with_tool(() => {
    (tinted, usual) =
      (saved_sheet("--seed 7 --tints {autumn}", "autumn.svg"), saved_sheet("--seed 7", "usual.svg"))
    check_tints(tinted, autumn)
    expect tinted.find("glass", "path").size == 25
    expect tinted.elements.filter(element => element.layer != "glass") == usual.without_tints()
    expect run_command("--seed 7 --tints {autumn}").stdout == read_file("autumn.svg")
    expect tinted_key("--seed 7", autumn).picture() == printed_key("--seed 7")
  })
}

test "a key can use twelve tints" with scenarios {
  with_tool(() => {
    options = "--shape rose --columns 14 --rows 14 --level hard --seed 7"
    expect tinted_key(options, twelve_tints).picture() == printed_key(options)
  })
}

test "dark tints are used exactly, and the lines can still be seen" with scenarios {
  list = each("000000,26242b,1b2a49", "000000,ffffff,767676")
  with_tool(() => {
    expect tinted_key("--seed 7", list).picture() == printed_key("--seed 7")
  })
}

test "two colors are used, if the key's strips allow it" with scenarios {
  with_tool(() => {
    options = "--shape rectangle --columns 28 --rows 1 --level easy --seed 2"
    expect tinted_key(options, "d9480f,f2b705").picture() == printed_key(options)
    expect run_command("{options} --tints d9480f,f2b705 --show steps")
      == run_command("{options} --show steps")
  })
}

test "--tints changes nothing in a bare puzzle, its steps or a hint" with scenarios {
  puzzle = each("--seed 7", "--shape rectangle --columns 3 --rows 3 --level easy --seed 1")
  options = "{puzzle} --show {each("puzzle", "steps", "hint")}"
  with_tool(() => {
    usual = run_command(options)
    expect usual.exit_code == 0
    for list in [autumn, "000000,26242b,1b2a49"] {
      expect run_command("{options} --tints {list}") == usual
    }
  })
}

test "one of three colors doesn't take over a key that can do without" with scenarios {
  (options, half) = each(
    ("--columns 6 --rows 8 --level easy --seed 773", 40),
    ("--shape rectangle --columns 4 --rows 3 --level easy --seed 678", 12),
  )

  with_tool(() => {
    key = tinted_key(options, "d9480f,f2b705,6a994e")
    expect key.picture() == printed_key(options)
    expect key.tint_areas().sum() == 2 * half
    expect key.tint_areas().all(area => area <= half)
  })
}

// Options, and the place in the list of each strip's color. None of these keys is tinted again.
const pinned_tints: List<(Text, Text)> = [
  ("--seed 7", "0220110201020011212001211"),                                   // well within half
  ("--seed 2048", "2102121012211212101212220"),                                // 47%
  ("--shape gothic --columns 4 --rows 2 --level hard --seed 1", "011121"),     // just half
  ("--shape rectangle --columns 2 --rows 3 --level hard --seed 83", "21021"),  // just half
  // one strip is over half
  ("--shape rectangle --columns 4 --rows 2 --level easy --seed 97", "201121"),
]

test "a key that's within half, or can't be, keeps its first colors" with scenarios {
  (options, expected) = each(pinned_tints)
  listed: List<Text> = ["#d9480f", "#f2b705", "#6a994e"]
  with_tool(() => {
    places = tinted_key(options, listed.join(",")).glass().map(piece => {
      "{listed.find(piece.colors[0]) else panic("not a listed color")}"
    })

    expect places.join("") == expected
  })
}

fn check_wrong_tints(options: Str, message: Str) {
  for show in Show.all {
    check_wrong_option("{options} --show {show.name}", ["--tints", message])
  }
}

const wrong_lists: List<(Text, Text)> = [
  ("d9480f,gold,6a994e,fdf0d5,42d4f4", `"gold"`),
  ("{autumn},4af", `"4af"`),
  ("{autumn},", "an item of the list is empty"),
  ("", "--tints: the list is empty"),
  ("{twelve_tints},f032e6", "at most 12 colors"),
  ("d9480f", "one color isn't enough"),
  ("d9480f,#D9480F,d9480f", "one color isn't enough"),
]

test "a list that can't be used is a wrong option, whatever is shown" with scenarios {
  (list, message) = each(wrong_lists)
  with_tool(() => {
    check_wrong_tints("--seed 7 --tints={list}", message)

    // That's known before the window is looked at.
    check_wrong_tints("--columns 1 --level hard --tints={list}", message)
  })
}

test "two colors are refused for every page, if the key's strips need three" with scenarios {
  list = each("d9480f,f2b705", "d9480f,f2b705,#D9480F")
  with_tool(() => check_wrong_tints("{twelve_steps} --tints {list}", "needs 3 different colors"))
}
