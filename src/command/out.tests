// --out: the names that are refused, files with no place to go, and failures in writing.
import file_details
import server/scenarios {
  CommandResult, check_all_or_nothing, main_host, read_file, run_command, write_file,
}
import ../main { with_tool }
import ../output { Show }
import ./runs { refusal_of, small, twelve_steps }

test "--out saves what would have been printed" with scenarios {
  with_tool(() => {
    expect run_command("{small} --seed 7 --out old.svg") == CommandResult {}
    expect read_file("old.svg") == run_command("{small} --seed 7").stdout
  })
}

fn check_wrong_name(arguments: Str) {
  message = refusal_of(arguments, 2)
  expect ["--out", "pictures are SVG", "steps are plain text"].all(words => message.contains(words))
}

test "a file that's named for another format is refused" with scenarios {
  with_tool(() => {
    write_file("key.PPM", "old\n")
    write_file("window.svg", "old\n")
    check_wrong_name("--seed 7 --out window.png")
    check_wrong_name("--seed 7 --show steps --out window.svg")
    check_wrong_name("--columns 100 --rows 100 --seed 3 --show key --out key.PPM")
    expect run_command("--seed 7 --out window.png.svg") == CommandResult {}
    expect read_file("window.png.svg") == run_command("--seed 7").stdout
  })
}

const endings: List<Text> = [
  ".png", ".ppm", ".jpg", ".jpeg", ".gif", ".pdf", ".svg", ".txt", "", "png", ".pngs", ".jpe",
]

// The ending, with a capital wherever `capitals` has a bit.
fn spelled(ending: Str, capitals: u8) -> Text {
  List
    .filled_by(ending.size, at => {
      letter = ending[at..at + 1]
      if ((capitals >> at) & 1) == 1 { letter.upper_ascii() } else { copy letter }
    })
    .join("")
}

test "a name is refused just if it ends as a format that its file wouldn't have" (
  show: Show,
  capitals: u8,
  stem_choice: u8,
) with scenarios {
  stem = ["window", "window.png", "window.svg", "été.", ".a", "folder.png/a"][stem_choice % 6]
  options = "--columns 3 --rows 3 --seed 4 --show {show.name}"
  with_tool(() => {
    write_file("folder.png/old", "")
    contents = run_command(options).stdout
    for ending in endings {
      name = stem + if ending == "" { "_" } else { spelled(ending, capitals) }
      promised = name.cut_last('.').1?.lower_ascii() else ""
      if promised is "png" | "ppm" | "jpg" | "jpeg" | "gif" | "pdf"
          or (promised == "svg" and not contents.contains("<svg")) {
        check_wrong_name("{options} --out {name}")

        // That's known before the window is looked at.
        check_wrong_name("--columns 1 --level hard --show {show.name} --out {name}")
      } else {
        expect run_command("{options} --out {name}") == CommandResult {}
        expect read_file(name) == contents
      }
    }
  })
}

test "a missing folder is reported, whatever is shown" with scenarios {
  (show, name) = each(
    ("", "missing/a.svg"),
    ("--show steps", "missing/a"),
    ("--show hint", "missing/a"),
    ("--show hint --step 2", "missing/a"),
  )

  with_tool(() => {
    expect refusal_of("{small} {show} --out {name}", 3)
      == "diagonals: \"{name}\": no such file or folder\n"
  })
}

test "a file that has no place to go is reported before the puzzle is made" with scenarios {
  with_tool(() => {
    write_file("keys/old.svg", "old\n")

    // That there's no such step is only known once the puzzle is made.
    expect refusal_of("{twelve_steps} --show hint --step 13 --out nodir/poster.svg", 3)
      == "diagonals: \"nodir/poster.svg\": no such file or folder\n"

    // Making one this large would take far longer than a test may.
    poster = "--columns 100 --rows 100 --seed 3"
    expect refusal_of("{poster} --out nodir/poster.svg", 3).contains("nodir/poster.svg")
    expect refusal_of("{poster} --show hint --step 99999 --out keys", 3).contains("folder")
    expect refusal_of("--columns 1 --seed 7 --out nodir/poster.svg", 1).contains("medium")
  })
}

table Folder | trouble: Str {
  writable   | ""
  missing    | "no such file or folder"
  a_file     | "it isn't a folder"
  read_only  | "access is denied"
}

type Entry = fresh | old_file | folder

// Sets up what --out would meet on the disk, and returns the name to give it.
fn place(folder: Folder, entry: Entry, is_linked: Bool) -> Text {
  if folder is :a_file { write_file("top/keys", "a file") }
  if folder is :writable | :read_only {
    write_file("top/keys/old_file", "old")
    write_file("top/keys/folder/inside", "old")
  }

  main_host().run_function(() => {
    if folder is :read_only { file_details.chmod("top/keys", 0o555) }
    if is_linked { file_details.make_symlink("top/keys", "link") }
  })

  if is_linked { "link/{entry.name}" } else { "top/keys/{entry.name}" }
}

// Each of these is refused only once its puzzle is made.
const late_refusals: List<Text> = [
  "{twelve_steps} --show hint --step 13",
  "{twelve_steps} --show key --tints d9480f,f2b705",
  "{twelve_steps} --show steps --tints d9480f,f2b705",
]

test "a puzzle is made just if its file has a place to go, and the disk is left alone till then"
    with scenarios {
  (folder, entry, is_linked) = (each(Folder.all), each(Entry.all), each(false, true))
  with_tool(() => {
    name = place(folder, entry, is_linked)
    is_in_folder = folder is :writable | :read_only
    trouble = if is_in_folder and entry is :folder { "it's a folder" } else { folder.trouble }
    note = if folder is :read_only and entry is :old_file {
      " (it's writable, but its replacement couldn't be created in the same folder)"
    } else {
      ""
    }

    for options in late_refusals {
      if trouble == "" {
        expect refusal_of("{options} --out {name}", 2) == refusal_of(options, 2)
      } else {
        expect refusal_of("{options} --out {name}", 3) == "diagonals: \"{name}{note}\": {trouble}\n"
      }
    }

    // What's known without the disk comes first.
    _ = refusal_of("--columns 1 --tints gold --out {name}", 2)
    _ = refusal_of("--columns 1 --out {name}", 1)
    expect run_command("{small} --out {name}").exit_code == if trouble == "" { 0 } else { 3 }
  })
}

test "a full disk shows only in writing, and leaves the old file" with scenarios {
  with_tool(() => {
    main_host().edit_disk(disk => { disk.free_bytes = 0 })
    for name in ["old.svg", "new.svg"] {
      expect refusal_of("{small} --out {name}", 3).contains(name)
      for options in late_refusals[..2] { _ = refusal_of("{options} --out {name}", 2) }
    }
  })
}

test "whatever fails, a file holds the old picture or the new one" with scenarios {
  with_tool(() => check_all_or_nothing("{small} --seed 7 --out old.svg"))
}
