// The rules for --out: which names it takes, and whether its file could be saved, before there's
// anything to put in it.
import io
import ./output { Show }

// The endings of formats that this program never writes.
const foreign_endings: List<Text> = [".png", ".ppm", ".jpg", ".jpeg", ".gif", ".pdf"]

// The name promises a format that its file wouldn't have.
pub type WrongEnding { pub ending: Text }

type Abandoned {}

pub fn check_ending(name: Str, show: Show) {
  extension = name.cut_last('.').1 else return
  ending = ".{extension.lower_ascii()}"
  if foreign_endings.has(ending) or (ending == ".svg" and show is :steps) {
    fail WrongEnding { ending }
  }
}

// Fails as `io.save_or_print` would, if the fault is in the name or its folder. It changes no file.
pub fn check_place(path: Path) {
  // To open a pipe is to wait for its reader, and to close it is to tell them that it's finished.
  if is_stream(path) { return }

  // A save that's abandoned follows the same links as a real one, and fails in the same words.
  io.save_or_print(path, _ => fail Abandoned {}) catch e {
    if e is io.Error(failure) and is_misplaced(failure) { fail failure }
  }
}

fn is_stream(path: Path) -> Bool {
  // If the name can't be looked up, the save will say why.
  found = io.stat(path) catch _ { return false }
  found is some(stat) and stat.kind is not :file | :folder
}

// Any other failure, such as a full disk, may have passed by the time that there's output.
fn is_misplaced(failure: io.Error) -> Bool {
  failure.reason is :missing | :not_folder | :is_folder | :denied | :read_only | :invalid
}
