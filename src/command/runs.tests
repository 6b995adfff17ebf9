// Options and helpers for the tests that run the command.
import server/scenarios { CommandResult, main_host, read_file, run_command }
import ../model { Picture }
import ../printed { Panel }

pub const small = "--columns 4 --rows 4"

// A medium puzzle whose last step avoids a loop, and whose key needs three colors.
pub const twelve_steps = "--columns 5 --rows 5 --seed 7"

pub const autumn = "d9480f,f2b705,6a994e,fdf0d5"

// The numbers and lines of the key that's printed for these options.
pub fn printed_key(options: Str) -> Picture {
  Panel(run_command("{options} --show key").stdout).picture()
}

pub fn saved_sheet(options: Str, file: Str) -> Panel {
  expect run_command("{options} --out {file}") == CommandResult {}
  Panel(read_file(file) else panic("nothing was saved"))
}

// The run is refused with this exit code, and neither makes nor changes a file.
pub fn refusal_of(arguments: Str, exit_code: Int) -> Text {
  before = main_host().edit_disk(disk => copy disk.files)
  refusal = run_command(arguments)
  expect refusal.exit_code == exit_code and refusal.stdout == ""
  expect main_host().edit_disk(disk => copy disk.files) == before
  refusal.stderr
}

// The run exits with 2 and says all of these words, whether it would print, replace a file or make
// one.
pub fn check_wrong_option(options: Str, words: [Str]) {
  ending = if options.contains("--show steps") { "txt" } else { "svg" }
  for out in ["", " --out old.{ending}", " --out new.{ending}"] {
    message = refusal_of("{options}{out}", 2)
    expect words.all(word => message.contains(word))
  }
}
