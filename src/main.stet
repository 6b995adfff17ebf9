// The command: reads the options, makes a puzzle, and prints or saves its picture or its steps.
import cli
import io
import random
import ./destination
import ./glass_art
import ./maker
import ./outline { Shape }
import ./output { Show, StepNumber }
import ./palette
import ./solver { Level }
import ./tinting
import ./window { Length, Window, max_area }

const program: Literal = "diagonals"

// A seed that the program picks is short enough to copy from a printed page.
const picked_seeds = 1_000_000

table Refusal  | exit_code: u8 {
  no_room      | 1
  wrong_option | 2
  cannot_write | 3
}

// Makes a stained glass puzzle of diagonals, as an SVG picture.
// Columns times rows may be at most 10000.
// --show steps gives plain text instead, which works the puzzle a step at a time.
// --show hint draws one of those steps. By default it's where readers stick: step 1 if easy,
// the first loop step if medium, and the first hard step if hard.
// --tints fills the key's strips flat, in up to 12 colors. Each is six hex digits, with or without
// a #, as in --tints d9480f,f2b705,6a994e,fdf0d5
// Strips that share a line differ, so most keys need at least 3 different colors.
data Options {
  shape: Shape = :gothic,  // the window's shape
  columns: Length = 10,    // its width in panes
  rows: Length = 15,       // its height in panes
  level: Level = :medium,  // how hard the puzzle is
  seed: u64?,              // repeat the puzzle with this seed in its caption
  show: Show = :both,      // what to show
  step: StepNumber?,       // the step that a hint draws, from 1
  tints: Text?,            // the colors of the key's glass, with commas between them
  out: cli.File?,          // save it here instead of printing it
}

Options is cli.Cli {
  shape as "--shape",
  level as "--level",
  show as "--show",
  step as "--step N",
  tints as "--tints LIST",
  out as "-o --out"
}

fn main() -> u8 {
  run() catch e {
    return match e {
      cli.Error(stop) => cli.report(stop)
      palette.ListError(why) => refuse_like_cli("--tints: {why}")
      destination.WrongEnding { ending } =>
        refuse_like_cli("--out can't end in {ending}: pictures are SVG, and steps are plain text")
      maker.NoRoom { level } => refuse(
        :no_room,
        "this window has no {level.name} puzzle. Try at least 3 columns and 3 rows.",
      )
      tinting.TooFewTints {} => refuse(
        :wrong_option,
        "--tints: strips that share a line differ, so this key needs 3 different colors",
      )
      output.NoSuchStep { step_count } =>
        refuse(:wrong_option, "--step may be at most {step_count}, this puzzle's number of steps")
      io.Error(why) => refuse(:cannot_write, "{why}")
    }
  }

  0
}

// The first check that fails ends the run, so their order here is the order of refusals in
// NOTES.md.
fn run() {
  options = read_options()
  tints = options.tints.map(list => palette.parse(list))
  if options.out is some(file) { destination.check_ending(file.text(), options.show) }
  window = Window(options.shape, options.columns, options.rows)
  maker.check_room(window, options.level)
  if options.out is some(file) { destination.check_place(file.path()) }

  // This may take many minutes, so only the checks that need the puzzle come after it.
  seed = options.seed else u64(Random.below(picked_seeds))
  var rng = random.new(seed)
  design = maker.make(window, options.level, edit rng)

  // One set of options serves every page, so colors that don't suit the key are refused for all.
  own_glass = tints.map(own => glass_art.own_glass(design, own))
  text = output.render(design, seed, options.show, own_glass, options.step)
  io.save_or_print(options.out?.path(), add => add(text))
}

// The rules that span two options are here, since a `where`'s message can't name `max_area`.
fn read_options() -> Options {
  claim if succeeds { result.columns * result.rows <= max_area }

  options = cli.read<Options>(program) catch e { fail with_size_limit(e) }
  if options.columns * options.rows > max_area {
    fail cli.invalid(program, "columns times rows may be at most {max_area}")
  }

  if options.step is not none and options.show is not :hint {
    fail cli.invalid(program, "--step needs --show hint")
  }

  options
}

// For a side that's out of range, cli gives only that side's range, or none if it overflows.
fn with_size_limit(take e: cli.Error) -> cli.Error {
  if e.reason is not :invalid or (e.name != "--columns" and e.name != "--rows") { return e }
  cli.invalid(program, "{e.name} must be at least 1, and columns times rows at most {max_area}")
}

fn refuse(refusal: Refusal, message: LogLine) -> u8 {
  io.report(refusal.exit_code, "{program}: {message}")
}

// For an option that's wrong whatever the puzzle. It exits with 2, and points to --help.
fn refuse_like_cli(message: LogLine) -> u8 { cli.report(cli.invalid(program, message)) }
