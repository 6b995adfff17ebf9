// The command: reads the options, makes a puzzle, and prints or saves its picture or its steps.
import cli
import io
import random
import ./destination
import ./glass_art
import ./maker { Design }
import ./outline { Shape }
import ./output { NoSuchStep, Show, StepNumber }
import ./palette
import ./solver { Level }
import ./tinting
import ./window { Length, Window, max_area }

// A seed that the program picks is short enough to copy from a printed page.
const picked_seeds = 1_000_000

// The endings of formats that this program never writes.
const foreign_endings: List<Text> = [".png", ".ppm", ".jpg", ".jpeg", ".gif", ".pdf"]

// Makes a stained glass puzzle of diagonals, as an SVG picture.
// Columns times rows may be at most 10000.
// --show steps gives plain text instead, which works the puzzle a step at a time.
// --show hint draws one of those steps. By default it's where readers stick: step 1 if easy,
// the first loop step if medium, and the first hard step if hard.
// --tints fills the key's strips flat, in up to 12 colors. Each is six hex digits, with or without
// a #, as in --tints d9480f,f2b705,6a994e,fdf0d5
// Strips that share a line differ, so most keys need at least 3 different colors.
data Options {
  shape: Shape = :gothic,  // the window's shape
  columns: Length = 10,    // its width in panes
  rows: Length = 15,       // its height in panes
  level: Level = :medium,  // how hard the puzzle is
  seed: u64?,              // repeat the puzzle with this seed in its caption
  show: Show = :both,      // what to show
  step: StepNumber?,       // the step that a hint draws, from 1
  tints: Text?,            // the colors of the key's glass, with commas between them
  out: cli.File?,          // save it here instead of printing it
}
  where columns * rows <= max_area, "columns times rows may be at most 10000",
    step is none or show is :hint, "--step needs --show hint"

Options is cli.Cli {
  shape as "--shape",
  level as "--level",
  show as "--show",
  step as "--step N",
  tints as "--tints LIST",
  out as "-o --out"
}

// For a side that's out of range, cli gives only that side's range, or none if it overflows.
fn with_size_limit(take e: cli.Error) -> cli.Error {
  if e.reason is not :invalid or (e.name != "--columns" and e.name != "--rows") { return e }
  cli.invalid("diagonals", "{e.name} must be at least 1, and columns times rows at most {max_area}")
}

// The name's ending, if it promises a format that the file wouldn't have.
fn wrong_ending(name: Str, show: Show) -> Text? {
  ending = ".{(try name.cut_last('.').1).lower_ascii()}"
  if foreign_endings.has(ending) or (ending == ".svg" and show is :steps) { ending } else { none }
}

fn main() -> u8 {
  options = cli.read<Options>("diagonals") catch e { return cli.report(with_size_limit(e)) }
  tints = options.tints.map(list => palette.parse(list)) catch e {
    return cli.report(cli.invalid("diagonals", "--tints: {e}"))
  }

  if options.out is some(file) and wrong_ending(file.text(), options.show) is some(ending) {
    return cli.report(
      cli.invalid(
        "diagonals",
        "--out can't end in {ending}: pictures are SVG, and steps are plain text",
      )
    )
  }

  window = Window(options.shape, options.columns, options.rows)
  if not maker.has_room(window, options.level) {
    return io.report(
      1,
      "diagonals: this window has no {options.level.name} puzzle. Try at least 3 columns and 3 rows.",
    )
  }

  if options.out is some(file) {
    destination.check(file.path()) catch e { return io.report(3, "diagonals: {e}") }
  }

  seed = options.seed else u64(Random.below(picked_seeds))
  var rng = random.new(seed)
  design = maker.make(window, options.level, edit rng) catch _ { panic("the window has room") }
  text = {
    // One set of options serves every page, so colors that don't suit the key are refused for all.
    own_glass = tints.map(own => glass_art.own_glass(design, own))
    output.render(design, seed, options.show, own_glass, options.step)
  } catch e {
    return io.report(2, match e {
      NoSuchStep { step_count } =>
        "diagonals: --step may be at most {step_count}, this puzzle's number of steps"
      tinting.TooFewTints {} =>
        "diagonals: --tints: strips that share a line differ, so this key needs 3 different colors"
    })
  }

  io.save_or_print(options.out?.path(), add => add(text)) catch e {
    return io.report(3, "diagonals: {e}")
  }

  0
}
