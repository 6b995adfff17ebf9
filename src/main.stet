// The command: reads the options, makes a puzzle, and prints or saves its picture.
import cli
import io
import random
import ./maker
import ./outline { Shape }
import ./sheet { Show }
import ./solver { Level }
import ./window { Length, Window }

// A seed that the program picks is short enough to copy from a printed page.
const picked_seeds = 1_000_000

// Makes a stained glass puzzle of diagonals, as an SVG picture.
data Options {
  shape: Shape = :gothic,  // the window's shape
  columns: Length = 10,    // its width in panes
  rows: Length = 15,       // its height in panes
  level: Level = :medium,  // how hard the puzzle is
  seed: u64?,              // repeat the puzzle with this seed in its caption
  show: Show = :both,      // what to draw
  out: cli.File?,          // save the picture here instead of printing it
}

Options is cli.Cli {
  shape as "--shape", level as "--level", show as "--show", out as "-o --out"
}

fn main() -> u8 {
  options = cli.read<Options>("diagonals") catch e { return cli.report(e) }
  seed = options.seed else u64(Random.below(picked_seeds))
  var rng = random.new(seed)
  window = Window(options.shape, options.columns, options.rows)
  design = maker.make(window, options.level, edit rng) catch maker.NoRoom {} {
    return io.report(
      1,
      "diagonals: this window has no {options.level.name} puzzle. Try at least 3 columns and 3 rows.",
    )
  }

  picture = sheet.draw(design, seed, options.show)
  io.save_or_print(options.out?.path(), add => add(picture)) catch e {
    return io.report(3, "diagonals: {e}")
  }

  0
}
