// What the command prints for a design: one of its sheets, or its steps.
import big
import ./glass_art { Glass }
import ./hint_sheet
import ./line_art
import ./maker { Design }
import ./sheet
import ./solver { Level }
import ./step { Step }
import ./tinting
import ./walkthrough

pub type Show = both | puzzle | key | steps | hint

// However large it is, one that's past the last step is told how many steps there are.
pub type StepNumber = big.Integer where it.sign() > 0, "must be at least 1"

pub type NoSuchStep { pub step_count: Int }

// Without glass of its own, a key has the usual six tints. Without a step's number, a hint is for
// the step where readers stick.
pub fn render(
  design: Design,
  seed: u64,
  show: Show,
  own_glass: Glass? = none,
  step_number: StepNumber? = none,
) -> Text {
  // A bare sheet is drawn without the code that draws an answer, or the code that finds one.
  claim if show is :puzzle {
    tinting.tinted never called
      and glass_art.pieces never called
      and glass_art.lead never called
      and glass_art.thread never called
      and line_art.path never called
  }

  claim if show is :both | :puzzle | :key {
    solver.deduce never called and walkthrough.steps_of never called
  }

  label = label_of(design, seed)
  match show {
    :both => sheet.both(design, label, own_glass)
    :puzzle => sheet.bare(design.puzzle, label)
    :key => sheet.key(design, label, own_glass)
    :steps => "{label}\n" + walkthrough.text(design.puzzle, walkthrough.steps_of(design))
    :hint => {
      steps = walkthrough.steps_of(design)
      at = chosen_step(steps, design.level, step_number)
      hint_sheet.draw(design.puzzle, label, steps[..at], steps[at])
    }
  }
}

// The options and the seed that make this design again.
pub fn label_of(design: Design, seed: u64) -> Text {
  window = design.puzzle.window
  "{design.level.name} · {window.shape.name} {window.columns} × {window.rows} · seed {seed}"
}

// Counts from 0.
fn chosen_step(steps: [Step], level: Level, asked: StepNumber?) -> Int {
  number = asked else return walkthrough.sticking_point(steps, level)
  if number.to_int() is some(small) and small <= steps.size { return small - 1 }
  fail NoSuchStep { step_count: steps.size }
}
