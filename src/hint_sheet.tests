// These tests read the SVG back, so they check what's really printed.
import ./legible
import ./maker { Design }
import ./model { Picture }
import ./outline { Shape }
import ./output { label_of, render }
import ./pair { Pair, Pairing }
import ./printed { Element, Panel, layers, marks }
import ./samples { made }
import ./solver { Level }
import ./step { Count }
import ./walkthrough
import ./window { Diagonal, Window }
import ./worked

type Modest = Int where 1 <= it <= 8

const longest_seed: u64 = 18446744073709551615

// The hint for each of a design's steps, with that step's lines of text.
fn hints_of(design: Design) -> List<(Text, List<Text>)> {
  steps = walkthrough.steps_of(design)
  wordings = worked.split_steps(walkthrough.text(design.puzzle, steps))
  List.filled_by(steps.size, at => {
    (draw(design.puzzle, label_of(design, longest_seed), steps[..at], steps[at]), copy wordings[at])
  })
}

fn with_lines(start: Picture, page: Panel, layer: Str) -> Picture {
  var drawn = copy start
  for (x, y, mark) in page.lines(layer) {
    expect drawn.rows[y][x] == '?'
    drawn.rows[y][x] = mark
  }

  drawn
}

test "a hint has the earlier lines and its own, and marks just what its text names" (
  shape: Shape,
  level: Level,
  seed: u32,
) {
  design = made(Window(shape, 5, 5), level, seed)
  bare = model.picture_of(design.puzzle, [])
  var before = copy bare
  for (text, wording) in hints_of(design) {
    page = Panel(text)
    after = worked.after(before, wording[0])
    expect page.picture() == bare
    expect with_lines(bare, page, "earlier-lines") == before
    expect with_lines(before, page, "new-lines") == after
    expect Set.of(page.squares("marked-panes")) == worked.panes_in(wording)
    expect Set.of(page.find("marked-numbers", "circle").map(ring => page.place(ring, "0,0")))
      == worked.numbers_in(wording)
    before = after
  }
}

// One layer of a sheet, as it would lie if the window's top left corner were the sheet's.
fn layer_of(page: Str, layer: Str) -> List<Element> {
  (left, top) = Panel(page).rim().origin
  marks(page).filter(element => element.layer == layer).map(element => Element {
    ..element,
    origin: (element.origin.0 - left, element.origin.1 - top),
  })
}

test "a hint has the bare puzzle's frame, panes and numbers, and its marks can be seen" {
  design = made(Window(each(Shape.all), 5, 6), :hard, 1)
  bare = render(design, 1, :puzzle)
  for (page, wording) in hints_of(design) {
    legible.check_hint_marks(Panel(page))
    for layer in ["frame", "panes", "rim", "numbers"] {
      expect layer_of(page, layer) == layer_of(bare, layer)
    }

    // There's no glass, and nothing is painted over the lines but the numbers and their rings.
    order: List<Text> = [
      "frame", "columns", "rows", "panes", "marked-panes", "rim", "earlier-lines", "new-lines",
      "marked-numbers", "numbers",
    ]
    is_loop = wording[0].contains("loop")
    expect layers(page) == order.filter(layer => not (is_loop and layer == "marked-numbers"))
  }
}

test "each corner's letters are above it, and its number is to its left" {
  window = Window(:gothic, 28, 3)
  page = Panel(hints_of(made(window, :easy, 1))[0].0)
  (left, top) = page.rim().origin
  (letters, numbers) = (page.find("columns", "text"), page.find("rows", "text"))
  expect letters.size == 29 and numbers.size == 4
  for x, letter in letters {
    for y, number in numbers {
      expect (letter.origin.0 - left, number.origin.1 - top) == (F64(30 * x), F64(30 * y))
      expect worked.corner_named("{letter.text}{number.text}") == (2 * x, 2 * y)
    }
  }
}

test "a hint's caption has its step's whole text, and all its words can be read" (
  shape: Shape,
  columns: Modest,
  level: Level,
  seed: u32,
) {
  design = made(Window(shape, if level is :easy { columns } else { columns + 1 }, 5), level, seed)
  for (text, wording) in hints_of(design) {
    page = Panel(text)
    legible.check_words(page)
    caption = page.find("", "text").map(line => copy line.text)
    expect caption[0] == "Hint" and caption[1] == label_of(design, longest_seed)
    explanation = if wording.size > 1 { " {about_slanting_alike}" } else { "" }
    expect caption[2..].join(" ") == wording.map(line => copy line.trim()).join(" ") + explanation
  }
}

test "a hint with many pairs fits under the narrowest window, and the names fit the longest" {
  (columns, rows) = each((2, 5000), (5000, 2), (1, 10_000), (10_000, 1), (700, 14), (100, 100))
  var puzzle =
    model.unnumbered(Window(if columns == 100 { :gothic } else { :rectangle }, columns, rows))
  for edit number in puzzle.numbers { number = 2 }

  // This needn't be a true step. It only has to have long names.
  pane = puzzle.window.panes().last() else panic("a window has panes")
  pair = Pair { corner: pane, quarter: if columns == 1 { :upper_right } else { :lower_right } }
  shown = Step {
    reason: :hard(
      Count { corner: pane, verdict: :needs_all },
      Pairing { pair, rests_on: List.filled(20, pair) },
    ),
    lines: List.filled(2, Diagonal { pane, slant: :rising }),
  }

  label = "medium · rectangle {columns} × {rows} · seed {longest_seed}"
  legible.check_words(Panel(draw(puzzle, label, [], shown)))
}
