// These tests read the SVG back, so they check what's really printed.
import random
import ./model
import ./outline { Shape }
import ./printed { Element, Panel }
import ./solver { Level }

fn made(window: Window, level: Level, seed: Int) -> Design {
  var rng = random.new(seed)
  maker.make(window, level, edit rng)
}

// Each piece of the text that comes after `start`, up to the next `end`.
fn all_between(text: Str, start: Str, end: Str) -> List<Text> {
  pieces: List<Text> = text.split_text(start).map(piece => copy piece.cut_text(end).0)
  copy pieces[1..]
}

test "the printed key is the only answer to the printed puzzle" (
  shape: Shape,
  level: Level,
  seed: u32,
) {
  design = made(Window(shape, 5, 6), level, seed)
  bare = Panel(draw(design, seed, :puzzle)).picture()
  expect bare == model.picture_of(design.puzzle, [])
  expect bare.answers() == [Panel(draw(design, seed, :key)).picture()]
}

test "the bare puzzle has no glass and no lead" {
  page = draw(made(Window(:arch, 5, 6), :hard, 1), 1, :puzzle)
  expect not page.contains(each("glass", "lead", "url("))
}

test "the key has two triangles of glass for each pane, in tints that it defines" {
  window = Window(:rose, 9, 9)
  page = draw(made(window, :easy, 1), 1, :key)
  expect all_between(page, "class=\"glass\"", "</g>").join("").count("z") == 2 * window.panes().size
  expect Set.of(all_between(page, "url(#", ")"))
    == Set.of(all_between(page, "<radialGradient id=\"", "\""))
}

// What's painted on a sheet, as it would lie if it were moved to the right.
fn marks(page: Str, right: F64 = 0.0) -> List<Element> {
  printed.elements(page)
    .filter(element => element.name is not "svg" | "title" | "rect" | "g")
    .map(element => Element { ..element, origin: (element.origin.0 + right, element.origin.1) })
}

fn sheet_width(page: Str) -> F64 {
  attributes = printed.elements(page)[0].attributes
  expect attributes["viewBox"] == "0 0 {attributes["width"]} {attributes["height"]}"
  attributes["width"].to_float() else panic("not a width")
}

test "a sheet with both is the puzzle's sheet, with the key's to the right of it" {
  design = made(Window(:gothic, each(5, 12), 6), :medium, 1)
  (both, bare, key) = (draw(design, 1, :both), draw(design, 1, :puzzle), draw(design, 1, :key))
  expect marks(both) == marks(bare) + marks(key, sheet_width(bare))
  expect sheet_width(both) == sheet_width(bare) + sheet_width(key)
}
