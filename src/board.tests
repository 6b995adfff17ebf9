import ./model
import ./outline { Shape }

test "the fourth side of a diamond would close a loop" {
  var board = Board(Window(:rectangle, 2, 2))
  fourth = Diagonal { pane: 4, slant: :rising }
  board.draw(Diagonal { pane: 0, slant: :rising })
  board.draw(Diagonal { pane: 1, slant: :falling })
  expect not board.would_close_loop(fourth)

  board.draw(Diagonal { pane: 3, slant: :falling })
  expect board.would_close_loop(fourth)
  expect not board.would_close_loop(fourth.flipped())
}

type Modest = Int where 1 <= it <= 16

test "random lines fill the window and have no loop" (
  shape: Shape,
  columns: Modest,
  rows: Modest,
  seed: u32,
) {
  window = Window(shape, columns, rows)
  var rng = random.new(seed)
  drawn = model.picture_of(model.unnumbered(window), random_lines(window, edit rng))
  expect drawn.places_of("?").is_empty()
  expect not drawn.has_loop()
}
