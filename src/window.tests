fn sketch(window: Window) -> List<Text> {
  List.filled_by(window.rows, y => {
    var row = ""
    for x in 0..window.columns {
      row.add(if window.has_pane(y * window.stride() + x) { "#" } else { "." })
    }

    row
  })
}

expect sketch(Window(:rectangle, 3, 2)) == ["###", "###"]
expect sketch(Window(:arch, 7, 4)) == ["..###..", ".#####.", "#######", "#######"]
expect sketch(Window(:gothic, 5, 5)) == ["..#..", ".###.", "#####", "#####", "#####"]
expect sketch(Window(:rose, 5, 5)) == [".###.", "#####", "#####", "#####", ".###."]

type Modest = Int where 1 <= it <= 40

test "a window is as wide and as tall as was asked" (shape: Shape, columns: Modest, rows: Modest) {
  window = Window(shape, columns, rows)
  positions = window.panes().map(pane => window.position(pane))
  expect Set.of(positions.map(((x, _)) => x)) == Set.of(List.filled_by(columns, x => Int(x)))
  expect Set.of(positions.map(((_, y)) => y)) == Set.of(List.filled_by(rows, y => Int(y)))
}

test "the panes around a corner don't wrap to the other side" {
  window = Window(:rectangle, 2, 2)
  expect List.filled_by(9, corner => window.pane_count_at(corner)) == [1, 2, 1, 2, 4, 2, 1, 2, 1]
}

test "each spoke ends at its corner" {
  window = Window(:rectangle, 2, 2)
  spoke = window.spoke(4, each(Quarter.all)) else panic("the middle corner has four panes")
  (upper, lower) = window.ends(spoke)
  expect upper == 4 or lower == 4
}
