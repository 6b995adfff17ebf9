// Strips 0 and 3 both lie beside 1 and 2, which lie beside each other.
fn diamond(areas: List<Size>) -> Layout {
  Layout {
    areas,
    neighbors: [Set.of([1, 2]), Set.of([0, 2, 3]), Set.of([0, 1, 3]), Set.of([1, 2])],
  }
}

test "strips can force a tint over half, though none of them is that large" {
  expect within_half(diamond([4, 1, 1, 4]), [7, 8, 9], [9, 8, 7, 9]) == [9, 8, 7, 9]
}

test "a tint may have just half" {
  expect within_half(diamond([2, 2, 2, 2]), [7, 8, 9], [9, 8, 7, 9]) == [9, 8, 7, 9]
}

test "a fourth tint parts strips that three would force together" {
  var layout = diamond([4, 1, 1, 4, 2])
  _ = layout.neighbors[0].add(4)
  layout.neighbors.push(Set.of([0]))
  tints = within_half(layout, [6, 7, 8, 9], [9, 8, 7, 9, 6])
  expect Set.of(tints[..4]).size == 4 and tints[4] != tints[0]
}
