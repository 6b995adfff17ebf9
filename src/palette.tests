test "a color is six hex digits, in either case, with or without a #" {
  expect parse("d9480f,#F2B705,#000000,FFffFF").colors == [0xd9480f, 0xf2b705, 0, 0xffffff]
}

test "any color can be listed" (color: Rgb) {
  digits = color.hex(6)
  other = color ^ 1
  expect parse("{each("", "#")}{each(digits, digits.upper_ascii())},{other.hex(6)}").colors
    == [color, other]
}

test "a color that's listed twice is kept once, however it's spelled" {
  expect parse("d9480f,f2b705,#D9480F,d9480f").colors == [0xd9480f, 0xf2b705]
}

const not_colors: List<Text> = [
  "gold", "4af", "#4af", "d9480", "d9480f0", "d9480fff", "#", "##d9480f", "#d9480", "d9480g",
  " d9480f", "d9480f ", " ", "+d9480", "-d9480", "0xd948", "d9_80f", "ééé", "d9480f;f2b705",
]

test "the first item that isn't a color is refused" {
  item = each(not_colors)
  expect parse("d9480f,{item},rust,") fails ListError.not_a_color(item)
}

test "an empty list or item is refused" {
  expect parse("") fails ListError.empty_list
  expect parse(each(",", "d9480f,", ",d9480f", "d9480f,,f2b705")) fails ListError.empty_item
}

test "a list may have twelve items and no more, even if some are the same" {
  twelve = List.filled_by(12, color => color.hex(6)).join(",")
  expect parse(twelve).colors.size == 12
  expect parse("{twelve},{each("ffffff", "000000")}") fails ListError.too_long
}

test "one color isn't enough, however often it's listed" {
  expect parse(each("d9480f", "d9480f,#D9480F,d9480f")) fails ListError.one_color
}

test "a message quotes an item, and stays on one line" {
  expect "{ListError.not_a_color("gold")}".starts_with(`"gold" isn't a color`)
  expect "{ListError.not_a_color("a\nb")}".starts_with(`"a\x0ab" isn't a color`)
}
