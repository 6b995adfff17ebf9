// The colors that a magazine gives a key's glass, as they're listed after --tints.

const max_colors = 12

// Red, green and blue, a byte each.
pub type Rgb = Int where 0 <= it <= 0xffffff

// Its colors are in the order in which they were listed.
pub type Palette { pub readonly colors: List<Rgb> }

pub type ListError = empty_list | empty_item | not_a_color(Text) | too_long | one_color

ListError is Shown {
  fn text(self) -> LogLine {
    match self {
      :empty_list => "the list is empty"
      :empty_item => "an item of the list is empty"
      :not_a_color(item) => "{quoted_line(item)} isn't a color of six hex digits, such as d9480f"
      :too_long => "the list may have at most {max_colors} colors"
      :one_color => "strips that share a line differ, so one color isn't enough. Give at least 3"
    }
  }
}

// A color that's listed twice is kept once.
pub fn parse(list: Str) -> Palette {
  if list.is_empty() { fail ListError.empty_list }
  items = list.split(',').list()
  var colors = List<Rgb>()
  for item in items {
    if item.is_empty() { fail ListError.empty_item }
    colors.push_unique(parse_color(item) else fail ListError.not_a_color(item))
  }

  if items.size > max_colors { fail ListError.too_long }

  // Every key has two strips that share a line, so there's no need to make the puzzle first.
  if colors.size == 1 { fail ListError.one_color }
  Palette { colors }
}

fn parse_color(item: Str) -> Rgb? {
  digits = item.trim_prefix("#")
  if digits.size != 6 { return none }
  Rgb.of(try digits.parse_digits(16))
}
