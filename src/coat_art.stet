// What a coat looks like, by itself and on a card.
import extra/tui { Color, Frame, Style }
import ./closet { Coat }

// A closet that has grown too big for one look is drawn in the next. `pitch` is the distance from
// one hook to the next, and `middle` is the column of the coat that has its number.
pub table Look | pitch: Int | middle: Int {
  large        | 6          | 2
  small        | 4          | 1
  tag          | 3          | 1
}

// The colors go through the rainbow, so that a row in size order looks it.
table cloth(coat: Coat) -> Color {
  1    => :numbered(203)
  2    => :numbered(208)
  3    => :numbered(220)
  4    => :numbered(112)
  5    => :numbered(42)
  6    => :numbered(44)
  7    => :numbered(75)
  8    => :numbered(141)
  else => :numbered(212)
}

// A larger coat hangs lower.
table outline(look: Look, coat: Coat) -> List<Text> {
  :large | 1..=3 => ["▟███▙", "▘▀▀▀▝"]
  :large | 4..=6 => ["▟███▙", "▘███▝"]
  :large | _     => ["▟███▙", "▌███▐"]
  :small | 1..=3 => ["▟█▙", "▝▀▘"]
  :small | _     => ["▟█▙", "▐█▌"]
  :tag   | _     => ["▐█▌"]
}

const ink: Color = :numbered(16)

// `x` and `y` are the coat's top left corner.
pub fn draw_coat(edit frame: Frame, x: Size, y: Size, coat: Coat, look: Look) {
  for line, text in outline(look, coat) {
    frame.put(x, y + line, text, Style { color: cloth(coat) })
  }

  frame.put(x + look.middle, y, "{coat}", Style { color: ink, background: cloth(coat) })
}

pub fn draw_card(edit frame: Frame, x: Size, y: Size, coat: Coat) {
  require max(x, y) < Size.largest()

  for line, text in ["╭───╮", "│   │", "╰───╯"] { frame.put(x, y + line, text, Style {}) }
  draw_coat(edit frame, x + 1, y + 1, coat, :tag)
}

// Marks the place on the table of a card that isn't there.
pub fn draw_card_space(edit frame: Frame, x: Size, y: Size) {
  for line, text in ["╭╌╌╌╮", "╎   ╎", "╰╌╌╌╯"] {
    frame.put(x, y + line, text, Style { dim: true })
  }
}

test "a coat shows its size, and stays clear of the next hook" {
  look = each(Look.all)
  coat = each(1..=9)
  var frame = Frame.new((10, 3))
  draw_coat(edit frame, 0, 0, coat, look)
  expect frame.text().char_list()[look.middle].to_digit(10) == coat
  expect frame.text().lines().all(line => line.trim_end().char_count() <= look.pitch)
}
