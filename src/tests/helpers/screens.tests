// A helper for tests that reads the game back from a screen of 80 by 24, as a player would. It uses
// none of the drawing code.
import extra/tui { Frame }
import ../../closet { Coat }

// One line of the hallway, from left to right.
pub data SeenRow {
  name: Text,
  marks: List<Int> = [],
  coats: List<Coat> = [],
  is_ticked: Bool = false,
  pictured: List<Coat> = [],
}

pub data Seen {
  title: Text,
  badges: Text,
  highlighted_badges: List<Int>,
  table_title: Text,
  table_note: Text,
  // A space with no card is none.
  table: List<Coat?>,
  picture_title: Text,
  rows: List<SeenRow>,
  status: Text,
}

pub fn read_screen(frame: Frame) -> Seen {
  lines = cells_of(frame)
  badges = text_of(lines[0][67..])
  Seen {
    title: text_of(lines[0][25..67]),
    badges,
    highlighted_badges: reversed_columns(frame).map(column => column - (79 - badges.char_count())),
    table_title: text_of(lines[3][..23]),
    table_note: text_of(lines[4][..23]),
    table: read_table(lines[4][23..]),
    picture_title: text_of(lines[6][57..].filter(cell => cell is not '╔' | '═' | '╗')),
    rows: read_rows(frame),
    status: text_of(lines[21]),
  }
}

// The page that n opens. Each line has its name, and how many are won forward and backward.
pub data SeenPage {
  lines: List<(Text, Int, Int)>,
  marked_lines: List<Int>,
  typed: Text,
  notice: Text,
}

// Returns none if the page isn't open.
pub fn read_page(frame: Frame) -> SeenPage? {
  inside = cells_of(frame).map(line => text_of(line[7..73]))
  top = try inside.find_where(line => line.contains("What to play"))
  var lines = List<(Text, Int, Int)>(), marked_lines = List<Int>()
  for at, line in inside[top + 1..top + 5] {
    if line.starts_with("▸") { marked_lines.push(at) }
    words = line.trim_prefix("▸").words().list()
    [.., forward, "won", "forward", backward, "won", "backward"] =
      words else panic("{line} isn't a line of the page")
    lines.push((words[..words.size - 6].join(" "), try forward.to_int(), try backward.to_int()))
  }

  typed = try inside[top + 6].cut(':').1
  SeenPage { lines, marked_lines, typed: typed.trim(), notice: inside[top + 7] }
}

// Returns the line that says what came of the last key.
pub fn read_message(frame: Frame) -> Text { frame.text().lines()[20].trim() }

// Returns the key that the hint says to press, or none if the message doesn't name a step.
pub fn read_hinted_key(frame: Frame) -> Text? {
  message = read_message(frame)
  step = try (message.cut_text("hand out the ").1 else message.cut_text("take back ").1)
  step.first_bytes(1).lower_ascii()
}

// A number or a tick that strays from its child's line shows up as a row with no name.
pub fn read_rows(frame: Frame) -> List<SeenRow> {
  cells_of(frame)[7..20].map(line => read_row(line)).filter(row => row != SeenRow { name: "" })
}

// Returns the number at each place, whether it's on a card or on a coat in the air.
pub fn read_numbers_on_table(frame: Frame, places: Size) -> List<Coat?> {
  line = cells_of(frame)[4]
  List.filled_by(places, place => coats_in(line[23 + 6 * place..][..6]).first())
}

// Returns the cards that have been handed out, or going backward, taken back.
pub fn read_cards_played(frame: Frame) -> List<Coat> {
  line = cells_of(frame)[4]
  coats_in(if frame.text().contains("Cards taken back") { line[23..] } else { line[..23] })
}

// Returns the lines on which this coat shows, on the table, on a rail or anywhere between them.
pub fn read_lines_with_coat(frame: Frame, coat: Coat) -> List<Int> {
  lines = cells_of(frame)
  var found = List<Int>()
  for y in 3..20 {
    if coats_in(lines[y][22..if y < 7 { 80 } else { 56 }]).has(coat) { found.push(y) }
  }

  found
}

fn cells_of(frame: Frame) -> List<List<Char>> {
  frame.text().lines().map(line => line.pad_end(80).char_list())
}

fn read_row(line: [Char]) -> SeenRow {
  SeenRow {
    name: text_of(line[..5]),
    marks: line[5..20].filter_map(cell => Int(try cell.to_digit(10))),
    coats: coats_in(line[20..56]),
    is_ticked: line.has('✓'),
    pictured: coats_in(line[56..]),
  }
}

fn read_table(line: [Char]) -> List<Coat?> {
  var places = List<Coat?>()
  for cells in line.chunks(6) {
    text = text_of(cells)
    if text.is_empty() { continue }
    card = coats_in(cells).first()
    expect text == if card is some(coat) { "│▐{coat}▌│" } else { "╎   ╎" }
    places.push(card)
  }

  places
}

// Returns the columns of the top line that are drawn in reverse.
fn reversed_columns(frame: Frame) -> List<Int> {
  var columns = List<Int>(), column = 0
  for run in frame.runs()[0] {
    for _ in run.text.chars {
      if run.style.reverse { columns.push(column) }
      column += 1
    }
  }

  columns
}

fn coats_in(cells: [Char]) -> List<Coat> {
  cells.filter_map(cell => Coat.of(try cell.to_digit(10)))
}

fn text_of(cells: [Char]) -> Text {
  var text = ""
  for cell in cells { text.push_char(cell) }
  text.trim()
}
