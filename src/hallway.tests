import ./puzzles

fn drawn(closet: Closet, picture: Closet, marks: [PencilMark]) -> List<Text> {
  var frame = Frame.new((80, 24))
  layout = Layout.fitting(closet)
  draw_doorframe(edit frame, layout, marks)
  draw_rails(edit frame, layout, closet.rows)
  draw_picture(edit frame, layout, "The picture", picture, closet.rows)
  frame.text().lines().map(line => "{line}")
}

// Reads the coats back from some columns of the screen.
fn coats_between(lines: [Text], left: Int, right: Int) -> List<List<Coat>> {
  rows = lines.map(line => {
    cells = line.pad_end(right).char_list()[left..right].list()
    cells.filter_map(cell => Coat.of(try cell.to_digit(10)))
  })

  rows.filter(row => not row.is_empty())
}

test "a child's marks, coats and part of the picture share a line" {
  marks = [PencilMark { child: 0, turn: 1 }, PencilMark { child: 0, turn: 3 }]
  lines = drawn(Closet.of([5, 2, 8]), Closet.of([5, 2, 8]), marks)
  expect lines[8]
    == " Ada            1─3─██ ▟█2█▙ ▟█8█▙                      ✓║ ▟2▙ ▟8▙             ║"
}

test "any closet of eleven coats can be read from the screen" (coats: List<Coat>) {
  closet = Closet.of(coats.first_items(11))
  expect coats_between(drawn(closet, Closet.of([]), []), rail_x, picture_x) == closet.rows
}

test "the longest row and the largest family fit" {
  closet = each(Closet.of(List.filled(11, 5)), Closet.of([9, 8, 7, 6, 5, 4, 3, 2, 1]))
  expect coats_between(drawn(closet, Closet.of([]), []), rail_x, picture_x) == closet.rows
}

test "every puzzle fits" {
  for puzzle in puzzles.twelve {
    expect puzzle.picture.rows.flatten().size <= 11
      and puzzle.picture.rows.size <= family.usual_size
    lines = drawn(puzzle.start, puzzle.picture, [])
    expect coats_between(lines, picture_x + 1, picture_x + picture_width - 1) == puzzle.picture.rows
  }
}
