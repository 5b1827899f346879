// Draws the doorframe, the children's rails and the framed picture, side by side.
import extra/tui { Frame, Style }
import ./closet { Child, Closet, Coat, max_children }
import ./coat_art { Look, draw_coat }
import ./family

// The turn on which a child's row grew.
pub data PencilMark { child: Child, turn: Int }

const top = 7
const height = 12
const doorframe_x = 20
const rail_x = 22
const rail_width = 33
const picture_x = 57
const picture_width = 23

const wood = Style { color: :numbered(137) }
const pencil = Style { dim: true, italic: true }

pub type RowHeight = Int where 1 <= it <= height

// How much room each child and each coat gets.
pub data Layout { children: Size, row_height: RowHeight, look: Look } where children <= max_children

pub fn Layout.fitting(closet: Closet) -> Layout {
  children = max(closet.rows.size, family.usual_size)
  longest = closet.rows.map(row => row.size).max() else 0
  look: Look = if children > family.usual_size or longest * Look.small.pitch > rail_width {
    :tag
  } else if longest * Look.large.pitch > rail_width {
    :small
  } else {
    :large
  }

  Layout { children, row_height: height / children, look }
}

// The line that has this child's name and the numbers of their coats.
fn Layout.line(self, child: Child) -> Int { top + child * @row_height + @row_height / 2 }

// The top left corner of a coat that hangs at this place.
pub fn Layout.hook(self, child: Child, column: Size) -> (Int, Int) {
  (rail_x + column * @look.pitch + Int(@look != :tag), @line(child))
}

pub fn draw_doorframe(edit frame: Frame, layout: Layout, marks: [PencilMark]) {
  frame.put(1, top - 1, "▄".repeat(doorframe_x + 1), wood)
  for y in top..=top + height { frame.put(doorframe_x, y, "██", wood) }
  for child in 0..layout.children {
    frame.put(1, layout.line(child), family.name(child), Style { bold: true })
    turns = marks.filter(mark => mark.child == child).map(mark => "{mark.turn}─").join("")
    frame.put(doorframe_x - turns.char_count(), layout.line(child), turns, pencil)
  }
}

pub fn draw_rails(edit frame: Frame, layout: Layout, rows: [List<Coat>]) {
  for child in 0..layout.children {
    y = layout.line(child)
    if layout.row_height > 1 { frame.put(rail_x, y - 1, "━".repeat(rail_width), wood) }
    if rows.get(child) is some(row) {
      for column, coat in row {
        (x, _) = layout.hook(child, column)
        if layout.row_height > 1 { frame.put(x + layout.look.middle, y - 1, "┯", wood) }
        draw_coat(edit frame, x, y, coat, layout.look)
      }
    }
  }
}

// Each row of the picture is level with its child's rail, and is ticked if `rows` has it right.
pub fn draw_picture(
  edit frame: Frame,
  layout: Layout,
  title: Str,
  picture: Closet,
  rows: [List<Coat>],
) {
  inside = picture_width - 2
  frame.put(picture_x, top - 1, "╔{"═".repeat(inside)}╗", wood)
  for y in top..top + height { frame.put(picture_x, y, "║{" ".repeat(inside)}║", wood) }
  frame.put(picture_x, top + height, "╚{"═".repeat(inside)}╝", wood)
  frame.put(picture_x + 2, top - 1, " {title} ", Style { bold: true })

  look: Look = if layout.children > family.usual_size { :tag } else { :small }
  for child, row in picture.rows {
    y = layout.line(child)
    for column, coat in row {
      draw_coat(edit frame, picture_x + 2 + column * Look.small.pitch, y, coat, look)
    }

    if rows.get(child) == row { frame.put(picture_x - 1, y, "✓", Style { color: :green }) }
  }
}
