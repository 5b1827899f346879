// Draws the whole game on a frame of a fixed size.
import extra/tui { Frame, Run, Style }
import ./app { App }
import ./coat_art { draw_card, draw_card_space }
import ./hallway { Layout, PencilMark }
import ./puzzles
import ./round { Round }

pub const columns = 80
pub const rows = 24

const cards_x = 23
const cards_y = 3
const card_pitch = 6

const plain = Style {}
const bold = Style { bold: true }
const dim = Style { dim: true }
const success = Style { color: :green, bold: true }

pub fn draw(app: App) -> Frame {
  var frame = Frame.new((columns, rows))
  round = app.round()
  draw_heading(edit frame, app)
  draw_cards(edit frame, round)

  layout = Layout.fitting(round.closet)
  hallway.draw_doorframe(edit frame, layout, pencil_marks(round))
  hallway.draw_rails(edit frame, layout, round.closet.rows)
  hallway.draw_picture(edit frame, layout, "The picture", round.puzzle.picture, round.closet.rows)

  frame.put(1, 20, app.message, plain)
  frame.put_row(1, 21, [status(app)])
  draw_key_help(edit frame)
  frame
}

fn draw_heading(edit frame: Frame, app: App) {
  puzzle = app.round().puzzle
  frame.put(1, 0, "The Hand Me Down Game · ", dim)
  frame.append("{app.puzzle_index + 1}. {puzzle.title}", bold)
  frame.put(1, 1, puzzle.story, plain)

  for index in 0..puzzles.all.size {
    is_solved = app.has_solved(index)
    style = Style { ..if is_solved { success } else { dim }, reverse: index == app.puzzle_index }
    frame.put(columns - 1 - puzzles.all.size + index, 0, if is_solved { "●" } else { "○" }, style)
  }
}

// A card keeps its place on the table, so the others don't shift when it's handed out.
fn draw_cards(edit frame: Frame, round: Round) {
  frame.put(1, cards_y, "Cards to hand out", bold)
  if not round.steps.is_empty() {
    frame.put(1, cards_y + 1, "So far {round.steps.map(step => "{step.coat}").join(" ")}", dim)
  }

  cards = round.puzzle.cards
  for place, coat in cards {
    x = cards_x + place * card_pitch
    if cards[..place].count(card => card == coat) < round.times_used(coat) {
      draw_card_space(edit frame, x, cards_y)
    } else {
      draw_card(edit frame, x, cards_y, coat)
    }
  }
}

fn pencil_marks(round: Round) -> List<PencilMark> {
  List.filled_by(round.steps.size, at => PencilMark { child: round.steps[at].child, turn: at + 1 })
}

fn status(app: App) -> Run {
  round = app.round()
  if round.is_solved() {
    Run { text: "Just like the picture! Press Enter for the next puzzle.", style: success }
  } else if round.steps.size == round.puzzle.cards.size {
    Run {
      text: "That's every card, but it isn't the picture. Undo, or restart.",
      style: Style { color: :yellow },
    }
  } else {
    Run { text: "Press a card's number to give that coat to Ada.", style: dim }
  }
}

fn draw_key_help(edit frame: Frame) {
  keys = [("u", "undo"), ("r", "restart"), ("←→", "puzzle"), ("q", "quit")]
  frame.put(0, rows - 1, " ", plain)
  for (key, action) in keys {
    frame.append(key, bold)
    frame.append(" {action}  ", dim)
  }
}
