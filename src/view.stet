// What each key does, and where on the terminal the game is drawn.
import extra/term_ui as ui
import extra/tui { Frame }
import ./app { App }
import ./family
import ./round { Direction }
import ./stage

const flight_tick = 35ms

const rules = """
  Hand out the cards in an order that makes the closet match the picture. Any order that gets there wins.

  A new coat goes to Ada, the eldest. It displaces the smallest larger coat in her row, which passes to Ben in the same way, and so on down the family. A coat with no larger one to displace joins the end of the row, and that turn is penciled on the doorframe.

  Tab turns the puzzle around, so that you unpick the picture. Choose a child who has more coats than the next one. Their last coat goes up a row and displaces the largest smaller coat, and so on until Ada gives one back. Try to leave the closet as it began.
  """

// This runs again after every key or timer, so it changes the state only inside a handler.
pub fn show(edit app: App) {
  // App's own claims bind its methods, but wouldn't stop a key from replacing the whole game.
  claim every key: (Size, Direction) {
    not (old app).has_solved(key.0, key.1) or app.has_solved(key.0, key.1)
  }

  ui.with_size((columns, rows) => {
    if columns < stage.columns or rows < stage.rows {
      ui.text(
        "Please make the window at least {stage.columns} by {stage.rows}, or press q to quit."
      )
    } else {
      handle_keys(edit app)
      if app.flight is not none and ui.every("flight", flight_tick) { app.advance_flight() }
      ui.canvas((edit frame) => draw_centered(edit frame, stage.draw(app)))
      if app.is_showing_rules { rules_dialog(edit app) }
    }
  })

  if is_letter_pressed('q') { ui.quit() }
}

fn handle_keys(edit app: App) {
  for coat in 1..=9 {
    if ui.is_pressed(:char(Char(u8('0' + coat)))) { app.hand_out(coat) }
  }

  for child in 0..family.usual_size {
    if is_letter_pressed(family.initial(child)) { app.unpick(child) }
  }

  if ui.is_pressed(:tab) { app.turn_around() }
  if is_letter_pressed('u') or is_backspace_pressed() { app.undo() }
  if is_letter_pressed('r') { app.restart() }
  if is_letter_pressed('h') { app.ask_for_hint() }
  if ui.is_pressed(:char('?')) { app.open_rules() }
  if ui.is_pressed(:right) { app.change_puzzle(1) }
  if ui.is_pressed(:left) { app.change_puzzle(-1) }
  if app.round.is_solved() and ui.is_pressed(:enter) { app.change_puzzle(1) }
}

// Either case will do, since Caps Lock may be on.
fn is_letter_pressed(letter: Char, help: Str = "") -> Bool {
  ui.is_pressed(:char(letter), help: help) or ui.is_pressed(:char(letter.upper_ascii()))
}

// Some terminals send Backspace as Ctrl-H.
fn is_backspace_pressed() -> Bool {
  ui.is_pressed(:backspace) or ui.is_pressed(:char('h'), mods: :ctrl)
}

fn rules_dialog(edit app: App) {
  ui.dialog("rules", "How to play", width: :fixed(68), () => {
    ui.text(rules)
    ui.label("")
    ui.key_help()
    if ui.is_pressed(:enter, help: "back to the game")
        or ui.is_pressed(:escape)
        or ui.is_pressed(:char('?')) {
      app.close_rules()
    }

    if is_letter_pressed('q', help: "quit") { ui.quit() }
  })
}

// While the window is shrinking, the frame can be smaller than the game for a pass.
fn draw_centered(edit frame: Frame, game: Frame) {
  frame.put_frame(
    max(frame.columns - game.columns, 0) / 2,
    max(frame.rows - game.rows, 0) / 2,
    game,
  )
}
