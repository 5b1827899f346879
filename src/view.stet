// What each key does, and where on the terminal the game is drawn.
import extra/term_ui as ui
import extra/tui { Frame, Style }
import ./app { App }
import ./catalog { Challenge }
import ./chooser { Chooser, Digit }
import ./deals
import ./family
import ./stage

pub const flight_tick = 35ms

const rules = """
  Hand out the cards in an order that makes the closet match the picture. Any order that gets there wins.

  A new coat goes to Ada, the eldest. It displaces the smallest larger coat in her row, which passes to Ben in the same way, and so on down the family. A coat with no larger one to displace joins the end of the row, and that turn is penciled on the doorframe.

  Tab turns the puzzle around, so that you unpick the picture. Choose a child who has more coats than the next one. Their last coat goes up a row and displaces the largest smaller coat, and so on until Ada gives one back. Try to leave the closet as it began.

  In the game, n offers {deals.count} numbered deals, from Easy to Hard. A number gives everyone the same deal.
  """

// This runs again after every key or timer, so it changes the state only inside a handler.
pub fn show(edit app: App) {
  // App's own claims bind its methods, but wouldn't stop a key from replacing the whole game.
  claim every badge: Challenge { not (old app).has_badge(badge) or app.has_badge(badge) }

  ui.with_size((columns, rows) => {
    if columns < stage.columns or rows < stage.rows {
      ui.text(
        "Please make the window at least {stage.columns} by {stage.rows}, or press q to quit."
      )
    } else {
      handle_keys(edit app)
      if app.flight is not none and ui.every("flight", flight_tick) { app.advance_flight() }
      ui.canvas((edit frame) => draw_centered(edit frame, stage.draw(app)))
      if app.is_showing_rules { rules_dialog(edit app) }
      if app.chooser is not none { chooser_dialog(edit app) }
    }
  })

  if is_letter_pressed('q') { ui.quit() }
}

fn handle_keys(edit app: App) {
  for coat in 1..=9 {
    if is_digit_pressed(coat) { app.hand_out(coat) }
  }

  for child in 0..family.usual_size {
    if is_letter_pressed(family.initial(child)) { app.unpick(child) }
  }

  if ui.is_pressed(:tab) { app.turn_around() }
  if is_letter_pressed('u') or is_backspace_pressed() { app.undo() }
  if is_letter_pressed('y') { app.redo() }
  if is_letter_pressed('r') { app.restart() }
  if is_letter_pressed('h') { app.ask_for_hint() }
  if ui.is_pressed(:char('?')) { app.open_rules() }
  if is_letter_pressed('n') { app.open_chooser() }
  if ui.is_pressed(:right) { app.go_to_neighbor(1) }
  if ui.is_pressed(:left) { app.go_to_neighbor(-1) }
  if app.round.is_solved() and ui.is_pressed(:enter) { app.go_to_neighbor(1) }
}

fn is_digit_pressed(digit: Digit) -> Bool { ui.is_pressed(:char(Char(u8('0' + digit)))) }

// Either case will do, since Caps Lock may be on.
fn is_letter_pressed(letter: Char, help: Str = "") -> Bool {
  ui.is_pressed(:char(letter), help: help) or ui.is_pressed(:char(letter.upper_ascii()))
}

// Some terminals send Backspace as Ctrl-H.
fn is_backspace_pressed() -> Bool {
  ui.is_pressed(:backspace) or ui.is_pressed(:char('h'), mods: :ctrl)
}

fn rules_dialog(edit app: App) {
  ui.dialog("rules", "How to play", width: :fixed(68), () => {
    ui.text(rules)
    ui.label("")
    ui.key_help()
    if ui.is_pressed(:enter, help: "back to the game")
        or ui.is_pressed(:escape)
        or ui.is_pressed(:char('?')) {
      app.close_rules()
    }

    if is_letter_pressed('q', help: "quit") { ui.quit() }
  })
}

fn chooser_dialog(edit app: App) {
  ui.dialog("chooser", "What to play", width: :fixed(68), () => {
    if app.chooser is some(page) { show_choices(app, page) }
    app.edit_chooser((edit page) => handle_chooser_keys(edit page))
    ui.key_help()
    if ui.is_pressed(:enter, help: "play") { app.choose() }
    if ui.is_pressed(:escape, help: "back to the game") or is_letter_pressed('n') {
      app.close_chooser()
    }

    if is_letter_pressed('q', help: "quit") { ui.quit() }
  })
}

fn show_choices(app: App, page: Chooser) {
  for line, group in catalog.groups {
    is_marked = line == page.mark
    forward = "{app.count_badges(group, :forward)}".pad_start(4)
    backward = "{app.count_badges(group, :backward)}".pad_start(4)
    ui.label(
      "{if is_marked { "▸" } else { " " }} {group.title().pad_end(20)} {forward} won forward   {backward} won backward",
      style: Style { bold: is_marked },
    )
  }

  ui.label("")
  ui.label("Choose with ↑ and ↓, or type a deal's number: {page.typed}")
  ui.label(
    if page.was_refused { "Deals are numbered from 1 to {deals.count}." } else { "" },
    style: Style { color: :yellow },
  )
}

fn handle_chooser_keys(edit page: Chooser) {
  if ui.is_pressed(:up) { page.move_up() }
  if ui.is_pressed(:down) { page.move_down() }
  for digit in 0..=9 {
    if is_digit_pressed(digit) { page.type_digit(digit) }
  }

  if is_backspace_pressed() { page.erase_digit() }
}

// While the window is shrinking, the frame can be smaller than the game for a pass.
fn draw_centered(edit frame: Frame, game: Frame) {
  frame.put_frame(
    max(frame.columns - game.columns, 0) / 2,
    max(frame.rows - game.rows, 0) / 2,
    game,
  )
}
