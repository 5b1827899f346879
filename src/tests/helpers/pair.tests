// A helper for tests that plays the game beside the model, and compares them after each key.
import extra/tui { Frame }
import ../../closet { Coat }
import ../../deals
import ./game { Game }
import ./keys { right }
import ./model { Key, Model }
import ./screens {
  Seen, SeenRow, read_cards_played, read_hinted_key, read_message, read_numbers_on_table, read_page,
  read_rows, read_screen,
}

// The game and its model, which get the same keys.
pub data Pair { game: Game = Game {}, model: Model = Model {} }

pub fn Pair.at_puzzle(index: Size) -> Pair {
  var pair = Pair {}
  pair.game.session.send_keys(right.repeat(index))
  for _ in 0..index { pair.model.press(:right) }
  pair
}

pub fn Pair.at_deal(number: deals.Number) -> Pair {
  var pair = Pair {}
  pair.press(:n)
  for digit in "{number}".bytes {
    pair.press(if digit == '0' { :zero } else { :number(digit - '0') })
  }

  pair.press(:enter)
  pair
}

// Checks the whole screen after this key, and both ends of any flight that it starts.
pub fn Pair.press(edit self, key: Key) {
  before = @model.seen()
  @model.press(key)
  after = @model.seen()
  @game.session.send_keys(key.typed())
  first = @game.frame()
  expect read_page(first) == @model.seen_page()
  if @model.page is not none { return }

  is_step = (key is :number(_) | :initial(_) | :undo | :backspace | :redo) and after != before
  expect (@game.app.flight is not none) == is_step
  if is_step {
    last = @game.land()
    if after.table.count(card => card is none) > before.table.count(card => card is none) {
      check_flight(at_table: first, at_hook: last, earlier: before, later: after)
    } else {
      check_flight(at_table: last, at_hook: first, earlier: after, later: before)
    }
  }

  frame = @game.frame()
  expect read_screen(frame) == after
  expect read_message(frame) == @model.message
  check_talk_of_every_card(frame, @game.app.round.puzzle.cards)
}

// The model can't choose a hint, but it knows how long one should stay on the screen.
pub fn Pair.ask_for_hint(edit self) -> Text {
  @game.session.send_keys("h")
  @model.message = read_message(@game.frame())
  @model.message
}

// Does what the hints on the screen say, and expects a win unless they say that there's no way.
pub fn Pair.follow_hints(edit self) {
  var has_moved = false
  loop {
    message = @ask_for_hint()
    hinted = read_hinted_key(@game.frame()) else {
      expect @model.is_won() or (message.contains("no way from here") and not has_moved)
      return
    }

    key = @model.legal_keys().first_where(key => key.typed() == hinted)
    @press(key else panic("{message} That step can't be taken."))
    has_moved = true
  }
}

// The model has the game's own wording, so agreeing with it doesn't make the words true.
fn check_talk_of_every_card(frame: Frame, spread: [Coat]) {
  words = frame.text().lower_ascii()
  if words.contains("every card") or words.contains("all the cards") {
    expect read_cards_played(frame).sorted() == spread
  }
}

// At one end of a flight the coat is over its own card's place, and the closet is as it was before
// the coat was handed down. At the other, that place is empty and every coat is on its new hook.
fn check_flight(at_table: Frame, at_hook: Frame, earlier: Seen, later: Seen) {
  expect read_numbers_on_table(at_table, earlier.table.size) == earlier.table
  expect hung_coats(read_rows(at_table)) == hung_coats(earlier.rows)
  expect read_screen(at_hook).table == later.table
  expect hung_coats(read_rows(at_hook)) == hung_coats(later.rows)
}

fn hung_coats(rows: [SeenRow]) -> List<(Text, List<Coat>)> {
  rows.filter(row => not row.coats.is_empty()).map(row => (row.name, row.coats))
}
