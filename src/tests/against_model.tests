// The whole screen is compared with the model's after every key of these games.
import ../closet { Coat }
import ../deals
import ../puzzles
import ./helpers/model { Key }
import ./helpers/pair { Pair }
import ./helpers/screens { read_screen }

// Most keys are refused, so some actions choose among those that aren't.
type Action =
  | press(Key)
  | visit_page(PageKeys)
  | step(u8)
  | step_to_the_end(u8)
  | follow_hints
  | slip_in(undos: Presses, choice: u8, redos: Presses)

type Presses = Int where 0 <= it <= 7
type PageKeys = List<Key> where it.size <= 8
type Actions = List<Action> where it.size <= 12
type PuzzleIndex = Int where 0 <= it < puzzles.twelve.size

test "the whole screen agrees with the model in any play" (first: PuzzleIndex, actions: Actions) {
  check_play(Pair.at_puzzle(first), actions)
}

test "the whole screen agrees with the model in any play of deals" (
  first: deals.Number,
  actions: Actions,
) {
  check_play(Pair.at_deal(first), actions)
}

fn check_play(take pair: Pair, actions: Actions) {
  for action in actions {
    if pair.model.page is not none and action is not :press(_) { pair.press(:escape) }
    match action {
      :press(key) => pair.press(key)
      :visit_page(keys) => for key in [Key.n] + keys + [:enter] { pair.press(key) }
      :step(choice) | :step_to_the_end(choice) => while pair.model.legal_keys() is [_, ..] {
        keys = pair.model.legal_keys()
        pair.press(keys[choice % keys.size])
        if action is :step(_) { break }
      }
      :follow_hints => pair.follow_hints()
      :slip_in(undos, choice, redos) => {
        for _ in 0..undos { pair.press(:undo) }
        keys = pair.model.legal_keys()
        if not keys.is_empty() { pair.press(keys[choice % keys.size]) }
        for _ in 0..redos { pair.press(:redo) }
      }
    }
  }
}

// Largest first makes the largest family, and smallest first makes the longest row.
test "the whole screen agrees with the model in each puzzle's extremes, and as they're undone" {
  check_extreme(Pair.at_puzzle(each(0..puzzles.twelve.size)))
}

// These reach a family of eight, a row of ten, and a picture of four rows that's five wide.
test "the whole screen agrees with the model in the largest deals' extremes" {
  check_extreme(Pair.at_deal(each(2004, 2031, 3000)))
}

fn check_extreme(take pair: Pair) {
  var steps = 0
  if each(false, true) { pair.press(:tab) }
  is_largest_first = each(false, true)
  while pair.model.legal_keys() is [_, ..] {
    keys = pair.model.legal_keys()
    pair.press(keys[if is_largest_first { keys.size - 1 } else { 0 }])
    steps += 1
  }

  expect steps == pair.game.app.round.puzzle.cards.size
  for _ in 0..steps { pair.press(:undo) }
}

test "the whole screen agrees with the model while every badge is earned" {
  var pair = Pair {}
  if each(false, true) { pair.press(:tab) }
  for _ in 0..2 {
    for _ in puzzles.twelve {
      pair.follow_hints()
      pair.press(:enter)
    }

    pair.press(:tab)
  }

  expect read_screen(pair.game.frame()).badges == "●".repeat(puzzles.twelve.size)
}

// Takes and undoes every step from here, and goes on from each closet the first time it's met.
fn Pair.explore(edit self, edit met: Set<List<List<Coat>>>) {
  if met.has(@game.app.round.closet.rows) { return }
  met.add(@game.app.round.closet.rows)
  for key in @model.legal_keys() {
    @press(key)
    @explore(edit met)
    @press(:undo)
  }
}

test "the whole screen agrees with the model for every closet that each puzzle can reach" {
  set_time_limit(120s)
  var pair = Pair.at_puzzle(each(0..puzzles.twelve.size)), met = Set<List<List<Coat>>>()
  if each(false, true) { pair.press(:tab) }
  pair.explore(edit met)
  expect met.has(pair.game.app.round.goal().rows)
}

test "the whole screen agrees with the model for every closet that a deal of each level can reach" {
  set_time_limit(120s)
  var pair = Pair.at_deal(each(1, 1417, 3000)), met = Set<List<List<Coat>>>()
  if each(false, true) { pair.press(:tab) }
  pair.explore(edit met)
  expect met.has(pair.game.app.round.goal().rows)
}
