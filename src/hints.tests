// Tries every move from here, and checks the hint at each position on the way. Returns whether the
// round can be won.
fn check_hints_from(round: Round) -> Bool {
  var winning_steps = List<Step>()
  for choice in 1..=9 {
    var next = copy round
    moved = if round.direction == :forward {
      next.hand_out(choice)
    } else {
      next.unpick(choice - 1)
    }

    if moved and check_hints_from(next) { winning_steps.push(next.steps[round.steps.size]) }
  }

  match next_step(round) {
    some(hint) => expect winning_steps.has(hint)
    none => expect winning_steps.is_empty()
  }

  round.is_solved() or not winning_steps.is_empty()
}

test "every puzzle can be won, and the hint is right in every position" {
  expect check_hints_from(Round(puzzles.twelve[each(0..puzzles.twelve.size)], each(Direction.all)))
}

// Every order of the cards is tried, so there can't be many.
type Spread = List<Coat> where it.size <= 5

test "the hint is right in every position of any small puzzle" (hung: List<Coat>, answer: Spread) {
  puzzle = Puzzle("", "", hung.first_items(4), answer)
  for direction in Direction.all { expect check_hints_from(Round(puzzle, direction)) }
}
