// Finds a next step from which a round can still be won.
import ./closet { Closet }
import ./round { Round, Step }

// Returns none if the round is over, or can't be won without undoing something.
pub fn next_step(round: Round) -> Step? {
  match round.direction {
    :forward => (try route(round.closet, round.puzzle.picture, round.turns_left())).first()
    :backward => (try route(round.puzzle.start, round.closet, round.turns_left())).last()
  }
}

// Returns steps that turn one closet into the other. It searches backward, since a closet has only
// a few rows that can have grown last, and each of them says which card was played.
fn route(earlier: Closet, later: Closet, turns: Int) -> List<Step>? {
  if turns <= 0 {
    return if earlier == later { [] } else { none }
  }

  for child in 0..later.rows.size {
    if not later.can_take_back(child) { continue }
    var before = copy later
    coat = before.take_back(child)
    if route(earlier, before, turns - 1) is some(steps) { return steps + [Step { coat, child }] }
  }

  none
}
