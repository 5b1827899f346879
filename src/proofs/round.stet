part of round

// After a step in either direction, undo puts the whole round back as it was, except that the step
// is waiting to be redone.
pub fn undo_reverses_a_step(round: Round, coat: Coat, child: Child) -> Bool {
  claim result

  var played = copy round
  moved = if round.direction == :forward { played.hand_out(coat) } else { played.unpick(child) }
  if not moved { return played == round }
  step = played.undo() else return false
  played.pop_undone() == step and played == round
}

// In either direction, a round is won only with every card of the spread and no other, in an order
// that turns the starting closet into the picture.
pub proof fn a_win_uses_the_whole_spread(round: Round) {
  require round.is_solved()
  claim is_permutation(order_of(round), round.puzzle.cards)
  claim round.steps.size == round.puzzle.cards.size
  claim after_order(round.puzzle.start.rows, order_of(round)) == round.puzzle.picture.rows

  steps_are_an_order(round)
  an_order_adds_its_coats(round.puzzle.start.rows, order_of(round))
}

// The cards that a won backward round took back win the puzzle forward, as they lie on the table.
pub fn returned_cards_win_forward(backward: Round) -> Bool {
  require backward.direction == :backward, backward.is_solved()
  claim result

  proof a_win_uses_the_whole_spread(backward)
  var forward = Round(backward.puzzle, :forward)
  spec order = order_of(backward)
  for at, card in backward.cards_taken_back() {
    invariant coats_of(forward.steps) == order[..at]

    coat = card else return false
    prove coat == order[at]
    prove order[..at].count_of(coat) < order.count_of(coat)
    if not forward.hand_out(coat) { return false }
  }

  proof steps_are_an_order(forward)
  forward.is_solved()
}

pub proof fn steps_are_an_order(round: Round) {
  claim if round.direction == :forward {
    after_order(round.puzzle.start.rows, order_of(round)) == round.closet.rows
  } else {
    after_order(round.closet.rows, order_of(round)) == round.puzzle.picture.rows
  }

  if round.direction == :forward {
    handing_out_is_an_order(round.puzzle.start.rows, round.steps)
  } else {
    unpicking_is_an_order(round.puzzle.picture.rows, round.steps, round.closet.rows)
  }
}

proof fn handing_out_is_an_order(start: [[Coat]], steps: [Step]) {
  claim after_handing_out(start, steps) == after_order(start, coats_of(steps))

  if steps.size > 0 { handing_out_is_an_order(start, steps[..steps.size - 1]) }
}

proof fn unpicking_is_an_order(picture: [[Coat]], steps: [Step], rows: [[Coat]]) {
  require is_unpicked(picture, steps, rows)
  claim after_order(rows, coats_of(steps).reversed()) == picture

  if steps.last() is some(last) {
    unpicking_is_an_order(picture, steps[..steps.size - 1], handed_down(rows, last.coat))
    orders_join(rows, [last.coat], coats_of(steps[..steps.size - 1]).reversed())
  }
}

proof fn handing_out_keeps_tidy(start: [[Coat]], steps: [Step]) {
  require is_tidy(start)
  claim is_tidy(after_handing_out(start, steps))

  if steps.last() is some(last) {
    handing_out_keeps_tidy(start, steps[..steps.size - 1])
    handing_down_keeps_tidy(after_handing_out(start, steps[..steps.size - 1]), last.coat)
  }
}
