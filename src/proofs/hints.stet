// The first three rules play real rounds, and their claims use none of the search's words.
part of hints

// Once there's a hint, each hinted step is accepted, and they end in a win.
pub fn hints_lead_to_a_win(round: Round) -> Bool {
  claim result

  next_step(round) is none or follow_hints(round)
}

// Any puzzle can be won in either direction, and the hints show how.
pub fn puzzle_can_be_won(puzzle: Puzzle, direction: Direction) -> Bool {
  claim result

  follow_hints(Round(puzzle, direction))
}

// If a round that isn't won gets no hint, then no steps win it without an undo.
pub fn no_hint_means_no_way(round: Round, steps: [Step]) -> Bool {
  claim result

  if round.is_solved() or next_step(round) is not none { return true }
  var played = copy round
  for step in steps {
    // A lost round stays lost.
    invariant not can_be_won(played)

    proof no_step_saves_a_lost_round(played, step)
    _ = play(edit played, step)
  }

  proof a_won_round_can_be_won(played)
  not played.is_solved()
}

// Returns whether every hint was accepted, and the round was won.
fn follow_hints(round: Round) -> Bool {
  claim terminates
  claim if can_be_won(round) { result }

  var played = copy round
  while next_step(played) is some(step) {
    invariant if can_be_won(round) { can_be_won(played) }
    decreases played.turns_left()

    if not play(edit played, step) { return false }
  }

  played.is_solved()
}

// A player chooses only the card going forward, and only the child going backward.
fn play(edit round: Round, step: Step) -> Bool {
  if round.direction == :forward { round.hand_out(step.coat) } else { round.unpick(step.child) }
}

proof fn a_won_round_can_be_won(round: Round) {
  claim if round.is_solved() { can_be_won(round) }

  no_turns_are_left_once_won(round)
  is_a_way(round.closet.rows, [])
}

proof fn no_step_saves_a_lost_round(round: Round, step: Step) {
  require not can_be_won(round)

  spec rows = round.closet.rows
  spec turns = round.puzzle.cards.size - round.steps.size - 1
  claim if round.direction == :forward {
    not leads_to(handed_down(rows, step.coat), round.puzzle.picture.rows, turns)
  }

  claim if round.direction == :backward { not is_good_child(round, step.child) }

  if round.direction == :forward {
    prove every order: Order {
      not is_way(order, handed_down(rows, step.coat), round.puzzle.picture.rows, turns)
    } by {
      orders_join(rows, [step.coat], order.coats)
    }
  } else if is_corner(rows, step.child) {
    taking_back_is_undone(rows, step.child)
    prove every order: Order {
      not is_way(order, round.puzzle.start.rows, taken_back(rows, step.child), turns)
    } by {
      is_a_way(round.puzzle.start.rows, order.coats + [returned_coat(rows, step.child)])
    }
  }
}

proof fn no_turns_are_left_once_won(round: Round) {
  claim if round.is_solved() { round.steps.size == round.puzzle.cards.size }

  if round.is_solved() { a_win_uses_the_whole_spread(round) }
}

proof fn a_route_begins_with_a_good_card(round: Round, order: [Coat]) {
  require round.direction == :forward, order.size == max(round.turns_left(), 0)
  require after_order(round.closet.rows, order) == round.puzzle.picture.rows
  claim if order.size > 0 { is_good_card(round, order[0]) }

  if order.size > 0 {
    steps_are_an_order(round)
    an_order_adds_its_coats(round.puzzle.start.rows, order_of(round))
    an_order_adds_its_coats(round.closet.rows, order)
    orders_join(round.closet.rows, [order[0]], order[1..])
  }
}

proof fn a_route_ends_with_a_good_child(round: Round, order: [Coat]) {
  require round.direction == :backward, order.size == max(round.turns_left(), 0)
  require after_order(round.puzzle.start.rows, order) == round.closet.rows
  claim if order.last() is some(last) {
    is_good_child(
      round,
      grown_row(after_order(round.puzzle.start.rows, order[..order.size - 1]), last),
    )
  }

  if order.size > 0 { last_coat_comes_back(round.puzzle.start.rows, order) }
}

proof fn some_row_grew_last(earlier: [[Coat]], later: [[Coat]], turns: Int) {
  require is_tidy(earlier), turns > 0
  require every child in 0..later.size {
    not (is_corner(later, child) and leads_to(earlier, taken_back(later, child), turns - 1))
  }

  claim not leads_to(earlier, later, turns)

  prove every order: Order { not is_way(order, earlier, later, turns) } by {
    if order.coats.size > 0 { last_coat_comes_back(earlier, order.coats) }
  }
}

proof fn last_coat_comes_back(earlier: [[Coat]], order: [Coat]) {
  require is_tidy(earlier), order.size > 0

  spec later = after_order(earlier, order)
  spec child = grown_row(after_order(earlier, order[..order.size - 1]), order[order.size - 1])
  claim is_corner(later, child) and leads_to(earlier, taken_back(later, child), order.size - 1)

  an_order_keeps_tidy(earlier, order[..order.size - 1])
  handing_down_is_undone(after_order(earlier, order[..order.size - 1]), order[order.size - 1])
}

proof fn an_order_keeps_tidy(rows: [[Coat]], order: [Coat]) {
  require is_tidy(rows)
  claim is_tidy(after_order(rows, order))

  if order.last() is some(last) {
    an_order_keeps_tidy(rows, order[..order.size - 1])
    handing_down_keeps_tidy(after_order(rows, order[..order.size - 1]), last)
  }
}

// Names the order that `leads_to` says exists.
proof fn is_a_way(earlier: [[Coat]], order: [Coat]) {
  claim leads_to(earlier, after_order(earlier, order), order.size)
}
