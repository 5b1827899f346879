import ./tests/helpers/orders { every_order }

fn round_of(hung: [Coat], answer: [Coat], direction: Direction = :forward) -> Round {
  Round(Puzzle("", "", hung, answer), direction)
}

test "each card can be handed out once" {
  var round = round_of([], [4, 4, 2])
  expect round.hand_out(4) and round.hand_out(4)
  before = copy round
  expect not round.hand_out(4) and not round.hand_out(7)
  expect round == before
}

test "the steps record whose row grew" {
  var round = round_of([], [5, 8, 2])
  expect round.hand_out(5) and round.hand_out(2) and round.hand_out(8)
  expect round.steps.map(step => step.child) == [0, 1, 0]
}

test "every order that reaches the picture wins, and no other" {
  var winners = List<List<Coat>>()
  for order in every_order([2, 5, 8]) {
    var round = round_of([], [5, 8, 2])
    for coat in order { expect not round.is_solved() and round.hand_out(coat) }
    if round.is_solved() { winners.push(order) }
  }

  expect winners == [[5, 2, 8], [5, 8, 2]]
}

// Undoes every step, and expects each earlier round again, with the later steps waiting.
fn check_undoing(edit round: Round, earlier: [Round]) {
  steps = copy round.steps
  for at, expected in reverse earlier {
    expect round.undo() == steps[at]
    expect round == Round { ..expected, undone: steps[at..].reversed() }
  }
}

test "undo goes back through every earlier round" (hung: List<Coat>, order: List<Coat>) {
  var round = round_of(hung, order), earlier = List<Round>()
  for coat in order {
    earlier.push(round)
    expect round.hand_out(coat)
  }

  expect round.is_solved()
  check_undoing(edit round, earlier)
  expect round.undo() is none
}

test "undone steps wait while others are taken, and the latest comes back first" {
  var round = round_of([], [5, 8, 2])
  for coat in [5, 8] { expect round.hand_out(coat) and round.undo()?.coat == coat }
  expect round.undo() is none and round.hand_out(5)
  for coat in [8, 5] { expect round.pop_undone()?.coat == coat }
  expect round.pop_undone() is none and round.closet.rows == [[5]]
}

test "a row that can't have grown last can't be unpicked" {
  var round = round_of([], [6, 3], :backward)
  expect not round.unpick(0) and not round.unpick(2)
  expect round == round_of([], [6, 3], :backward)
}

test "unpicking can end at the wrong closet, and goes no further" {
  var round = round_of([3, 1, 6], [9, 7, 5], :backward)
  expect round.unpick(0) and round.unpick(2) and round.unpick(1)
  expect not round.is_solved() and not round.unpick(0)
}

test "unpicking retraces any forward round" (hung: List<Coat>, order: List<Coat>) {
  var forward = round_of(hung, order), backward = round_of(hung, order, :backward)
  for coat in order { expect forward.hand_out(coat) }

  var earlier = List<Round>()
  while forward.undo() is some(step) {
    earlier.push(backward)
    expect backward.unpick(step.child)
    expect backward.closet == forward.closet and backward.steps.last() == step
  }

  expect backward.is_solved()
  check_undoing(edit backward, earlier)
}

// Returns every won round that unpicking can lead to from here.
fn wins_from(round: Round) -> List<Round> {
  var wins: List<Round> = if round.is_solved() { [round] } else { [] }
  for child in 0..round.closet.rows.size {
    var next = copy round
    if next.unpick(child) { wins += wins_from(next) }
  }

  wins
}

test "the backward wins take back exactly the orders that win forward" {
  won_orders = wins_from(round_of([5, 3, 6], [9, 1, 8, 1], :backward))
    .map(round => round.steps.map(step => step.coat).reversed())
  forward_orders = every_order([1, 1, 8, 9]).filter(order => {
    var round = round_of([5, 3, 6], [9, 1, 8, 1])
    for coat in order { _ = round.hand_out(coat) }
    round.is_solved()
  })

  expect won_orders.size == 3 and won_orders.sorted() == forward_orders
}

test "of two cards of one size, the left one goes first" {
  var round = round_of([], [4, 4, 2])
  expect round.hand_out(4) and round.cards_left() == [2, none, 4]
  expect round.hand_out(4) and round.cards_left() == [2, none, none]
}

test "the cards that come back fill the table from the right" {
  var round = round_of([], [6, 3], :backward)
  expect round.unpick(1) and round.cards_taken_back() == [none, 3]
  expect round.unpick(0) and round.cards_taken_back() == [6, 3]
}
