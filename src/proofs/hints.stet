part of hints

proof fn no_turns_are_left_once_won(round: Round) {
  claim if round.is_solved() { round.steps.size == round.puzzle.cards.size }

  if round.is_solved() { a_win_uses_the_whole_spread(round) }
}

proof fn a_route_begins_with_a_good_card(round: Round, order: [Coat]) {
  require round.direction == :forward, order.size == max(round.turns_left(), 0)
  require after_order(round.closet.rows, order) == round.puzzle.picture.rows
  claim if order.size > 0 { is_good_card(round, order[0]) }

  if order.size > 0 {
    steps_are_an_order(round)
    an_order_adds_its_coats(round.puzzle.start.rows, order_of(round))
    an_order_adds_its_coats(round.closet.rows, order)
    orders_join(round.closet.rows, [order[0]], order[1..])
    is_a_way(handed_down(round.closet.rows, order[0]), order[1..])
  }
}

proof fn a_route_ends_with_a_good_child(round: Round, order: [Coat]) {
  require round.direction == :backward, order.size == max(round.turns_left(), 0)
  require after_order(round.puzzle.start.rows, order) == round.closet.rows
  claim if order.last() is some(last) {
    is_good_child(
      round,
      grown_row(after_order(round.puzzle.start.rows, order[..order.size - 1]), last),
    )
  }

  if order.size > 0 { last_coat_comes_back(round.puzzle.start.rows, order) }
}

proof fn some_row_grew_last(earlier: [[Coat]], later: [[Coat]], turns: Int) {
  require is_tidy(earlier), turns > 0
  require every child in 0..later.size {
    not (is_corner(later, child) and leads_to(earlier, taken_back(later, child), turns - 1))
  }

  claim not leads_to(earlier, later, turns)

  prove every order: Order { not is_way(order, earlier, later, turns) } by {
    if order.coats.size > 0 { last_coat_comes_back(earlier, order.coats) }
  }
}

proof fn last_coat_comes_back(earlier: [[Coat]], order: [Coat]) {
  require is_tidy(earlier), order.size > 0

  spec later = after_order(earlier, order)
  spec child = grown_row(after_order(earlier, order[..order.size - 1]), order[order.size - 1])
  claim is_corner(later, child) and leads_to(earlier, taken_back(later, child), order.size - 1)

  an_order_keeps_tidy(earlier, order[..order.size - 1])
  handing_down_is_undone(after_order(earlier, order[..order.size - 1]), order[order.size - 1])
  is_a_way(earlier, order[..order.size - 1])
}

proof fn an_order_keeps_tidy(rows: [[Coat]], order: [Coat]) {
  require is_tidy(rows)
  claim is_tidy(after_order(rows, order))

  if order.last() is some(last) {
    an_order_keeps_tidy(rows, order[..order.size - 1])
    handing_down_keeps_tidy(after_order(rows, order[..order.size - 1]), last)
  }
}

// Names the order that `leads_to` says exists.
proof fn is_a_way(earlier: [[Coat]], order: [Coat]) {
  claim leads_to(earlier, after_order(earlier, order), order.size)

  spec way = Order { coats: order }
  prove is_way(way, earlier, after_order(earlier, order), order.size)
}
