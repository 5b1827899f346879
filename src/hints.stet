// Finds a next step from which a round can still be won.
part proofs/hints

import ./closet {
  Child, Closet, Coat, after_order, an_order_adds_its_coats, grown_row, handed_down,
  handing_down_is_undone, handing_down_keeps_tidy, is_corner, is_tidy, orders_join, returned_coat,
  taken_back, taking_back_is_undone,
}
import ./puzzles { Puzzle }
import ./round {
  Direction, Round, Step, a_win_uses_the_whole_spread, coats_of, order_of, steps_are_an_order,
}

// Returns none if the round is over, or can't be won without undoing something.
pub fn next_step(round: Round) -> Step? {
  claim terminates
  claim (result is none) == (round.is_solved() or not can_be_won(round))
  claim if result is some(step) and round.direction == :forward { is_good_card(round, step.coat) }
  claim if result is some(step) and round.direction == :backward {
    is_good_child(round, step.child)
  }

  proof no_turns_are_left_once_won(round)
  match round.direction {
    :forward => {
      steps = try route(round.closet, round.puzzle.picture, round.turns_left())
      proof a_route_begins_with_a_good_card(round, coats_of(steps))
      steps.first()
    }
    :backward => {
      steps = try route(round.puzzle.start, round.closet, round.turns_left())
      proof a_route_ends_with_a_good_child(round, coats_of(steps))
      steps.last()
    }
  }
}

// Returns steps that turn one closet into the other. It searches backward, since a closet has only
// a few rows that can have grown last, and each of them says which card was played.
fn route(earlier: Closet, later: Closet, turns: Int) -> List<Step>? {
  claim terminates
  claim if result is none { not leads_to(earlier.rows, later.rows, turns) }
  claim if result is some(steps) {
    steps.size == max(turns, 0) and after_order(earlier.rows, coats_of(steps)) == later.rows
  }

  claim if result is some(steps) and steps.last() is some(last) {
    last.child == grown_row(after_order(earlier.rows, coats_of(steps)[..steps.size - 1]), last.coat)
  }

  if turns <= 0 {
    return if earlier == later { [] } else { none }
  }

  for child in 0..later.rows.size {
    invariant every tried in 0..child {
      not (is_corner(later.rows, tried)
        and leads_to(earlier.rows, taken_back(later.rows, tried), turns - 1))
    }

    if not later.can_take_back(child) { continue }
    var before = copy later
    coat = before.take_back(child)
    if route(earlier, before, turns - 1) is some(steps) { return steps + [Step { coat, child }] }
  }

  proof some_row_grew_last(earlier.rows, later.rows, turns)
  none
}

// The rest of this file defines the words that claims use. proofs/hints.stet shows that they mean
// what they say when a round is really played.

// Handing out some coats, one on each turn, makes the later rows from the earlier ones.
pub spec fn leads_to(earlier: [[Coat]], later: [[Coat]], turns: Int) -> Bool {
  any order: Order { is_way(order, earlier, later, turns) }
}

// Unlike a List, this has no limit on its size.
spec data Order { coats: List<Coat> }

spec fn is_way(order: Order, earlier: [[Coat]], later: [[Coat]], turns: Int) -> Bool {
  order.coats.size == turns and after_order(earlier, order.coats) == later
}

// This includes a round that's been won already.
pub spec fn can_be_won(round: Round) -> Bool {
  turns = round.puzzle.cards.size - round.steps.size
  match round.direction {
    :forward => leads_to(round.closet.rows, round.puzzle.picture.rows, turns)
    :backward => leads_to(round.puzzle.start.rows, round.closet.rows, turns)
  }
}

// That card is on the table, and a forward round can still be won after it's handed out.
pub spec fn is_good_card(round: Round, coat: Coat) -> Bool {
  turns = round.puzzle.cards.size - round.steps.size
  coats_of(round.steps).count_of(coat) < round.puzzle.cards.count_of(coat)
    and leads_to(handed_down(round.closet.rows, coat), round.puzzle.picture.rows, turns - 1)
}

// That child can give a coat back, and a backward round can still be won afterward.
pub spec fn is_good_child(round: Round, child: Int) -> Bool {
  turns = round.puzzle.cards.size - round.steps.size
  is_corner(round.closet.rows, child)
    and leads_to(round.puzzle.start.rows, taken_back(round.closet.rows, child), turns - 1)
}
