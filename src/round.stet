// One attempt at a puzzle: the closet as it stands, the steps that led to it, and those undone.
part proofs/round

import ./closet {
  Child, Closet, Coat, after_order, an_order_adds_its_coats, grown_row, handed_down,
  handing_down_is_undone, handing_down_keeps_tidy, is_corner, is_tidy, max_children, orders_join,
  returned_coat, stock, taken_back,
}
import ./puzzles { Puzzle }

// A forward round hands out cards to reach the picture. A backward one unpicks the picture to reach
// the closet that the puzzle starts with.
pub type Direction = forward | backward

// One turn: the coat that the eldest was given, and the child whose row grew. Going backward, it's
// the coat that the eldest gave up, and the child whose row shrank.
pub data Step { coat: Coat, child: Child }

pub type Round {
  pub readonly puzzle: Puzzle,
  pub readonly direction: Direction,
  pub readonly closet: Closet,
  pub readonly steps: List<Step> = [],
  // The steps that are waiting to be redone, with the most recently undone last.
  pub readonly undone: List<Step> = [],
}
  // The closet always agrees with the steps so far, whatever was undone.
  claim if @direction == :forward { is_handed_out(@puzzle.start.rows, @steps, @closet.rows) }
  claim if @direction == :backward { is_unpicked(@puzzle.picture.rows, @steps, @closet.rows) }
  // No card is handed out twice, or without being in the spread.
  claim if @direction == :forward {
    every coat: Coat {
      @steps.count(step => step.coat == coat) <= @puzzle.cards.count_of(coat)
    }
  }
  claim if @direction == :backward { @steps.size <= @puzzle.cards.size }
  claim every step in @undone { step.child < max_children }

pub fn Round.new(take puzzle: Puzzle, direction: Direction) -> Round {
  claim result.puzzle == puzzle and result.direction == direction and result.steps.is_empty()
  claim result.undone.is_empty()

  Round {
    closet: if direction == :forward { puzzle.start } else { puzzle.picture },
    puzzle,
    direction,
  }
}

pub fn Round.goal(self) -> read Closet {
  if @direction == :forward { @puzzle.picture } else { @puzzle.start }
}

// Only the closet counts, and not the order that made it.
pub fn Round.is_solved(self) -> Bool {
  claim if @direction == :forward { result == (@closet.rows == @puzzle.picture.rows) }
  claim if @direction == :backward { result == (@closet.rows == @puzzle.start.rows) }

  @closet == @goal()
}

pub fn Round.turns_left(self) -> Int { @puzzle.cards.size - @steps.size }

pub fn Round.times_used(self, coat: Coat) -> Int {
  claim result == coats_of(@steps).count_of(coat)

  @steps.count(step => step.coat == coat)
}

// The table in a forward round. A card keeps its place, so the others don't shift when it's handed
// out.
pub fn Round.cards_left(self) -> List<Coat?> {
  require @direction == :forward
  claim result.size == @puzzle.cards.size
  claim every place, card in result { card is none or card == @puzzle.cards[place] }
  claim every coat: Coat {
    result.count_of(coat) == @puzzle.cards.count_of(coat) - coats_of(@steps).count_of(coat)
  }

  cards = @puzzle.cards
  var places = List<Coat?>()
  for place, coat in cards {
    invariant every size: Coat {
      places.count_of(size)
        == max(cards[..place].count_of(size) - coats_of(@steps).count_of(size), 0)
    }

    is_used = cards[..place].count(card => card == coat) < @times_used(coat)
    places.push(if is_used { none } else { coat })
  }

  places
}

// The table in a backward round. It fills up from the right, so that the cards read in the order in
// which they'd be handed out.
pub fn Round.cards_taken_back(self) -> List<Coat?> {
  require @direction == :backward
  claim result.size == @puzzle.cards.size
  claim every place, card in result { card == order_of(self).get(place - @turns_left()) }

  turns = @puzzle.cards.size
  List.filled_by(turns, place => @steps.get(turns - 1 - place)?.coat)
}

// Returns false, and changes nothing, if no card of that size is left.
pub fn Round.hand_out(edit self, coat: Coat) -> Bool {
  require @direction == :forward
  claim result == ((old @steps).count(step => step.coat == coat) < @puzzle.cards.count_of(coat))
  claim @puzzle == old @puzzle and @direction == old @direction and @undone == old @undone
  claim if result { @closet.rows == handed_down(old @closet.rows, coat) } else { self == old self }
  claim if result {
    @steps == old @steps + [Step { coat, child: grown_row(old @closet.rows, coat) }]
  }

  if @times_used(coat) >= @puzzle.cards.count(card => card == coat) { return false }
  child = @closet.hand_down(coat)
  @steps.push(Step { coat, child })
  true
}

pub fn Round.can_unpick(self, child: Child) -> Bool {
  @direction == :backward and @turns_left() > 0 and @closet.can_take_back(child)
}

// Returns false, and changes nothing, if the turns are used up or that row can't have grown last.
pub fn Round.unpick(edit self, child: Child) -> Bool {
  require @direction == :backward
  claim result == ((old @steps).size < @puzzle.cards.size and is_corner(old @closet.rows, child))
  claim @puzzle == old @puzzle and @direction == old @direction and @undone == old @undone
  claim if result { @closet.rows == taken_back(old @closet.rows, child) } else { self == old self }
  claim if result {
    @steps == old @steps + [Step { coat: returned_coat(old @closet.rows, child), child }]
  }

  if not @can_unpick(child) { return false }
  coat = @closet.take_back(child)
  @steps.push(Step { coat, child })
  true
}

// Returns the step that was undone, or none if there wasn't one.
pub fn Round.undo(edit self) -> Step? {
  claim result == (old @steps).last()
  claim @steps == (old @steps)[..max((old @steps).size - 1, 0)]
  claim @puzzle == old @puzzle and @direction == old @direction
  claim @undone == old @undone + (old @steps).last_items(1)
  claim if result is not none { not @is_solved() }

  step = try @steps.pop()
  @undone.push(step)
  match @direction {
    :forward => {
      proof handing_out_keeps_tidy(@puzzle.start.rows, @steps)
      proof handing_down_is_undone(after_handing_out(@puzzle.start.rows, @steps), step.coat)
      _ = @closet.take_back(step.child)
    }
    :backward => _ = @closet.hand_down(step.coat)
  }

  // A card is left over, and a win would have used them all.
  prove if @direction == :forward {
    order_of(self).count_of(step.coat) < @puzzle.cards.count_of(step.coat)
  }

  proof if @is_solved() { a_win_uses_the_whole_spread(self) }
  step
}

// Removes the step that was undone most recently, for the caller to play again. The rules may
// refuse it, if other steps have been taken since.
pub fn Round.pop_undone(edit self) -> Step? { @undone.pop() }

// The steps' coats in the order in which they'd be handed out.
pub spec fn order_of(round: Round) -> [Coat] {
  if round.direction == :forward { coats_of(round.steps) } else { coats_of(round.steps).reversed() }
}

pub spec fn coats_of(steps: [Step]) -> [Coat] { steps.map(step => step.coat) }

// Handing out the coats that came back, latest first, makes the picture again.
spec fn is_unpicked(picture: [[Coat]], steps: [Step], rows: [[Coat]]) -> Bool {
  last = steps.last() else return rows == picture
  last.child == grown_row(rows, last.coat)
    and is_unpicked(picture, steps[..steps.size - 1], handed_down(rows, last.coat))
}

spec fn after_handing_out(start: [[Coat]], steps: [Step]) -> [[Coat]] {
  last = steps.last() else return start
  handed_down(after_handing_out(start, steps[..steps.size - 1]), last.coat)
}

spec fn is_handed_out(start: [[Coat]], steps: [Step], rows: [[Coat]]) -> Bool {
  rows == after_handing_out(start, steps) and every i, step in steps {
    step.child == grown_row(after_handing_out(start, steps[..i]), step.coat)
  }
}
