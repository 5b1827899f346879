// One attempt at a puzzle: the closet as it stands, and the steps that led to it.
import ./closet {
  Child, Closet, Coat, grown_row, handed_down, handing_down_is_undone, handing_down_keeps_tidy,
  is_tidy,
}
import ./puzzles { Puzzle }

// One turn: the coat that the eldest was given, and the child whose row grew.
pub data Step { coat: Coat, child: Child }

pub type Round {
  pub readonly puzzle: Puzzle,
  pub readonly closet: Closet,
  pub readonly steps: List<Step> = [],
}
  // The closet is always what the steps so far make of the starting one, whatever was undone.
  claim is_handed_out(@puzzle.start.rows, @steps, @closet.rows)
  // No card is handed out twice, or without being in the spread.
  claim every coat: Coat {
    @steps.count(step => step.coat == coat) <= @puzzle.cards.count_of(coat)
  }

pub fn Round.new(take puzzle: Puzzle) -> Round {
  claim result.puzzle == puzzle and result.steps.is_empty()

  Round { closet: puzzle.start, puzzle }
}

// Only the closet counts, and not the order that made it.
pub fn Round.is_solved(self) -> Bool {
  claim result == (@closet.rows == @puzzle.picture.rows)

  @closet == @puzzle.picture
}

pub fn Round.times_used(self, coat: Coat) -> Int { @steps.count(step => step.coat == coat) }

// Returns false, and changes nothing, if no card of that size is left.
pub fn Round.hand_out(edit self, coat: Coat) -> Bool {
  claim result == ((old self).times_used(coat) < @puzzle.cards.count_of(coat))
  claim @puzzle == old @puzzle
  claim if result { @closet.rows == handed_down(old @closet.rows, coat) } else { self == old self }

  if @times_used(coat) >= @puzzle.cards.count(card => card == coat) { return false }
  child = @closet.hand_down(coat)
  @steps.push(Step { coat, child })
  true
}

// Returns the step that was undone, or none if there wasn't one.
pub fn Round.undo(edit self) -> Step? {
  claim result == (old @steps).last()
  claim @steps == (old @steps)[..max((old @steps).size - 1, 0)] and @puzzle == old @puzzle

  step = try @steps.pop()
  proof handing_out_keeps_tidy(@puzzle.start.rows, @steps)
  proof handing_down_is_undone(after_handing_out(@puzzle.start.rows, @steps), step.coat)
  _ = @closet.take_back(step.child)
  step
}

spec fn after_handing_out(start: [[Coat]], steps: [Step]) -> [[Coat]] {
  last = steps.last() else return start
  handed_down(after_handing_out(start, steps[..steps.size - 1]), last.coat)
}

spec fn is_handed_out(start: [[Coat]], steps: [Step], rows: [[Coat]]) -> Bool {
  rows == after_handing_out(start, steps) and every i, step in steps {
    step.child == grown_row(after_handing_out(start, steps[..i]), step.coat)
  }
}

proof fn handing_out_keeps_tidy(start: [[Coat]], steps: [Step]) {
  require is_tidy(start)
  claim is_tidy(after_handing_out(start, steps))

  if steps.last() is some(last) {
    handing_out_keeps_tidy(start, steps[..steps.size - 1])
    handing_down_keeps_tidy(after_handing_out(start, steps[..steps.size - 1]), last.coat)
  }
}
