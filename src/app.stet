// The state of the game, and what the player can do to it. This module knows nothing about keys or
// the screen.
import ./closet { Child, Coat }
import ./family
import ./flight { Flight, Way }
import ./hints
import ./puzzles
import ./round { Direction, Round }

pub type App {
  pub readonly puzzle_index: Size = 0,
  pub readonly round: Round,
  // The rounds that the player has left, so that looking at another loses nothing.
  set_aside: Map<(Size, Direction), Round> = Map(),
  // The rounds that have been solved, even if they've been restarted since.
  solved: Set<(Size, Direction)> = Set(),
  // What came of the last key.
  pub readonly message: Text = "",
  // The last step, until it has been shown.
  pub readonly flight: Flight? = none,
  pub is_showing_rules: Bool = false,
}

pub fn App.new() -> App { App { round: Round(puzzles.all[0], :forward) } }

pub fn App.has_solved(self, puzzle_index: Size, direction: Direction) -> Bool {
  @solved.has((puzzle_index, direction))
}

pub fn App.has_solved_all(self, direction: Direction) -> Bool {
  @solved.count(((_, solved_direction)) => solved_direction == direction) == puzzles.all.size
}

pub fn App.hand_out(edit self, coat: Coat) {
  if @round.direction == :backward {
    @message = "Going backward, you choose a child. Press Tab to hand out cards."
  } else if @round.hand_out(coat) {
    @finish_turn()
  } else {
    @message = "There's no {coat} on the table."
  }
}

pub fn App.unpick(edit self, child: Child) {
  name = family.name(child)
  if @round.direction == :forward {
    @message = "New coats always go to Ada. Press Tab to unpick the picture."
  } else if @round.unpick(child) {
    @finish_turn()
  } else if @round.turns_left() == 0 {
    @message = "All the cards are back on the table."
  } else if child >= @round.closet.rows.size {
    @message = "{name} has no coats."
  } else {
    @message = "{name} can't have fewer coats than {family.name(child + 1)}."
  }
}

fn App.finish_turn(edit self) {
  @show(flight_of_last_step(@round, if @round.direction == :forward { :down } else { :up }))
  if @round.is_solved() { @solved.add((@puzzle_index, @round.direction)) }
}

pub fn App.undo(edit self) {
  if @round.steps.is_empty() {
    @message = "There's nothing to undo."
    return
  }

  @show(flight_of_last_step(@round, if @round.direction == :forward { :up } else { :down }))
  _ = @round.undo()
}

fn App.show(edit self, take flight: Flight) {
  @message = flight.summary()
  @flight = flight
}

pub fn App.advance_flight(edit self) {
  edit flight = @flight else return
  flight.advance()
  if flight.has_landed() { @flight = none }
}

fn flight_of_last_step(round: Round, way: Way) -> Flight {
  step = round.steps.last() else panic("the round has a step")
  if round.direction == :backward {
    return Flight(round.closet, step.coat, round.turns_left(), way)
  }

  var earlier = copy round
  _ = earlier.undo()
  card_place = round.puzzle.cards.count(card => card < step.coat) + earlier.times_used(step.coat)
  Flight(earlier.closet, step.coat, card_place, way)
}

pub fn App.restart(edit self) {
  @round = Round(@round.puzzle, @round.direction)
  @message = ""
  @flight = none
}

pub fn App.ask_for_hint(edit self) {
  @message = match hints.next_step(@round) {
    some(step) if @round.direction == :forward => "Hint: hand out the {step.coat} next."
    some(step) => "Hint: take back {family.name(step.child)}'s last coat."
    none if @round.is_solved() => "You don't need a hint. It's done!"
    none => "Hint: there's no way from here. Undo a step, and ask again."
  }
}

// The first puzzle follows the last.
pub fn App.change_puzzle(edit self, offset: Int) {
  @go_to((@puzzle_index + offset).floor_mod(puzzles.all.size), @round.direction)
}

pub fn App.turn_around(edit self) {
  @go_to(@puzzle_index, if @round.direction == :forward { :backward } else { :forward })
}

fn App.go_to(edit self, puzzle_index: Size, direction: Direction) {
  @set_aside[(@puzzle_index, @round.direction)] = @round
  @round = @set_aside.swap_remove((puzzle_index, direction))
    else Round(puzzles.all[puzzle_index], direction)
  @puzzle_index = puzzle_index
  @message = ""
  @flight = none
}
