// The state of the game, and what the player can do to it. This module knows nothing about keys or
// the screen.
import ./closet { Coat }
import ./puzzles
import ./round { Round }

pub type App {
  // There's a round for each puzzle, so that looking at another puzzle loses nothing.
  rounds: List<Round>,
  pub readonly puzzle_index: Size = 0,
  // The puzzles that have been solved, even if they've been restarted since.
  solved: Set<Size> = Set(),
  // What came of the last key.
  pub readonly message: Text = "",
} where puzzle_index < rounds.size

pub fn App.new() -> App {
  App { rounds: puzzles.all.map(puzzle => Round(puzzle, :forward)) }
}

pub fn App.round(self) -> read Round { @rounds[@puzzle_index] }

pub fn App.has_solved(self, puzzle_index: Size) -> Bool { @solved.has(puzzle_index) }

pub fn App.hand_out(edit self, coat: Coat) {
  if not @rounds[@puzzle_index].hand_out(coat) {
    @message = "There's no {coat} on the table."
    return
  }

  @message = ""
  if @round().is_solved() { @solved.add(@puzzle_index) }
}

pub fn App.undo(edit self) {
  @message = if @rounds[@puzzle_index].undo() is none { "There's nothing to undo." } else { "" }
}

pub fn App.restart(edit self) {
  @rounds[@puzzle_index] = Round(@round().puzzle, :forward)
  @message = ""
}

// The first puzzle follows the last.
pub fn App.change_puzzle(edit self, offset: Int) {
  @puzzle_index = (@puzzle_index + offset).floor_mod(puzzles.all.size)
  @message = ""
}
