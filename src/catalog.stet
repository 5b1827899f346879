// Gives an index to all that can be played: first the twelve puzzles, and then the deals. An index
// is never shown or saved, since a new puzzle would move the deals along.
import ./deals
import ./puzzles

pub const size = puzzles.all.size + deals.count

pub fn index_of_deal(number: deals.Number) -> Size { puzzles.all.size + number - 1 }

// Returns none for one of the twelve.
pub fn deal_at(index: Size) -> deals.Number? {
  require index < size

  if index < puzzles.all.size { none } else { index - puzzles.all.size + 1 }
}
