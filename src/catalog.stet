// Gives an index to all that can be played: first the twelve puzzles, and then the deals. An index
// is never shown or saved, since a new puzzle would move the deals along.
import ./deals { Level }
import ./puzzles { Puzzle }
import ./round { Direction }

pub const size = puzzles.twelve.size + deals.count

pub type Index = Int where 0 <= it < size

// A puzzle or a deal, played in one direction. Each has a round and a badge of its own.
pub data Challenge { index: Index, direction: Direction }

pub fn puzzle(index: Index) -> Puzzle {
  claim result.cards.size > 0

  if deal_at(index) is some(number) { deals.deal(number) } else { puzzles.twelve[index] }
}

pub fn index_of_deal(number: deals.Number) -> Index { puzzles.twelve.size + number - 1 }

// Returns none for one of the twelve.
pub fn deal_at(index: Index) -> deals.Number? {
  if index < puzzles.twelve.size { none } else { index - puzzles.twelve.size + 1 }
}

// The arrows stay in a group, whose indexes are consecutive.
pub type Group = twelve | level(Level)

pub const groups: List<Group> = [:twelve, :level(:easy), :level(:middling), :level(:hard)]

pub fn group_of(index: Index) -> Group {
  claim result.first() <= index < result.end()

  if deal_at(index) is some(number) { :level(deals.level_of(number)) } else { :twelve }
}

pub fn Group.title(self) -> Str {
  match self {
    :twelve => "The twelve puzzles"
    :level(level) => level.title
  }
}

pub fn Group.first(self) -> Index {
  match self {
    :twelve => 0
    :level(level) => index_of_deal(Int(level) * deals.per_level + 1)
  }
}

pub fn Group.size(self) -> Size {
  match self {
    :twelve => puzzles.twelve.size
    :level(_) => deals.per_level
  }
}

// The index after the group's last.
pub fn Group.end(self) -> Size { @first() + @size() }
