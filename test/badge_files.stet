// A helper for tests that writes out badge files. It uses none of the game's code, and it's here so
// that both run.stet and the tests in src/ can import it.

// This one was cut short.
pub const damaged_file = "\{"

// A badge as the file lists it. The number is the one on the screen.
pub data Entry { kind: Kind, number: Int, direction: Direction }
pub type Kind = puzzle | deal
pub type Direction = forward | backward

pub fn puzzle(number: Int, direction: Direction) -> Entry {
  Entry { kind: :puzzle, number, direction }
}

pub fn deal(number: Int, direction: Direction) -> Entry { Entry { kind: :deal, number, direction } }

pub fn Entry.json(self) -> Text {
  "\{\"{@kind.name}\":{@number},\"direction\":\"{@direction.name}\"}"
}

// With no deals among the entries, this is a file from before there were any.
pub fn file_with(entries: [Entry]) -> Text {
  (wins, deal_wins) = (list_of(:puzzle, entries), list_of(:deal, entries))
  if deal_wins.is_empty() { return "\{\"wins\":[{wins}]}" }
  "\{\"wins\":[{wins}],\"deal_wins\":[{deal_wins}]}"
}

fn list_of(kind: Kind, entries: [Entry]) -> Text {
  entries.filter(entry => entry.kind == kind).map(entry => entry.json()).join(",")
}

pub fn file_with_all_but(missing: Entry) -> Text {
  var entries = List<Entry>()
  for direction in Direction.all {
    for number in 1..=12 { entries.push(puzzle(number, direction)) }
    for number in 1..=3000 { entries.push(deal(number, direction)) }
  }

  file_with(entries.filter(entry => entry != missing))
}

expect file_with([puzzle(1, :forward)]) == `{"wins":[{"puzzle":1,"direction":"forward"}]}`

expect file_with([deal(2, :backward)])
  == `{"wins":[],"deal_wins":[{"deal":2,"direction":"backward"}]}`
