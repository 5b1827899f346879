// Replays one step slowly, so that the player can follow each coat from row to row. The round has
// already changed by then, so a flight can be dropped at any time.
import ./closet { Child, Closet, Coat, each_elder_exchanges_a_coat }
import ./family

pub const ticks_per_leg = 8

// The coat that a child gets on the way down, or gives up on the way back, and where it hangs.
pub data Stop { coat: Coat, column: Size }

pub type Way = down | up

// Where on the table the coat's card lies.
pub type CardPlace = Int where 0 <= it <= Size.max_items()

// Going up is going down played in reverse, so both are described by the closets before and after
// the coat was handed down.
pub type Flight {
  earlier: Closet,
  pub readonly later: Closet,
  // One for each child that the step reaches, with the eldest's first.
  pub readonly stops: List<Stop>,
  pub readonly card_place: CardPlace,
  way: Way,
  ticks: Size = 0,
}
  claim 1 <= @stops.size <= min(@later.rows.size, @earlier.rows.size + 1)
  claim every child, stop in @stops { stop.column < @later.rows[child].size }

pub fn Flight.new(take earlier: Closet, coat: Coat, card_place: CardPlace, way: Way) -> Flight {
  var later = copy earlier
  last_child = later.hand_down(coat)
  proof each_elder_exchanges_a_coat(earlier.rows, coat)
  stops = List.filled_by(last_child + 1, child => {
    row = later.rows[child]
    column = if child == last_child {
      row.size - 1
    } else {
      row.common_prefix(earlier.rows[child]).size
    }

    Stop { coat: row[column], column }
  })

  Flight { earlier, later, stops, card_place, way }
}

pub fn Flight.advance(edit self) {
  require not @has_landed()

  @ticks += 1
}

pub fn Flight.has_landed(self) -> Bool { @ticks >= @stops.size * ticks_per_leg }

// Returns the child that the coat in the air is just above, and how many ticks it has come from the
// row before theirs, or from the table.
pub fn Flight.position(self) -> (Child, Int) {
  require not @has_landed()

  ticks = if @way == :down { @ticks } else { @stops.size * ticks_per_leg - 1 - @ticks }
  (ticks / ticks_per_leg, ticks % ticks_per_leg)
}

// The coats that aren't in the air.
pub fn Flight.hanging(self) -> List<List<Coat>> {
  require not @has_landed()

  (child, _) = @position()
  @later.rows[..child] + @earlier.rows[child..]
}

// Says who got or gave up which coat, as in "Ada gets 3, Ben 6, Cleo 8."
pub fn Flight.summary(self) -> Text {
  var moves = List.filled_by(@stops.size, child => (family.name(child), @stops[child].coat))
  if @way == :up { moves.reverse() }

  var text = "{moves[0].0} {if @way == :down { "gets" } else { "gives back" }} {moves[0].1}"
  for (name, coat) in moves[1..] { text.add(", {name} {coat}") }
  text + "."
}
