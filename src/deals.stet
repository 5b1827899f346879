// The numbered deals, each of which is worked out from its number alone.
//
// Players share these numbers and have badges saved under them, so no change here may alter a deal.
// That includes the seeds, the pack and what makes a deal fit its level.
import random
import ./closet { Closet, Coat }
import ./puzzles { Puzzle }

pub const per_level = 1000
pub const count = 3 * per_level

pub type Number = Int where 1 <= it <= count

// At most one order in `one_in` wins.
pub table Level | title: Str | hung: Size | cards: Size | one_in: Size {
  easy          | "Easy"     | 3          | 4           | 8
  middling      | "Middling" | 4          | 5           | 20
  hard          | "Hard"     | 4          | 7           | 100
}

const pack: List<Coat> = [1, 1, 2, 2, 3, 3, 4, 4, 5, 5, 6, 6, 7, 7, 8, 8, 9, 9]

const max_picture_rows = 4
const max_picture_columns = 5

// These came out the same as an earlier deal, so they take the next seed, once for each time that
// they're listed.
const redealt: List<Number> = [
  56, 89, 89, 119, 214, 274, 328, 344, 395, 484, 487, 498, 515, 520, 538, 547, 564, 604, 626, 632,
  632, 637, 645, 655, 660, 691, 701, 748, 786, 796, 801, 806, 814, 839, 840, 880, 881, 888, 933,
  970, 974, 981, 984, 989, 991, 1318, 1465, 1685, 1857, 2558, 2947,
]

pub fn level_of(number: Number) -> Level { Level.all[(number - 1) / per_level] }

// Draws coats from the pack until they make a puzzle that fits the level.
pub fn deal(number: Number) -> Puzzle {
  claim result.cards.size == level_of(number).cards

  level = level_of(number)
  var rng = random.stream(redealt.count(other => other == number), number)
  loop {
    coats = rng.sample(pack, level.hung + level.cards)
    (hung, answer) = (coats[..level.hung], coats[level.hung..])
    odds = odds_if_fit(level, Puzzle("", "", hung, answer)) else continue
    story = "Orders that make the picture: {odds.wins} of {odds.orders}."
    return Puzzle("Deal {number}, {level.title}", story, hung, answer)
  }
}

data Odds { wins: Size, orders: Int }

// Returns none if the puzzle is too large or too easy for a deal of this level.
fn odds_if_fit(level: Level, puzzle: Puzzle) -> Odds? {
  (start, picture, cards) = (puzzle.start, puzzle.picture, puzzle.cards)
  if picture.rows.size > max_picture_rows { return none }
  if picture.rows.any(row => row.size > max_picture_columns) { return none }

  answers = orders_between(start, picture, cards.size)
  odds = Odds { wins: answers.size, orders: count_orders(cards) }
  if odds.wins > odds.orders / level.one_in { return none }
  if answers.any(answer => is_obvious(answer, puzzle)) { return none }
  if not can_be_lost_backward(start, picture, cards.size) { return none }
  odds
}

// Smallest first, largest first, or as the cards appear in the picture from the youngest child's
// row up, which always wins if the closet starts empty.
fn is_obvious(order: [Coat], puzzle: Puzzle) -> Bool {
  if order == puzzle.cards or order == puzzle.cards.reversed() { return true }
  var unread = order
  for row in reverse puzzle.picture.rows {
    for coat in row {
      if unread.first() == coat { unread = unread[1..] }
    }
  }

  unread.is_empty()
}

// Orders that only swap equal cards count as one.
fn count_orders(cards: [Coat]) -> Int {
  var orders = 1
  for at, card in cards {
    equal_cards = 1 + cards[..at].count(earlier => earlier == card)
    orders = (orders.checked_mul(at + 1) else panic("a deal has few cards")) / equal_cards
  }

  orders
}

// Returns each order that turns one closet into the other. Like the hints it searches backward,
// where there are far fewer ways to go.
fn orders_between(earlier: Closet, later: Closet, turns: Size) -> List<List<Coat>> {
  if turns == 0 {
    return if earlier == later { [[]] } else { [] }
  }

  var orders = List<List<Coat>>()
  for child, row in later.rows {
    has_grown = row.size > (earlier.rows.get(child)?.size else 0)
    if not has_grown or not later.can_take_back(child) { continue }
    var before = copy later
    coat = before.take_back(child)
    for order in orders_between(earlier, before, turns - 1) { orders.push(order + [coat]) }
  }

  orders
}

fn can_be_lost_backward(start: Closet, closet: Closet, turns: Size) -> Bool {
  if turns == 0 { return closet != start }
  for child in 0..closet.rows.size {
    if not closet.can_take_back(child) { continue }
    var before = copy closet
    _ = before.take_back(child)
    if can_be_lost_backward(start, before, turns - 1) { return true }
  }

  false
}
