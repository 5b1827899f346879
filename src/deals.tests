// There are only 3,000 deals, so these tests try them all.
import codec
import sha256

fn described(puzzle: Puzzle) -> Text { "{puzzle.start.rows} {puzzle.cards} {puzzle.picture.rows}" }

// If this fails, players' deals have changed. Mend the code, and leave the hash alone.
test "each number gives the deal that it always has, and no two give the same" {
  set_time_limit(120s)
  var hash = sha256.Sha256.new(), numbers = Map<(Closet, Closet), Int>(), repeats = List<Int>()
  for number in 1..=3000 {
    puzzle = deal(number)
    hash.add("{described(puzzle)}\n")
    if numbers.get_or_insert((puzzle.start, puzzle.picture), number) != number {
      repeats.push(number)
    }
  }

  expect repeats == []
  expect codec.hex(hash.digest())
    == "a4668c7825dcd698c4d17cccb7067944b5d6f05575abdc3d607a38fd352acf24"
}

data Tally { orders: Int = 0, answers: List<List<Coat>> = [] }

// Hands out the cards that are left in every different order.
fn Tally.try_orders(
  edit self,
  edit closet: Closet,
  edit order: List<Coat>,
  edit left: [Int; 10],
  puzzle: Puzzle,
) {
  if order.size == puzzle.cards.size {
    @orders += 1
    if closet == puzzle.picture { @answers.push(order) }
    return
  }

  for coat in 1..=9 {
    if left[coat] == 0 { continue }
    left[coat] -= 1
    order.push(coat)
    child = closet.hand_down(coat)
    @try_orders(edit closet, edit order, edit left, puzzle)
    _ = closet.take_back(child)
    _ = order.pop()
    left[coat] += 1
  }
}

fn tally_of(puzzle: Puzzle) -> Tally {
  var tally = Tally {}, closet = copy puzzle.start, order = List<Coat>(), left = [0; 10]
  for card in puzzle.cards { left[card] += 1 }
  tally.try_orders(edit closet, edit order, edit left, puzzle)
  tally
}

// Adds each closet that a backward round can end with.
fn add_endings(closet: Closet, turns: Int, edit endings: Set<Closet>) {
  if turns == 0 { return endings.add(closet) }
  for child in 0..4 {
    if not closet.can_take_back(child) { continue }
    var next = copy closet
    _ = next.take_back(child)
    add_endings(next, turns - 1, edit endings)
  }
}

fn check_deal(number: Number, level: Str, hung: Int, cards: Int, one_in: Int) {
  puzzle = deal(number)
  picture = puzzle.picture.rows
  expect puzzle.title == "Deal {number}, {level}"
  expect puzzle.start.rows.flatten().size == hung and puzzle.cards.size == cards
  expect picture.size <= 4 and picture.all(row => row.size <= 5)

  Tally { orders, answers } = tally_of(puzzle)
  expect puzzle.story == "Orders that make the picture: {answers.size} of {orders}."
  expect 1 <= answers.size and answers.size * one_in <= orders
  for answer in answers {
    expect not answer.is_sorted() and not answer.reversed().is_sorted()
    var matched = 0
    for coat in picture.reversed().flatten() {
      if answer.get(matched) == coat { matched += 1 }
    }

    expect matched < answer.size
  }

  var endings = Set<Closet>()
  add_endings(puzzle.picture, cards, edit endings)
  expect endings.has(puzzle.start) and endings.size > 1
}

test "every Easy deal is as its level and its story say" {
  for number in 1..=1000 { check_deal(number, "Easy", hung: 3, cards: 4, one_in: 8) }
}

test "every Middling deal is as its level and its story say" {
  for number in 1001..=2000 {
    check_deal(number, "Middling", hung: 4, cards: 5, one_in: 20)
  }
}

test "every Hard deal is as its level and its story say" {
  set_time_limit(120s)
  for number in 2001..=3000 { check_deal(number, "Hard", hung: 4, cards: 7, one_in: 100) }
}
