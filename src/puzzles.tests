import ./orders { every_order }

fn answers(puzzle: Puzzle) -> List<List<Coat>> {
  every_order(puzzle.cards).filter(order => {
    var closet = copy puzzle.start
    for coat in order { _ = closet.hand_down(coat) }
    closet == puzzle.picture
  })
}

// The hook length formula gives the first four. A separate program counted the others.
test "each puzzle has a few answers" {
  expect all.map(puzzle => answers(puzzle).size) == [1, 2, 5, 14, 1, 3, 2, 3, 9, 4, 5, 14]
}

test "once coats are hung, reading the picture from the bottom up gives no answer" {
  for puzzle in all.filter(puzzle => not puzzle.start.rows.is_empty()) {
    for answer in answers(puzzle) {
      var matched = 0
      for coat in puzzle.picture.rows.reversed().flatten() {
        if answer.get(matched) == coat { matched += 1 }
      }

      expect matched < answer.size
    }
  }
}
