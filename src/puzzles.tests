import ./tests/helpers/orders { every_order }

fn answers(puzzle: Puzzle) -> List<List<Coat>> {
  every_order(puzzle.cards).filter(order => {
    var closet = copy puzzle.start
    for coat in order { _ = closet.hand_down(coat) }
    closet == puzzle.picture
  })
}

// The hook length formula gives the first four. A separate program counted the others.
test "each puzzle has a few answers" {
  expect twelve.map(puzzle => answers(puzzle).size) == [1, 2, 5, 14, 1, 3, 2, 3, 9, 4, 5, 14]
}

test "once coats are hung, reading the picture from the bottom up gives no answer" {
  for puzzle in twelve.filter(puzzle => not puzzle.start.rows.is_empty()) {
    for answer in answers(puzzle) {
      var matched = 0
      for coat in puzzle.picture.rows.reversed().flatten() {
        if answer.get(matched) == coat { matched += 1 }
      }

      expect matched < answer.size
    }
  }
}

// Whether the puzzle is as its story says. A story that's new or reworded needs its meaning here.
fn is_story_true(puzzle: Puzzle) -> Bool {
  (start, picture, cards) = (puzzle.start.rows, puzzle.picture.rows, puzzle.cards)
  sizes = List.filled_by(4, child => picture.get(child)?.size else 0)
  match puzzle.story[..] {
    "A new coat goes to Ada, and bumps her next larger one down to Ben." => sizes[1] > 0
    "With no larger coat to bump, it joins the end. Two orders work here." =>
      sizes[0] > 1 and answers(puzzle).size == 2
    "Ben passes coats down just as Ada does, and Cleo is waiting." => sizes[2] > 0
    "Four children, and nothing to wear. Whose coat has furthest to go?" =>
      picture.size == 4 and start.is_empty()
    "Some coats are hanging up already, and they get bumped too." =>
      start[0].any(coat => not picture[0].has(coat))
    "Ben and Cleo each want a pair, and Ada wants one more than that." => sizes[..3] == [3, 2, 2]
    "Ada has grown out of everything she owns." => start[0].all(coat => not picture[0].has(coat))
    "A coat of the same size isn't larger, so the two hang side by side." =>
      picture.any(row => row.any(coat => row.count(other => other == coat) == 2))
    "Five bargains, and Ada means to keep every one of them." =>
      cards.size == 5 and picture[0] == cards
    "The big coat is for Ben, if you can get it to stop there." =>
      picture[1].last() == picture.flatten().max()
    "Six more coats have arrived in a bin bag." => cards.size == 6
    "Eleven coats, four children, and snow until April." =>
      picture.flatten().size == 11 and picture.size == 4
    else => panic("nothing checks the story of {puzzle.title}")
  }
}

test "each story is true of its puzzle" {
  expect twelve.filter(puzzle => not is_story_true(puzzle)).map(puzzle => puzzle.title) == []
}
