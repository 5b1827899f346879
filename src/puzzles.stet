// What a puzzle is, and the twelve that were made by hand, easiest first.
import ./closet { Closet, Coat, after_order, an_order_adds_its_coats, orders_join, stock }

pub type Puzzle {
  pub readonly title: Text,
  pub readonly story: Text,
  pub readonly start: Closet,
  // Smallest first, so that their order gives nothing away.
  pub readonly cards: List<Coat>,
  pub readonly picture: Closet,
}
  claim @cards.is_sorted()
  // Some order of the cards reaches the picture.
  claim any order: List<Coat> {
    is_permutation(order, @cards) and after_order(@start.rows, order) == @picture.rows
  }
  // The picture has the coats that were hung at the start, and one more for each card.
  claim every size: Coat {
    stock(@picture.rows, size) == stock(@start.rows, size) + @cards.count_of(size)
  }

// The picture is made by playing `answer`, so there's always a way to reach it. The answer itself
// isn't kept, because any other order that reaches the picture is as good.
pub fn Puzzle.new(title: Str, story: Str, hung: [Coat], answer: [Coat]) -> Puzzle {
  claim result.start.rows == after_order([], hung) and is_permutation(answer, result.cards)
  claim result.picture.rows == after_order(result.start.rows, answer)

  proof orders_join([], hung, answer)
  proof an_order_adds_its_coats(after_order([], hung), answer)
  Puzzle {
    title,
    story,
    start: Closet.of(hung),
    cards: answer.sorted(),
    picture: Closet.of(hung + answer),
  }
}

// An empty closet can always be filled by reading the picture from the youngest child's row up.
// The puzzles that begin with coats already hung were chosen so that this trick fails.
pub const twelve: List<Puzzle> = [
  Puzzle(
    "First frost",
    "A new coat goes to Ada, and bumps her next larger one down to Ben.",
    hung: [],
    answer: [6, 3],
  ),
  Puzzle(
    "Room on the rail",
    "With no larger coat to bump, it joins the end. Two orders work here.",
    hung: [],
    answer: [5, 8, 2],
  ),
  Puzzle(
    "Cleo's turn",
    "Ben passes coats down just as Ada does, and Cleo is waiting.",
    hung: [],
    answer: [7, 4, 9, 1, 6],
  ),
  Puzzle(
    "A full house",
    "Four children, and nothing to wear. Whose coat has furthest to go?",
    hung: [],
    answer: [8, 5, 9, 3, 6, 1, 4],
  ),
  Puzzle(
    "Last year's coats",
    "Some coats are hanging up already, and they get bumped too.",
    hung: [3, 1, 6],
    answer: [9, 7, 5],
  ),
  Puzzle(
    "Back to school",
    "Ben and Cleo each want a pair, and Ada wants one more than that.",
    hung: [8, 3, 6],
    answer: [9, 2, 7, 4],
  ),
  Puzzle("Growth spurt", "Ada has grown out of everything she owns.", hung: [9, 3, 7, 8], answer: [
    5, 2, 6, 4,
  ]),
  Puzzle(
    "Two for one",
    "A coat of the same size isn't larger, so the two hang side by side.",
    hung: [5, 3, 6],
    answer: [9, 1, 8, 1],
  ),
  Puzzle(
    "The jumble sale",
    "Five bargains, and Ada means to keep every one of them.",
    hung: [6, 3, 4, 9],
    answer: [5, 1, 7, 8, 2],
  ),
  Puzzle(
    "Grandma's parcel",
    "The big coat is for Ben, if you can get it to stop there.",
    hung: [5, 7, 2, 4],
    answer: [9, 3, 5, 4, 3],
  ),
  Puzzle(
    "The cousins' castoffs",
    "Six more coats have arrived in a bin bag.",
    hung: [3, 2, 7, 9],
    answer: [5, 6, 4, 1, 5, 4],
  ),
  Puzzle(
    "The long winter",
    "Eleven coats, four children, and snow until April.",
    hung: [4, 9, 1, 5],
    answer: [7, 9, 6, 8, 2, 6, 3],
  ),
]
