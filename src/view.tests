import ./puzzles
import ./tests/helpers/game {
  Game, badges_up_to, message_after, page_after, screen_after, seen_after,
}
import ./tests/helpers/keys { down, left, right, up }
import ./tests/helpers/model { Key }
import ./tests/helpers/orders { every_order }
import ./tests/helpers/pair { Pair }
import ./tests/helpers/screens {
  Seen, SeenPage, SeenRow, read_hinted_key, read_lines_with_coat, read_page, read_screen,
}

test "Backspace undoes a step on a terminal that sends it as Ctrl-H" {
  expect seen_after("6\x08").table == [3, 6]
}

// Backspace, the arrows and Enter depend on the terminal and its modes. The other keys don't.
test "a key does the same, however the terminal sends it" {
  (usual, other) = each(("\x7f", "\x08"), (left, "\x1bOD"), (right, "\x1bOC"), ("\r", "\x1bOM"))
  win = each("63", "\tba")
  expect seen_after(win + usual) != seen_after(win)
  expect screen_after(win + other) == screen_after(win + usual)
}

test "with Caps Lock on, the letters undo, hint, restart and unpick" {
  expect seen_after("6U") == seen_after("")
  expect screen_after("6UH").contains("Hint: hand out the 6 next.")
  expect screen_after("6UH3R") == screen_after("")
  expect screen_after("6UH3R\tBA").contains("Just as it began!")
}

test "every letter does the same in either case, wherever it's pressed" {
  var small = Game {}, capital = Game {}
  (size, before) = each(
    ((80, 24), "6"),
    ((80, 24), "63"),
    ((80, 24), "63u"),
    ((80, 24), left + "\td"),
    ((80, 24), "6?"),
    ((80, 24), "6n4"),
    ((60, 20), ""),
  )
  letter = "{Char(u8('a' + each(0..26)))}"
  small.session.resize(size)
  capital.session.resize(size)
  expect capital.press(before + letter.upper_ascii()) == small.press(before + letter)
  expect capital.app == small.app and capital.session.has_quit() == small.session.has_quit()
}

test "Enter goes on only once the puzzle is solved" {
  expect screen_after("6\r").contains("1. First frost")
  expect screen_after("63\r").contains("2. Room on the rail")
}

test "looking at another puzzle loses nothing" {
  expect screen_after(left).contains("{puzzles.all.size}. The long winter")
  expect screen_after("6" + left + right).contains("So far 6")
  expect screen_after("63r").contains("◐○○○○○○○○○○○")
}

test "puzzle 6's story leaves out Dev, who has no coats in its picture" {
  expect screen_after(right.repeat(5)).lines()[1].trim()
    == "Ben and Cleo each want a pair, and Ada wants one more than that."
}

test "a small window asks for more room, and takes no moves until it has it" {
  var game = Game {}
  game.session.resize(each((79, 24), (80, 23)))
  expect game.press("6").contains("at least 80 by 24")
  game.session.resize((80, 24))
  expect game.press("") == screen_after("")
}

test "both directions leave the same pencil marks" {
  screen = screen_after(right + each("528", "\taba"))
  expect screen.contains("Ada            1─3─██") and screen.contains("Ben              2─██")
}

test "? shows all of the rules, and the game waits until they're closed" {
  expect screen_after("?").contains("How to play") and screen_after("?").contains("began.")
  expect screen_after("?6" + each("\r", "\x1b", "?")) == screen_after("")
}

test "reading the rules changes nothing, whichever key is pressed meanwhile" {
  played = "63\r5\ta"
  stray = each("a", "b", "u", "\x7f", "r", "h", "n", "\t", left, right)
  expect screen_after("{played}?{stray}?") == screen_after(played)
  expect screen_after("{played}?{stray}?\t") == screen_after("{played}\t")
}

test "q quits from the game, the rules, the page of deals and a small window" {
  var game = Game {}
  game.session.resize(each((80, 24), (60, 20), (10, 2), (0, 0)))
  _ = game.press(each("q", "?q", "nq", "Q", "?Q", "n1Q"))
  expect game.session.has_quit()
}

test "the whole screen, with one of two cards of a size handed out" {
  expect seen_after("63" + right.repeat(7) + "91") == Seen {
    title: "8. Two for one",
    badges: "◐○○○○○○○○○○○",
    highlighted_badges: [7],
    table_title: "Cards to hand out",
    table_note: "So far 9 1",
    table: [none, 1, 8, none],
    picture_title: "The picture",
    rows: [
      SeenRow { name: "Ada", marks: [1], coats: [1, 6, 9], pictured: [1, 1, 8] },
      SeenRow { name: "Ben", coats: [3], pictured: [3, 6] },
      SeenRow { name: "Cleo", marks: [2], coats: [5], pictured: [5, 9] },
      SeenRow { name: "Dev" },
    ],
    status: "Press a card's number to give that coat to Ada.",
  }
}

test "the hallway of a family of seven" {
  expect seen_after(right.repeat(3) + "9865431").rows == [
    SeenRow { name: "Ada", marks: [1], coats: [1], pictured: [1, 4] },
    SeenRow { name: "Ben", marks: [2], coats: [3], pictured: [3, 6] },
    SeenRow { name: "Cleo", marks: [3], coats: [4], pictured: [5, 9] },
    SeenRow { name: "Dev", marks: [4], coats: [5], pictured: [8] },
    SeenRow { name: "Eli", marks: [5], coats: [6] },
    SeenRow { name: "Fay", marks: [6], coats: [8] },
    SeenRow { name: "Gus", marks: [7], coats: [9] },
  ]
}

test "going backward, the rows that are as they began are ticked" {
  seen = seen_after(right.repeat(4) + "\tcb")
  expect seen.table == [none, 7, 5] and seen.picture_title == "How it began"
  expect seen.rows == [
    SeenRow { name: "Ada", coats: [1, 6, 9], pictured: [1, 6] },
    SeenRow { name: "Ben", marks: [2], coats: [3], is_ticked: true, pictured: [3] },
    SeenRow { name: "Cleo", marks: [3] },
    SeenRow { name: "Dev" },
  ]
}

test "the arrows and Enter go round a level, and each round is kept as it stood" {
  (first, last) = each((1, 1000), (1001, 2000), (2001, 3000))
  var pair = Pair.at_deal(first)
  if each(false, true) { pair.press(:tab) }
  pair.press(pair.model.legal_keys()[0])
  pair.press(:left)
  expect pair.game.screen().contains("Deal {last},")
  pair.follow_hints()
  expect pair.game.screen().contains("! Press Enter for the next deal.")
  for key in [Key.enter, :right, :left, :left, :right] { pair.press(key) }
  expect pair.game.screen().contains("Deal {first},") and pair.game.app.round.steps.size == 1
}

test "a won deal offers the next, even once the twelve are all won" {
  var pair = Pair.at_deal(2)
  pair.follow_hints()
  var game = Game { app: App.new(Set.of(badges_up_to(puzzles.all.size))) }
  _ = game.press("n2\r" + pair.game.app.round.steps.map(step => "{step.coat}").join(""))
  expect read_screen(game.frame()) == pair.model.seen()
}

fn coats_hung(seen: Seen) -> Int { seen.rows.sum(row => row.coats.size) }

test "n opens a page, from which Easy begins at deal 1" {
  expect page_after("n") == SeenPage {
    lines: [("The twelve puzzles", 0, 0), ("Easy", 0, 0), ("Middling", 0, 0), ("Hard", 0, 0)],
    marked_lines: [0],
    typed: "",
    notice: "",
  }

  keys = "n{up}{down}\r"
  seen = seen_after(keys)
  expect seen.title == "Deal 1, Easy" and seen.table_title == "Cards to hand out"
  expect coats_hung(seen) == 3 and seen.table.size == 4 and seen.badges == "○".repeat(10)
  expect seen_after(keys + left).title == "Deal 1000, Easy"
  expect screen_after(keys + left + right) == screen_after(keys)
}

test "deal 1417's story gives the odds that trying every order finds" {
  var game = Game {}
  story = game.press("n1417\r").lines()[1].trim()
  seen = read_screen(game.frame())
  expect seen.title == "Deal 1417, Middling" and coats_hung(seen) == 4 and seen.table.size == 5

  orders = every_order(seen.table.filter_map(card => card))
  var wins = 0
  for order in orders {
    screen = game.press("r" + order.map(coat => "{coat}").join(""))
    if screen.contains("Just like the picture!") { wins += 1 }
  }

  expect story == "Orders that make the picture: {wins} of {orders.size}."
  expect 0 < wins * 20 <= orders.size
}

test "the page leaves the round alone, and so does playing something else" {
  var game = Game {}
  expect game.press("6n3\x7fur\t{right}\x1b") == screen_after("6")
  _ = game.press("N3000\r")
  _ = game.press("{game.app.round.puzzle.cards[0]}")
  with_one_card = read_screen(game.frame())
  expect with_one_card.title == "Deal 3000, Hard"
    and with_one_card.table.count(card => card is none) == 1

  _ = game.press("n")
  expect read_page(game.frame())?.marked_lines == [3]
  _ = game.press(up.repeat(3) + "\r")
  expect read_screen(game.frame()) == seen_after("6")
  _ = game.press("n3000\r")
  expect read_screen(game.frame()) == with_one_card
}

test "a number that isn't a deal's is cleared, and a fifth digit is ignored" {
  for keys in ["n0\r", "n0\r3001\r"] {
    page = page_after(keys) else panic("the page closed")
    expect page.typed == "" and page.notice == "Deals are numbered from 1 to 3000."
  }

  expect page_after("n0\r00175")?.typed == "0017"
  seen = seen_after("n0\r3001\r00175\r")
  expect seen.title == "Deal 17, Easy"
    and seen.badges.char_count() == 10
    and seen.highlighted_badges == [6]
}

test "Backspace erases a digit, and the page opens with nothing typed" {
  expect page_after("n141" + each("\x7f", "\x08"))?.typed == "14"
  expect page_after("n\x7f1\x7f\x7f") == page_after("n")
  expect page_after("n0\r{down}12{each("n", "\x1b")}n") == page_after("n")
}

test "the mark stops at either end, and a typed number comes before it" {
  expect page_after("n" + down.repeat(4))?.marked_lines == [3]
  expect page_after("n" + down.repeat(4) + up)?.marked_lines == [2]
  expect seen_after("n5{down}{down}\r").title == "Deal 5, Easy"
}

test "no other key does anything on the page" {
  before = each("6", "63", "\tb")
  page_down = "\x1b[6~"
  stray = each("a", "u", "r", "h", "?", " ", "-", "\t", "\x1b[Z", left, right, page_down)
  expect screen_after("{before}n4{stray}") == screen_after("{before}n4")
  expect screen_after("{before}n4{stray}n") == screen_after(before)
}

test "the Enter that opens a won round doesn't also go on from it" {
  var pair = Pair.at_deal(2)
  pair.follow_hints()
  for key in [Key.n, :number(2), :enter] { pair.press(key) }
  expect read_screen(pair.game.frame()).title == "Deal 2, Easy"
}

test "a line opens at its first with no badge in my direction, or else at its first" {
  // The twelve and Easy are all won, and Middling is up to 1002. Deal 1003 is won only backward.
  badges = badges_up_to(puzzles.all.size + 1002) + [(catalog.index_of_deal(1003), :backward)]
  var game = Game { app: App.new(Set.of(badges)) }
  (keys, title) = each(
    ("{right}n", "1. First frost"),
    ("n{down}", "Deal 1, Easy"),
    ("n{down}{down}", "Deal 1003, Middling"),
    ("\tn{down}{down}", "Deal 1004, Middling"),
  )
  _ = game.press(keys + "\r")
  seen = read_screen(game.frame())
  expect seen.title == title and (seen.table_title == "Cards taken back") == keys.starts_with("\t")
}

test "a small window takes no keys for the page, which is there when there's room again" {
  var game = Game {}
  _ = game.press("n14")
  game.session.resize((79, 24))
  expect game.press("17\rn").contains("at least 80 by 24")
  game.session.resize((80, 24))
  expect game.press("") == screen_after("n14")
}

test "a key that's pressed just after Esc closes the page isn't lost" {
  key = each("6", "\t", "n", left, right)
  expect screen_after("n\x1b{key}") == screen_after(key)
}

test "the line of keys and the rules page tell of n" {
  expect screen_after("").lines()[23].ends_with("  n deals  ? rules  q quit")
  expect screen_after("?").contains("In the game, n offers 3000 numbered deals")
  expect screen_after("?").contains("enter back to the game")
}

test "winning the last of the twelve points to n, and deals don't count toward it" {
  all_twelve = badges_up_to(puzzles.all.size)
  (badges, next) = each(
    (copy all_twelve[1..12], "That's all of them. Tab for the other way, n for deals."),
    (copy all_twelve[1..], "That's every puzzle, both ways. Everyone is warm. Try n."),
    (badges_up_to(40).filter(badge => badge.0 > 1), "Press Enter for the next puzzle."),
  )
  var game = Game { app: App.new(Set.of(badges)) }
  _ = game.press("63")
  expect read_screen(game.frame()).status == "Just like the picture! {next}"
}

test "a small window redoes nothing, and the step is there when there's room again" {
  var game = Game {}
  _ = game.press("6u")
  game.session.resize(each((79, 24), (80, 23)))
  expect game.press("yY").contains("at least 80 by 24")
  game.session.resize((80, 24))
  expect game.press("") == screen_after("6u") and game.press("y") == screen_after("6")
}

test "the two lines of keys name y and all the others" {
  (keys, other_way) = each(("", "backward"), ("\t", "forward"))
  expect screen_after(keys).lines()[22..] == [
    " u undo  y redo  r restart  h hint",
    " Tab {other_way}  ←→ puzzle  n deals  ? rules  q quit",
  ]
}
