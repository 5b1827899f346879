// The page that n opens, and the deals that it leads to.
import ../app { App }
import ../catalog { Challenge }
import ../puzzles
import ./helpers/game { Game, badges_up_to, page_after, screen_after, seen_after }
import ./helpers/keys { down, left, right, up }
import ./helpers/model { Key }
import ./helpers/orders { every_order }
import ./helpers/pair { Pair }
import ./helpers/screens { Seen, SeenPage, read_page, read_screen }

fn coats_hung(seen: Seen) -> Int { seen.rows.sum(row => row.coats.size) }

test "n opens a page, from which Easy begins at deal 1" {
  expect page_after("n") == SeenPage {
    lines: [("The twelve puzzles", 0, 0), ("Easy", 0, 0), ("Middling", 0, 0), ("Hard", 0, 0)],
    marked_lines: [0],
    typed: "",
    notice: "",
  }

  keys = "n{up}{down}\r"
  seen = seen_after(keys)
  expect seen.title == "Deal 1, Easy" and seen.table_title == "Cards to hand out"
  expect coats_hung(seen) == 3 and seen.table.size == 4 and seen.badges == "○".repeat(10)
  expect seen_after(keys + left).title == "Deal 1000, Easy"
  expect screen_after(keys + left + right) == screen_after(keys)
}

test "deal 1417's story gives the odds that trying every order finds" {
  var game = Game {}
  story = game.press("n1417\r").lines()[1].trim()
  seen = read_screen(game.frame())
  expect seen.title == "Deal 1417, Middling" and coats_hung(seen) == 4 and seen.table.size == 5

  orders = every_order(seen.table.filter_map(card => card))
  var wins = 0
  for order in orders {
    screen = game.press("r" + order.map(coat => "{coat}").join(""))
    if screen.contains("Just like the picture!") { wins += 1 }
  }

  expect story == "Orders that make the picture: {wins} of {orders.size}."
  expect 0 < wins * 20 <= orders.size
}

test "the page leaves the round alone, and so does playing something else" {
  var game = Game {}
  expect game.press("6n3\x7fur\t{right}\x1b") == screen_after("6")
  _ = game.press("N3000\r")
  _ = game.press("{game.app.round.puzzle.cards[0]}")
  with_one_card = read_screen(game.frame())
  expect with_one_card.title == "Deal 3000, Hard"
    and with_one_card.table.count(card => card is none) == 1

  _ = game.press("n")
  expect read_page(game.frame())?.marked_lines == [3]
  _ = game.press(up.repeat(3) + "\r")
  expect read_screen(game.frame()) == seen_after("6")
  _ = game.press("n3000\r")
  expect read_screen(game.frame()) == with_one_card
}

test "a number that isn't a deal's is cleared, and a fifth digit is ignored" {
  for keys in ["n0\r", "n0\r3001\r"] {
    page = page_after(keys) else panic("the page closed")
    expect page.typed == "" and page.notice == "Deals are numbered from 1 to 3000."
  }

  expect page_after("n0\r00175")?.typed == "0017"
  seen = seen_after("n0\r3001\r00175\r")
  expect seen.title == "Deal 17, Easy"
    and seen.badges.char_count() == 10
    and seen.highlighted_badges == [6]
}

test "Backspace erases a digit, and the page opens with nothing typed" {
  expect page_after("n141" + each("\x7f", "\x08"))?.typed == "14"
  expect page_after("n\x7f1\x7f\x7f") == page_after("n")
  expect page_after("n0\r{down}12{each("n", "\x1b")}n") == page_after("n")
}

test "the mark stops at either end, and a typed number comes before it" {
  expect page_after("n" + down.repeat(4))?.marked_lines == [3]
  expect page_after("n" + down.repeat(4) + up)?.marked_lines == [2]
  expect seen_after("n5{down}{down}\r").title == "Deal 5, Easy"
}

test "no other key does anything on the page" {
  before = each("6", "63", "\tb")
  page_down = "\x1b[6~"
  stray = each("a", "u", "r", "h", "?", " ", "-", "\t", "\x1b[Z", left, right, page_down)
  expect screen_after("{before}n4{stray}") == screen_after("{before}n4")
  expect screen_after("{before}n4{stray}n") == screen_after(before)
}

test "the Enter that opens a won round doesn't also go on from it" {
  var pair = Pair.at_deal(2)
  pair.follow_hints()
  for key in [Key.n, :number(2), :enter] { pair.press(key) }
  expect read_screen(pair.game.frame()).title == "Deal 2, Easy"
}

test "a line opens at its first with no badge in my direction, or else at its first" {
  // The twelve and Easy are all won, and Middling is up to 1002. Deal 1003 is won only backward.
  badges = badges_up_to(puzzles.twelve.size + 1002)
    + [Challenge { index: catalog.index_of_deal(1003), direction: :backward }]
  var game = Game { app: App.new(Set.of(badges)) }
  (keys, title) = each(
    ("{right}n", "1. First frost"),
    ("n{down}", "Deal 1, Easy"),
    ("n{down}{down}", "Deal 1003, Middling"),
    ("\tn{down}{down}", "Deal 1004, Middling"),
  )
  _ = game.press(keys + "\r")
  seen = read_screen(game.frame())
  expect seen.title == title and (seen.table_title == "Cards taken back") == keys.starts_with("\t")
}

test "a key that's pressed just after Esc closes the page isn't lost" {
  key = each("6", "\t", "n", left, right)
  expect screen_after("n\x1b{key}") == screen_after(key)
}
